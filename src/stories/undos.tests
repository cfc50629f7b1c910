// Scripts about the history, and about undoing what it lists.
import server/scenarios
import ../main { bad_network, expect_output }

with scenarios

test "history lists what a device has heard of, and needs no closing show" {
  input = """
    devices laptop phone
    mail m1 Dana Budget
    read laptop m1
    wait 1h
    offline phone
    snooze laptop m1 1d
    history phone
    archive phone m1
    history phone
    crash phone
    history phone
    restart phone
    online phone
    wait 1h
    history phone
    """
  expect_output(input, prints: """
    laptop at 09:00: nothing was done, since it hasn't received m1

    phone at 10:00: 0 actions

    phone at 10:00: 1 action
      phone 1 at 10:00: archive m1 (Budget)

    phone at 10:00: it has crashed

    phone at 11:00: 2 actions
      laptop 1 at 10:00: snooze m1 (Budget) until 10:00 on day 2
      phone 1 at 10:00: archive m1 (Budget)
    """)
}

test "undo goes further back each time, and restores the read marks" {
  input = """
    devices laptop phone
    mail m1 Dana Budget
    wait 1h
    read laptop m1
    mail m2 Lee "The totals are wrong" re m1
    wait 1h
    read laptop m2
    archive laptop m2
    wait 1h
    undo laptop
    undo laptop
    wait 1h
    show phone
    history phone
    """
  expect_output(input, prints: """
    laptop at 12:00: undid laptop 3: archive m1 m2 (Budget)

    laptop at 12:00: undid laptop 2: read m1 m2 (Budget)

    phone at 13:00: 1 conversation, 1 unread
      1.   m1 Dana: Budget
         * m2 Lee: The totals are wrong
         came back: laptop archived it at 11:00, but laptop undid that at 12:00

    phone at 13:00: 3 actions
      laptop 1 at 10:00: read m1 (Budget)
      laptop 2 at 11:00: read m1 m2 (Budget), undone by laptop at 12:00
      laptop 3 at 11:00: archive m1 m2 (Budget), undone by laptop at 12:00
    """)
}

test "an undo survives a crash offline, and restores a snooze" {
  input = """
    devices laptop phone
    mail m1 Travel Flight
    wait 1h
    snooze phone m1 5h
    wait 1h
    archive laptop m1
    wait 1h
    offline phone
    undo phone laptop 1
    crash phone
    restart phone
    why phone m1
    wait 1h
    why laptop m1
    online phone
    wait 2h
    show laptop
    snooze laptop m1 1h
    wait 1h
    why phone m1
    undo laptop
    why laptop m1
    """
  expect_output(input, prints: """
    phone at 12:00: undid laptop 1: archive m1 (Flight)

    phone at 12:00: m1 isn't in the inbox, since phone snoozed it at 10:00 until 15:00

    laptop at 13:00: m1 isn't in the inbox, since laptop archived it at 11:00

    laptop at 15:00: 1 conversation, 1 unread
      1. * m1 Travel: Flight
         came back: phone snoozed it at 10:00 until 15:00, and that time has come
                    laptop archived it at 11:00, but phone undid that at 12:00

    phone at 16:00: m1 came back to the inbox
      laptop snoozed it at 15:00 until 16:00, and that time has come

    laptop at 16:00: undid laptop 2: snooze m1 (Flight) until 16:00

    laptop at 16:00: m1 came back to the inbox
      phone snoozed it at 10:00 until 15:00, and that time has come
      laptop archived it at 11:00, but phone undid that at 12:00
      laptop snoozed it at 15:00 until 16:00, but laptop undid that at 16:00
    """)
}

test "two devices undo the same archive on a bad network" {
  input = """
    devices phone laptop
    mail m1 Dana Budget
    mail m2 Kim Contract
    wait 6h
    archive phone m1
    archive laptop m1
    archive laptop m2
    wait 6h
    offline laptop
    undo phone laptop 2
    wait 1h
    undo laptop
    undo phone
    wait 1h
    online laptop
    wait 10h
    why phone m1
    show laptop
    history laptop
    """
  expect_output(input, bad_network, prints: """
    phone at 21:00: undid laptop 2: archive m2 (Contract)

    laptop at 22:00: undid laptop 2: archive m2 (Contract)

    phone at 22:00: undid phone 1: archive m1 (Budget)

    phone at 09:00 on day 2: m1 isn't in the inbox, since laptop archived it at 15:00

    laptop at 09:00 on day 2: 1 conversation, 1 unread
      1. * m2 Kim: Contract
         came back: laptop archived it at 15:00, but phone undid that at 21:00

    laptop at 09:00 on day 2: 3 actions
      laptop 1 at 15:00: archive m1 (Budget)
      laptop 2 at 15:00: archive m2 (Contract), undone by phone at 21:00
      phone 1 at 15:00: archive m1 (Budget), undone by phone at 22:00
    """)
}

test "undoing the mute of one side brings a joined conversation back" {
  input = """
    devices laptop phone
    mail m1 Sam Lunch
    mail m2 Kim Contract
    wait 1h
    mute laptop m1
    mute phone m2
    mail m3 Ana "Sign it over lunch?" re m1 m2
    wait 1h
    read phone m3
    show laptop
    wait 1h
    undo laptop phone 1
    wait 1h
    show phone
    """
  expect_output(input, prints: """
    laptop at 11:00: 0 conversations, 0 unread

    laptop at 12:00: undid phone 1: mute m2 (Contract)

    phone at 13:00: 1 conversation, 0 unread
      1.   m1 Sam: Lunch
           m2 Kim: Contract
           m3 Ana: Sign it over lunch?
         came back: laptop muted it at 10:00, without having seen m2, m3 in it
                    m3 joined separate conversations
                    the mute doesn't spread to m2, which began a conversation of its own
                    phone muted it at 10:00, but laptop undid that at 12:00
    """)
}

test "a restored mute hides the replies that came meanwhile, and an archive doesn't" {
  input = """
    devices laptop
    mail m1 Sam Lunch
    mail m2 Dana Budget
    wait 1h
    mute laptop m1
    archive laptop m2
    wait 1h
    unarchive laptop m1
    unarchive laptop m2
    mail m3 Kim Pizza re m1
    mail m4 Lee "The totals are wrong" re m2
    wait 1h
    undo laptop laptop 3
    undo laptop
    why laptop m3
    show
    """
  expect_output(input, prints: """
    laptop at 12:00: undid laptop 3: unarchive m1 (Lunch)

    laptop at 12:00: undid laptop 4: unarchive m2 (Budget)

    laptop at 12:00: m3 isn't in the inbox, since laptop muted it at 10:00

    laptop at 12:00: 1 conversation, 2 unread
      1. * m2 Dana: Budget
         * m4 Lee: The totals are wrong
         came back: laptop archived it at 10:00, without having seen m4 in it
    """)
}

test "a device undoes an action on mail that it hasn't received" {
  input = """
    devices laptop phone
    mail m1 Sam Lunch re m0
    hold phone m1
    wait 1h
    archive phone m1
    mute laptop m1
    wait 1h
    history phone
    undo phone laptop 1
    release phone m1
    wait 1h
    undo laptop
    """
  expect_output(input, prints: """
    phone at 10:00: nothing was done, since it hasn't received m1

    phone at 11:00: 1 action
      laptop 1 at 10:00: mute m1 (Lunch)

    phone at 11:00: undid laptop 1: mute m1 (Lunch)

    laptop at 12:00: nothing was done, since it has nothing to undo

    laptop at 12:00: 1 conversation, 1 unread
      1. * m1 Sam: Lunch
         came back: laptop muted it at 10:00, but phone undid that at 11:00
    phone at 12:00: 1 conversation, 1 unread
      1. * m1 Sam: Lunch
         came back: laptop muted it at 10:00, but phone undid that at 11:00
    """)
}

test "a refused undo says why, and isn't tried again" {
  input = """
    devices laptop phone
    mail m1 Dana Budget
    wait 1h
    offline phone
    read laptop m1
    snooze laptop m1 1d
    undo phone laptop 1
    history phone
    undo laptop
    undo laptop laptop 2
    crash phone
    undo phone
    history phone
    restart phone
    online phone
    wait 1h
    history phone
    """
  expect_output(input, prints: """
    phone at 10:00: nothing was done, since it hasn't heard of laptop 1

    phone at 10:00: 0 actions

    laptop at 10:00: undid laptop 2: snooze m1 (Budget) until 10:00 on day 2

    laptop at 10:00: nothing was done, since laptop 2 is already undone

    phone at 10:00: nothing was done, since it has crashed

    phone at 10:00: it has crashed

    phone at 11:00: 2 actions
      laptop 1 at 10:00: read m1 (Budget)
      laptop 2 at 10:00: snooze m1 (Budget) until 10:00 on day 2, undone by laptop at 10:00
    """)
}

test "an undo takes no number, and passes over what other devices have undone" {
  input = """
    devices laptop phone
    mail m1 Dana Budget re m0
    wait 1h
    read laptop m1
    undo laptop
    mute laptop m1
    archive laptop m1
    wait 1h
    undo phone laptop 3
    undo phone
    undo phone laptop 99999999999999999999
    wait 1h
    undo laptop
    undo laptop
    history laptop
    """
  expect_output(input, prints: """
    laptop at 10:00: undid laptop 1: read m1 (Budget)

    phone at 11:00: undid laptop 3: archive m1 (Budget)

    phone at 11:00: nothing was done, since it has nothing to undo

    phone at 11:00: nothing was done, since it hasn't heard of laptop 99999999999999999999

    laptop at 12:00: undid laptop 2: mute m1 (Budget)

    laptop at 12:00: nothing was done, since it has nothing to undo

    laptop at 12:00: 3 actions
      laptop 1 at 10:00: read m1 (Budget), undone by laptop at 10:00
      laptop 2 at 10:00: mute m1 (Budget), undone by laptop at 12:00
      laptop 3 at 10:00: archive m1 (Budget), undone by phone at 11:00
    """)
}
