// These tests run the real main on a simulated machine.
import server/scenarios { CommandResult, run_command, start_command }

const plane: [u8] = embed "../examples/plane.txt"
const join: [u8] = embed "../examples/join.txt"
const snooze: [u8] = embed "../examples/snooze.txt"

// On this network every packet takes a minute, so no time depends on luck.
const calm_network = "--delay 1 --lose 0 --repeat 0 --crash 0"
const bad_network = "--seed 7 --delay 10 --lose 40 --repeat 40 --crash 20"

with scenarios

fn with_tool(scene: fn()) {
  scenarios.run(main, autostart: false, files: [("script", "devices a")], scene)
}

// `prints` is all that the script prints with --quiet, but for the blank line that ends it.
pub fn expect_output(input: [u8], options: Str = "", prints: Str) {
  with_tool(() => {
    expect run_command("run --quiet {options}", input: input)
      == CommandResult { exit_code: 0, stdout: "{prints}\n\n" }
  })
}

test "archiving on a plane" {
  expect_output(plane, calm_network, prints: """
    laptop at 10:03 (offline): 0 conversations, 0 unread
    phone at 10:03: 1 conversation, 2 unread
      1. * m1 Dana: Is the budget final?
         * m2 Lee: Don't send it, the totals are wrong

    laptop at 10:06: 1 conversation, 1 unread
      1.   m1 Dana: Is the budget final?
         * m2 Lee: Don't send it, the totals are wrong
         came back: laptop archived it at 10:03, without having seen m2 in it
    phone at 10:06: 1 conversation, 1 unread
      1.   m1 Dana: Is the budget final?
         * m2 Lee: Don't send it, the totals are wrong
         came back: laptop archived it at 10:03, without having seen m2 in it
    """)
}

test "joining a muted conversation to an unmuted one" {
  expect_output(join, calm_network, prints: """
    laptop at 09:06: m1 isn't in the inbox, since phone muted it at 09:03

    laptop at 09:10: 1 conversation, 1 unread
      1. * m4 Dana: The client's contract expires today

    laptop at 09:13: 1 conversation, 4 unread
      1. * m1 Sam: Lunch on Friday?
         * m2 Kim: Pizza, please
         * m3 Ana: Bringing in Dana from sales
         * m4 Dana: The client's contract expires today
         came back: phone muted it at 09:03, without having seen m2, m3, m4 in it
                    m3 joined separate conversations
                    the mute doesn't spread to m4, which reached laptop before anything that it answers
    phone at 09:13: 1 conversation, 4 unread
      1. * m1 Sam: Lunch on Friday?
         * m2 Kim: Pizza, please
         * m3 Ana: Bringing in Dana from sales
         * m4 Dana: The client's contract expires today
         came back: phone muted it at 09:03, without having seen m2, m3, m4 in it
                    the mute doesn't spread to m4, which reached laptop before anything that it answers
    """)
}

test "a snooze that survives a crash and a concurrent archive" {
  expect_output(snooze, calm_network, prints: """
    laptop at 09:16: m1 isn't in the inbox, since phone snoozed it at 09:03 until 11:03

    laptop at 11:16: 1 conversation, 1 unread
      1. * m1 Travel: Check in for your flight
         came back: phone snoozed it at 09:03 until 11:03, and that time has come
                    laptop archived it at 09:13, but a concurrent action that hides less wins
    phone at 11:16: 1 conversation, 1 unread
      1. * m1 Travel: Check in for your flight
         came back: phone snoozed it at 09:03 until 11:03, and that time has come
                    laptop archived it at 09:13, but a concurrent action that hides less wins
    """)
}

test "why explains a conversation that came back" {
  input = """
    devices laptop
    mail m1 Dana Budget
    sync
    archive laptop m1
    mail m2 Lee Wait re m1
    sync
    why laptop m1
    """
  expect_output(input, calm_network, prints: """
    laptop at 09:06: m1 came back to the inbox
      laptop archived it at 09:03, without having seen m2 in it
    """)
}

test "steps that a device can't take are reported, and the script goes on" {
  input = """
    devices laptop phone
    mail m1 Dana Budget
    archive laptop m1
    why laptop m1
    sync
    why laptop m1
    crash phone
    read phone m1
    """
  expect_output(input, calm_network, prints: """
    laptop at 09:00: nothing was done, since it hasn't received m1

    laptop at 09:00: it hasn't received m1

    laptop at 09:03: m1 is in the inbox, and was never put away

    phone at 09:03: nothing was done, since it has crashed

    laptop at 09:03: 1 conversation, 1 unread
      1. * m1 Dana: Budget
    phone at 09:03: crashed
    """)
}

test "replies that set out together leave a mute alone" {
  input = """
    devices laptop phone tablet
    mail m1 Sam "Lunch on Friday?"
    wait 2h
    mute laptop m1
    wait 2h
    mail m2 Kim "Pizza, please" re m1
    mail m3 Ana "Sushi for me" re m2
    wait 2h
    show
    why phone m3
    """
  expect_output(input, prints: """
    laptop at 15:00: 0 conversations, 0 unread
    phone at 15:00: 0 conversations, 0 unread
    tablet at 15:00: 0 conversations, 0 unread

    phone at 15:00: m3 isn't in the inbox, since laptop muted it at 11:00
    """)
}

test "replies that a phone missed stay muted on a bad network, until it unmutes them" {
  input = """
    devices laptop phone
    mail m1 Sam "Lunch on Friday?"
    wait 1d
    read laptop m1
    mute laptop m1
    offline phone
    mail m2 Kim Pizza re m1
    mail m3 Ana Sushi re m2
    mail m4 Lee Tacos re m3
    mail m5 Kim Salad re m4
    mail m6 Sam Soup re m5
    wait 1d
    online phone
    wait 1d
    show
    unmute phone m6
    wait 1d
    show laptop
    """
  expect_output(input, bad_network, prints: """
    laptop at 09:00 on day 4: 0 conversations, 0 unread
    phone at 09:00 on day 4: 0 conversations, 0 unread

    laptop at 09:00 on day 5: 1 conversation, 5 unread
      1.   m1 Sam: Lunch on Friday?
         * m2 Kim: Pizza
         * m3 Ana: Sushi
         * m4 Lee: Tacos
         * m5 Kim: Salad
         * m6 Sam: Soup
         came back: laptop muted it at 09:00 on day 2, without having seen m2, m3, m4, m5, m6 in it
                    phone unmuted it at 09:00 on day 4
    """)
}

test "the replies to a held message arrive without it, and end a mute" {
  input = """
    devices laptop phone
    mail m1 Sam "Lunch on Friday?"
    wait 2h
    mute phone m1
    wait 2h
    mail m2 Ana "Bringing in Dana" re m1
    hold laptop m2
    mail m3 Dana "The contract expires today" re m2
    mail m4 Lee "I can sign it" re m3
    mail m5 Dana "Thanks" re m4
    wait 2h
    show
    release laptop m2
    wait 2h
    why laptop m1
    """
  expect_output(input, prints: """
    laptop at 15:00: 1 conversation, 3 unread
      1. * m3 Dana: The contract expires today
         * m4 Lee: I can sign it
         * m5 Dana: Thanks
    phone at 15:00: 1 conversation, 5 unread
      1. * m1 Sam: Lunch on Friday?
         * m2 Ana: Bringing in Dana
         * m3 Dana: The contract expires today
         * m4 Lee: I can sign it
         * m5 Dana: Thanks
         came back: phone muted it at 11:00, without having seen m2, m3, m4, m5 in it
                    the mute doesn't spread to m3, which reached laptop before anything that it answers

    laptop at 17:00: m1 came back to the inbox
      phone muted it at 11:00, without having seen m2, m3, m4, m5 in it
      m2 joined separate conversations
      the mute doesn't spread to m3, which reached laptop before anything that it answers
    """)
}

test "holding a message frees the replies that were waiting for it" {
  input = """
    devices phone
    mail m1 Sam Budget
    mail m2 Kim "Re: Budget" re m1
    mail m3 Lee "Re: Re: Budget" re m2
    wait 0m
    hold phone m1
    wait 2h
    show
    """
  expect_output(input, prints: """
    phone at 11:00: 1 conversation, 2 unread
      1. * m2 Kim: Re: Budget
         * m3 Lee: Re: Re: Budget
    """)
}

test "a reply doesn't wait for a missing message, a later one or itself" {
  input = """
    devices phone
    mail m1 Sam "Its parent never comes" re m0
    mail m2 Kim "It names itself" re m2
    mail m3 Ana "Its parent comes later" re m4
    mail m4 Lee "They name each other" re m3
    wait 2h
    show
    """
  expect_output(input, prints: """
    phone at 11:00: 3 conversations, 4 unread
      1. * m3 Ana: Its parent comes later
         * m4 Lee: They name each other
      2. * m2 Kim: It names itself
      3. * m1 Sam: Its parent never comes
    """)
}

test "a reply that joins a muted conversation to a new one ends the mute" {
  input = """
    devices laptop phone
    mail m1 Sam "Lunch on Friday?"
    wait 2h
    mute laptop m1
    wait 2h
    mail m2 Dana "The contract"
    mail m3 Lee "Let's sign at lunch" re m1 m2
    mail m4 Dana Agreed re m3
    wait 2h
    why phone m4
    """
  expect_output(input, "--seed 3", prints: """
    phone at 15:00: m4 came back to the inbox
      laptop muted it at 11:00, without having seen m2, m3, m4 in it
      m3 joined separate conversations
      the mute doesn't spread to m2, which began a conversation of its own
    """)
}

test "a phone that missed 200 replies keeps them muted" {
  replies = List.filled_by(200, at => "mail m{at + 1} Kim Re re m{at}").join("\n")
  input = """
    devices laptop phone
    mail m0 Sam Party
    wait 2h
    mute laptop m0
    wait 2h
    offline phone
    {replies}
    wait 4h
    online phone
    wait 2h
    show
    why phone m200
    """
  expect_output(input, prints: """
    laptop at 19:00: 0 conversations, 0 unread
    phone at 19:00: 0 conversations, 0 unread

    phone at 19:00: m200 isn't in the inbox, since laptop muted it at 11:00
    """)
}

test "history lists what a device has heard of, and needs no closing show" {
  input = """
    devices laptop phone
    mail m1 Dana Budget
    read laptop m1
    wait 1h
    offline phone
    snooze laptop m1 1d
    history phone
    archive phone m1
    history phone
    crash phone
    history phone
    restart phone
    online phone
    wait 1h
    history phone
    """
  expect_output(input, prints: """
    laptop at 09:00: nothing was done, since it hasn't received m1

    phone at 10:00: 0 actions

    phone at 10:00: 1 action
      phone 1 at 10:00: archive m1 (Budget)

    phone at 10:00: it has crashed

    phone at 11:00: 2 actions
      laptop 1 at 10:00: snooze m1 (Budget) until 10:00 on day 2
      phone 1 at 10:00: archive m1 (Budget)
    """)
}

test "undo goes further back each time, and restores the read marks" {
  input = """
    devices laptop phone
    mail m1 Dana Budget
    wait 1h
    read laptop m1
    mail m2 Lee "The totals are wrong" re m1
    wait 1h
    read laptop m2
    archive laptop m2
    wait 1h
    undo laptop
    undo laptop
    wait 1h
    show phone
    history phone
    """
  expect_output(input, prints: """
    laptop at 12:00: undid laptop 3: archive m1 m2 (Budget)

    laptop at 12:00: undid laptop 2: read m1 m2 (Budget)

    phone at 13:00: 1 conversation, 1 unread
      1.   m1 Dana: Budget
         * m2 Lee: The totals are wrong
         came back: laptop archived it at 11:00, but laptop undid that at 12:00

    phone at 13:00: 3 actions
      laptop 1 at 10:00: read m1 (Budget)
      laptop 2 at 11:00: read m1 m2 (Budget), undone by laptop at 12:00
      laptop 3 at 11:00: archive m1 m2 (Budget), undone by laptop at 12:00
    """)
}

test "an undo survives a crash offline, and restores a snooze" {
  input = """
    devices laptop phone
    mail m1 Travel Flight
    wait 1h
    snooze phone m1 5h
    wait 1h
    archive laptop m1
    wait 1h
    offline phone
    undo phone laptop 1
    crash phone
    restart phone
    why phone m1
    wait 1h
    why laptop m1
    online phone
    wait 2h
    show laptop
    snooze laptop m1 1h
    wait 1h
    why phone m1
    undo laptop
    why laptop m1
    """
  expect_output(input, prints: """
    phone at 12:00: undid laptop 1: archive m1 (Flight)

    phone at 12:00: m1 isn't in the inbox, since phone snoozed it at 10:00 until 15:00

    laptop at 13:00: m1 isn't in the inbox, since laptop archived it at 11:00

    laptop at 15:00: 1 conversation, 1 unread
      1. * m1 Travel: Flight
         came back: phone snoozed it at 10:00 until 15:00, and that time has come
                    laptop archived it at 11:00, but phone undid that at 12:00

    phone at 16:00: m1 came back to the inbox
      laptop snoozed it at 15:00 until 16:00, and that time has come

    laptop at 16:00: undid laptop 2: snooze m1 (Flight) until 16:00

    laptop at 16:00: m1 came back to the inbox
      phone snoozed it at 10:00 until 15:00, and that time has come
      laptop archived it at 11:00, but phone undid that at 12:00
      laptop snoozed it at 15:00 until 16:00, but laptop undid that at 16:00
    """)
}

test "two devices undo the same archive on a bad network" {
  input = """
    devices phone laptop
    mail m1 Dana Budget
    mail m2 Kim Contract
    wait 6h
    archive phone m1
    archive laptop m1
    archive laptop m2
    wait 6h
    offline laptop
    undo phone laptop 2
    wait 1h
    undo laptop
    undo phone
    wait 1h
    online laptop
    wait 10h
    why phone m1
    show laptop
    history laptop
    """
  expect_output(input, bad_network, prints: """
    phone at 21:00: undid laptop 2: archive m2 (Contract)

    laptop at 22:00: undid laptop 2: archive m2 (Contract)

    phone at 22:00: undid phone 1: archive m1 (Budget)

    phone at 09:00 on day 2: m1 isn't in the inbox, since laptop archived it at 15:00

    laptop at 09:00 on day 2: 1 conversation, 1 unread
      1. * m2 Kim: Contract
         came back: laptop archived it at 15:00, but phone undid that at 21:00

    laptop at 09:00 on day 2: 3 actions
      laptop 1 at 15:00: archive m1 (Budget)
      laptop 2 at 15:00: archive m2 (Contract), undone by phone at 21:00
      phone 1 at 15:00: archive m1 (Budget), undone by phone at 22:00
    """)
}

test "undoing the mute of one side brings a joined conversation back" {
  input = """
    devices laptop phone
    mail m1 Sam Lunch
    mail m2 Kim Contract
    wait 1h
    mute laptop m1
    mute phone m2
    mail m3 Ana "Sign it over lunch?" re m1 m2
    wait 1h
    read phone m3
    show laptop
    wait 1h
    undo laptop phone 1
    wait 1h
    show phone
    """
  expect_output(input, prints: """
    laptop at 11:00: 0 conversations, 0 unread

    laptop at 12:00: undid phone 1: mute m2 (Contract)

    phone at 13:00: 1 conversation, 0 unread
      1.   m1 Sam: Lunch
           m2 Kim: Contract
           m3 Ana: Sign it over lunch?
         came back: laptop muted it at 10:00, without having seen m2, m3 in it
                    m3 joined separate conversations
                    the mute doesn't spread to m2, which began a conversation of its own
                    phone muted it at 10:00, but laptop undid that at 12:00
    """)
}

test "a restored mute hides the replies that came meanwhile, and an archive doesn't" {
  input = """
    devices laptop
    mail m1 Sam Lunch
    mail m2 Dana Budget
    wait 1h
    mute laptop m1
    archive laptop m2
    wait 1h
    unarchive laptop m1
    unarchive laptop m2
    mail m3 Kim Pizza re m1
    mail m4 Lee "The totals are wrong" re m2
    wait 1h
    undo laptop laptop 3
    undo laptop
    why laptop m3
    show
    """
  expect_output(input, prints: """
    laptop at 12:00: undid laptop 3: unarchive m1 (Lunch)

    laptop at 12:00: undid laptop 4: unarchive m2 (Budget)

    laptop at 12:00: m3 isn't in the inbox, since laptop muted it at 10:00

    laptop at 12:00: 1 conversation, 2 unread
      1. * m2 Dana: Budget
         * m4 Lee: The totals are wrong
         came back: laptop archived it at 10:00, without having seen m4 in it
    """)
}

test "a device undoes an action on mail that it hasn't received" {
  input = """
    devices laptop phone
    mail m1 Sam Lunch re m0
    hold phone m1
    wait 1h
    archive phone m1
    mute laptop m1
    wait 1h
    history phone
    undo phone laptop 1
    release phone m1
    wait 1h
    undo laptop
    """
  expect_output(input, prints: """
    phone at 10:00: nothing was done, since it hasn't received m1

    phone at 11:00: 1 action
      laptop 1 at 10:00: mute m1 (Lunch)

    phone at 11:00: undid laptop 1: mute m1 (Lunch)

    laptop at 12:00: nothing was done, since it has nothing to undo

    laptop at 12:00: 1 conversation, 1 unread
      1. * m1 Sam: Lunch
         came back: laptop muted it at 10:00, but phone undid that at 11:00
    phone at 12:00: 1 conversation, 1 unread
      1. * m1 Sam: Lunch
         came back: laptop muted it at 10:00, but phone undid that at 11:00
    """)
}

test "a refused undo says why, and isn't tried again" {
  input = """
    devices laptop phone
    mail m1 Dana Budget
    wait 1h
    offline phone
    read laptop m1
    snooze laptop m1 1d
    undo phone laptop 1
    history phone
    undo laptop
    undo laptop laptop 2
    crash phone
    undo phone
    history phone
    restart phone
    online phone
    wait 1h
    history phone
    """
  expect_output(input, prints: """
    phone at 10:00: nothing was done, since it hasn't heard of laptop 1

    phone at 10:00: 0 actions

    laptop at 10:00: undid laptop 2: snooze m1 (Budget) until 10:00 on day 2

    laptop at 10:00: nothing was done, since laptop 2 is already undone

    phone at 10:00: nothing was done, since it has crashed

    phone at 10:00: it has crashed

    phone at 11:00: 2 actions
      laptop 1 at 10:00: read m1 (Budget)
      laptop 2 at 10:00: snooze m1 (Budget) until 10:00 on day 2, undone by laptop at 10:00
    """)
}

test "an undo takes no number, and passes over what other devices have undone" {
  input = """
    devices laptop phone
    mail m1 Dana Budget re m0
    wait 1h
    read laptop m1
    undo laptop
    mute laptop m1
    archive laptop m1
    wait 1h
    undo phone laptop 3
    undo phone
    undo phone laptop 99999999999999999999
    wait 1h
    undo laptop
    undo laptop
    history laptop
    """
  expect_output(input, prints: """
    laptop at 10:00: undid laptop 1: read m1 (Budget)

    phone at 11:00: undid laptop 3: archive m1 (Budget)

    phone at 11:00: nothing was done, since it has nothing to undo

    phone at 11:00: nothing was done, since it hasn't heard of laptop 99999999999999999999

    laptop at 12:00: undid laptop 2: mute m1 (Budget)

    laptop at 12:00: nothing was done, since it has nothing to undo

    laptop at 12:00: 3 actions
      laptop 1 at 10:00: read m1 (Budget), undone by laptop at 10:00
      laptop 2 at 10:00: mute m1 (Budget), undone by laptop at 12:00
      laptop 3 at 10:00: archive m1 (Budget), undone by phone at 11:00
    """)
}

test "a silence is numbered, saved, sent and undone like any action" {
  input = """
    devices phone laptop
    mail m1 Dana Budget
    wait 1h
    read laptop m1
    offline laptop
    silence laptop "Build Robot"
    silence laptop News
    crash laptop
    silence laptop Dana
    restart laptop
    online laptop
    wait 1h
    undo phone laptop 2
    undo laptop
    wait 1h
    history phone
    """
  expect_output(input, prints: """
    laptop at 10:00: nothing was done, since it has crashed

    phone at 11:00: undid laptop 2: silence Build Robot

    laptop at 11:00: undid laptop 3: silence News

    phone at 12:00: 3 actions
      laptop 1 at 10:00: read m1 (Budget)
      laptop 2 at 10:00: silence Build Robot, undone by phone at 11:00
      laptop 3 at 10:00: silence News, undone by laptop at 11:00
    """)
}

test "a silence hides a sender's old and new conversations, with their replies" {
  input = """
    devices phone laptop
    mail m1 News "Issue 1"
    mail m2 Dana Budget
    wait 1h
    silence laptop News
    show laptop
    mail m3 News "Issue 2"
    mail m4 Lee "Re: Issue 2" re m3
    wait 1h
    why phone m1
    why phone m4
    show
    """
  expect_output(input, prints: """
    laptop at 10:00: 1 conversation, 1 unread
      1. * m2 Dana: Budget

    phone at 11:00: m1 isn't in the inbox, since laptop silenced News at 10:00

    phone at 11:00: m4 isn't in the inbox, since laptop silenced News at 10:00

    phone at 11:00: 1 conversation, 1 unread
      1. * m2 Dana: Budget
    laptop at 11:00: 1 conversation, 1 unread
      1. * m2 Dana: Budget
    """)
}

test "a silence works offline, and needs the exact name" {
  input = """
    devices phone laptop
    offline laptop
    silence laptop "Build Robot"
    mail m1 "Build Robot" "Build 1 passed"
    mail m2 "build robot" "Build 2 passed"
    wait 1h
    show phone
    online laptop
    wait 1h
    show phone
    history phone
    """
  expect_output(input, prints: """
    phone at 10:00: 2 conversations, 2 unread
      1. * m2 build robot: Build 2 passed
      2. * m1 Build Robot: Build 1 passed

    phone at 11:00: 1 conversation, 1 unread
      1. * m2 build robot: Build 2 passed

    phone at 11:00: 1 action
      laptop 1 at 09:00: silence Build Robot
    """)
}

test "a snooze before a silence, or an unarchive after it, exempts a conversation" {
  input = """
    devices phone laptop
    mail m1 News "Issue 1"
    mail m2 News "Issue 2"
    wait 1h
    snooze phone m1 3h
    wait 1h
    silence laptop News
    unarchive laptop m2
    mail m3 Lee "Re: Issue 2" re m2
    mail m4 News "Issue 3"
    wait 2h
    show phone
    """
  expect_output(input, prints: """
    phone at 13:00: 2 conversations, 3 unread
      1. * m2 News: Issue 2
         * m3 Lee: Re: Issue 2
         came back: laptop moved it to the inbox at 11:00
      2. * m1 News: Issue 1
         came back: phone snoozed it at 10:00 until 13:00, and that time has come
    """)
}

test "why names the last silence that isn't undone" {
  input = """
    devices phone laptop
    mail m1 News "Issue 1"
    wait 1h
    silence phone News
    wait 1h
    silence laptop News
    wait 1h
    why phone m1
    undo laptop
    wait 1h
    why phone m1
    """
  expect_output(input, prints: """
    phone at 12:00: m1 isn't in the inbox, since laptop silenced News at 11:00

    laptop at 12:00: undid laptop 1: silence News

    phone at 13:00: m1 isn't in the inbox, since phone silenced News at 10:00
    """)
}

test "why names a silence only if nothing else hides the conversation" {
  input = """
    devices phone
    mail m1 News "Issue 1"
    wait 1h
    archive phone m1
    wait 1h
    silence phone News
    why phone m1
    mail m2 Lee "Re: Issue 1" re m1
    wait 1h
    why phone m1
    """
  expect_output(input, prints: """
    phone at 11:00: m1 isn't in the inbox, since phone archived it at 10:00

    phone at 12:00: m1 isn't in the inbox, since phone silenced News at 11:00
    """)
}

test "a silence survives a crash, and a crashed device refuses one" {
  input = """
    devices phone
    silence phone News
    crash phone
    silence phone Dana
    restart phone
    mail m1 News "Issue 1"
    mail m2 Dana Budget
    wait 1h
    history phone
    show
    """
  expect_output(input, prints: """
    phone at 09:00: nothing was done, since it has crashed

    phone at 10:00: 1 action
      phone 1 at 09:00: silence News

    phone at 10:00: 1 conversation, 1 unread
      1. * m2 Dana: Budget
    """)
}

test "undoing a silence brings back what it hid, with its read marks" {
  input = """
    devices phone laptop
    mail m1 News "Issue 1"
    wait 1h
    silence laptop News
    read laptop m1
    mail m2 News "Issue 2"
    wait 2h
    undo phone laptop 1
    wait 1h
    mail m3 News "Issue 3"
    wait 1h
    show laptop
    history laptop
    """
  expect_output(input, prints: """
    phone at 12:00: undid laptop 1: silence News

    laptop at 14:00: 3 conversations, 2 unread
      1. * m3 News: Issue 3
      2. * m2 News: Issue 2
         came back: laptop silenced News at 10:00, but phone undid that at 12:00
      3.   m1 News: Issue 1
         came back: laptop silenced News at 10:00, but phone undid that at 12:00

    laptop at 14:00: 2 actions
      laptop 1 at 10:00: silence News, undone by phone at 12:00
      laptop 2 at 10:00: read m1 (Issue 1)
    """)
}

test "a silenced conversation says why it's back, after a join or an unmute" {
  input = """
    devices phone laptop
    mail m1 News "Issue 1"
    mail m2 News "Issue 2"
    mail m3 Dana Budget
    wait 1h
    silence laptop News
    wait 1h
    unmute phone m2
    mail m4 Lee "This affects the budget" re m1 m3
    wait 1h
    show laptop
    undo laptop
    why laptop m1
    """
  expect_output(input, prints: """
    laptop at 12:00: 2 conversations, 4 unread
      1. * m1 News: Issue 1
         * m3 Dana: Budget
         * m4 Lee: This affects the budget
         came back: m4 joined separate conversations
                    the mute doesn't spread to m3, which began a conversation of its own
      2. * m2 News: Issue 2
         came back: phone unmuted it at 11:00

    laptop at 12:00: undid laptop 1: silence News

    laptop at 12:00: m1 came back to the inbox
      laptop silenced News at 10:00, but laptop undid that at 12:00
    """)
}

test "a silenced sender's answer to a message that never comes is shown" {
  input = """
    devices phone
    silence phone Shop
    mail m1 Shop "Spring sale"
    mail m2 Shop "Re: My refund" re mine
    mail m3 Dana "I am handling your refund" re mine m2
    wait 1h
    show
    why phone m3
    """
  expect_output(input, prints: """
    phone at 10:00: 1 conversation, 2 unread
      1. * m2 Shop: Re: My refund
         * m3 Dana: I am handling your refund

    phone at 10:00: m3 is in the inbox, and was never put away
    """)
}

test "a silenced sender's reply is shown while its parent is held" {
  input = """
    devices phone laptop
    silence phone Robot
    wait 1h
    mail m1 Dana Budget
    hold laptop m1
    mail m2 Robot "Build failed" re m1
    wait 1h
    show
    release laptop m1
    wait 1h
    why laptop m2
    """
  expect_output(input, prints: """
    phone at 11:00: 1 conversation, 2 unread
      1. * m1 Dana: Budget
         * m2 Robot: Build failed
    laptop at 11:00: 1 conversation, 1 unread
      1. * m2 Robot: Build failed

    laptop at 12:00: m2 is in the inbox, and was never put away
    """)
}

test "an archive's missed reply is the first reason, even if an older action covered it" {
  input = """
    devices phone laptop
    mail m1 Dana Plan
    mail m2 Lee Stop re m1
    hold laptop m2
    mail m3 Kim Contract
    mail m4 Ana "Do not sign" re m3
    hold laptop m4
    wait 1h
    snooze phone m1 1h
    unarchive phone m3
    wait 3h
    archive laptop m1
    archive laptop m3
    show laptop
    release laptop m2
    release laptop m4
    wait 1h
    why laptop m1
    why phone m3
    """
  expect_output(input, prints: """
    laptop at 13:00: 0 conversations, 0 unread

    laptop at 14:00: m1 came back to the inbox
      laptop archived it at 13:00, without having seen m2 in it
      phone snoozed it at 10:00 until 11:00, and that time has come

    phone at 14:00: m3 came back to the inbox
      laptop archived it at 13:00, without having seen m4 in it
      phone moved it to the inbox at 10:00
    """)
}

test "a lone carriage return ends a line" {
  input =
    "devices phone\r# These lines end in a lone carriage return.\rmail m1 Dana Budget\rwait 1h\r"
  expect_output(input, prints: """
    phone at 10:00: 1 conversation, 1 unread
      1. * m1 Dana: Budget
    """)
}

test "a silenced sender's reply to their own held newsletter is shown, and stays" {
  input = """
    devices phone
    silence phone News
    mail m1 News "Issue 1"
    mail m2 News "A correction to issue 1" re m1
    mail m3 News "Issue 2"
    hold phone m3
    mail m4 News "A correction to issue 2" re m3
    wait 1h
    show
    release phone m3
    wait 1h
    why phone m2
    show
    """
  expect_output(input, prints: """
    phone at 10:00: 1 conversation, 1 unread
      1. * m4 News: A correction to issue 2

    phone at 11:00: m2 isn't in the inbox, since phone silenced News at 09:00

    phone at 11:00: 1 conversation, 2 unread
      1. * m3 News: Issue 2
         * m4 News: A correction to issue 2
    """)
}

test "a silence that hid nothing is no reason, whatever is silenced or muted later" {
  input = """
    devices phone
    mail m1 News "Issue 1"
    mail m2 Robot "Build 1"
    mail m3 Lee Both re m1 m2
    wait 1h
    silence phone Robot
    undo phone
    wait 1h
    silence phone News
    why phone m1
    undo phone
    mute phone m1
    undo phone
    why phone m1
    """
  expect_output(input, prints: """
    phone at 10:00: undid phone 1: silence Robot

    phone at 11:00: m1 is in the inbox, and was never put away

    phone at 11:00: undid phone 2: silence News

    phone at 11:00: undid phone 3: mute m1 m2 m3 (Issue 1)

    phone at 11:00: m1 came back to the inbox
      phone muted it at 11:00, but phone undid that at 11:00
    """)
}

test "a silence is no reason for a conversation that a join had made exempt" {
  input = """
    devices phone
    mail m1 News "Issue 1"
    mail m2 News "Issue 2"
    mail m3 News "Issue 3"
    wait 1h
    mute phone m1
    unarchive phone m1
    mail m4 Lee Both re m1 m2
    wait 1h
    silence phone News
    undo phone
    why phone m2
    why phone m3
    """
  expect_output(input, prints: """
    phone at 11:00: undid phone 3: silence News

    phone at 11:00: m2 came back to the inbox
      m4 joined separate conversations
      phone moved it to the inbox at 10:00

    phone at 11:00: m3 came back to the inbox
      phone silenced News at 11:00, but phone undid that at 11:00
    """)
}

test "an undo that knew a conversation to be exempt through a join is no reason" {
  input = """
    devices phone
    mail m1 News "Issue 1"
    mail m2 News "Issue 2"
    wait 1h
    silence phone News
    unarchive phone m1
    mail m3 Lee Both re m1 m2
    wait 1h
    why phone m1
    undo phone phone 1
    why phone m1
    """
  expect_output(input, prints: """
    phone at 11:00: m1 came back to the inbox
      m3 joined separate conversations
      phone moved it to the inbox at 10:00

    phone at 11:00: undid phone 1: silence News

    phone at 11:00: m1 came back to the inbox
      m3 joined separate conversations
      phone moved it to the inbox at 10:00
    """)
}

test "--quiet leaves out the report on the network, and nothing else" {
  with_tool(() => {
    full = run_command("run --seed 7", input: join).stdout
    (inboxes, report) = full.cut_text("network: ")
    expect report?.lines().size == 1
    expect run_command("run --seed 7 --quiet", input: join)
      == CommandResult { exit_code: 0, stdout: inboxes }
  })
}

test "after an invented day, each device prints the same mail, and counts its stars" (seed: u32) {
  with_tool(() => {
    day = run_command("invent --seed {seed} --steps 100").stdout
    input = each(day, with_stragglers(day))
    result = run_command("run --seed {seed} --lose 30 --repeat 30 --crash 20", input: input)
    expect result.exit_code == 0

    // The last `show` comes just before the report on the network.
    blocks = result.stdout.split_text("\n\n").list()
    inboxes = "\n{blocks[blocks.size - 2]}".split_text("\ndevice").list()[1..]
    expect inboxes.size == 3
    for inbox in inboxes {
      expect inbox.lines()[0].ends_with(", {inbox.count("*")} unread")
      expect mail_lines(inbox) == mail_lines(inboxes[0])
    }
  })
}

test "an invented day has silences and both forms of undo, and ends with one history" (seed: u32) {
  with_tool(() => {
    day = run_command("invent --seed {seed} --steps 500").stdout
    undos = day.lines().filter(line => line.starts_with("undo "))
    expect Set.of(undos.map(line => line.words().count())) == Set.of([2, 4])

    result =
      run_command("run --quiet --seed {seed}", input: day + "history device1\nhistory device2\n")
    [.., first, second, ""] = result.stdout.split_text("\n\n").list() else panic("it prints both")
    expect first.trim_prefix("device1") == second.trim_prefix("device2")
    expect first.contains(", undone by ")
    expect first.contains(": silence ")
  })
}

// Makes replies come before their parents, which they seldom do on an invented day. Every third
// message is held for one device until the day's end, and the one before it answers it, if nothing
// else.
fn with_stragglers(day: Str) -> Text {
  var script = "", releases = "", posted = 0
  for line in day.trim_suffix("sync\nshow\n").lines() {
    script += line
    if line.starts_with("mail ") {
      posted += 1
      if posted % 3 == 2 and not line.contains(" re ") { script += " re m{posted + 1}" }
      if posted % 3 == 0 {
        script += "\nhold device1 m{posted}"
        releases += "release device1 m{posted}\n"
      }
    }

    script += "\n"
  }

  "{script}{releases}sync\nshow\n"
}

// Of the lines below an inbox's heading, only a message's has its sender's name and a colon.
fn mail_lines(inbox: Str) -> List<Text> {
  inbox.lines()[1..]
    .filter(line => line.contains(": ") and not line.contains("came back"))
    .map(line => "{line}")
}

test "a subject can't send commands to the terminal" {
  with_tool(() => {
    result = run_command("run", input: "devices a\nmail m1 Eve '\u{1b}[2J'\nsync")
    expect result.stdout.contains("m1 Eve: \u{fffd}[2J")
  })
}

test "each kind of failure has its message and exit code" {
  with_tool(() => {
    expect run_command("run", input: "devices a\nshow\ncrash b")
      == CommandResult { exit_code: 1, stderr: "triage: line 3: there's no device b\n" }
    expect run_command("run --quiet", input: "devices phone\nsilence tablet News\n")
      == CommandResult { exit_code: 1, stderr: "triage: line 2: there's no device tablet\n" }
    expect run_command("run --quiet", input: "devices laptop phone\nundo laptop phone 0\n")
      == CommandResult {
        exit_code: 1,
        stderr: "triage: line 2: expected a whole number from 1, but found 0\n",
      }

    expect run_command("run x")
      == CommandResult { exit_code: 2, stderr: "triage: \"x\": no such file or folder\n" }
    expect run_command("run", input: [0xff])
      == CommandResult { exit_code: 2, stderr: "triage: the script isn't UTF-8\n" }
    expect run_command("run script --lose 100").exit_code == 2
  })
}

test "a reader that goes away ends the tool with 141" {
  with_tool(() => {
    process = start_command("run script")
    process.close_output()
    expect process.wait_for_exit(1m) == 141
  })
}
