// Scripts about what a silence hides, and what it leaves alone.
import server/scenarios
import ../main { expect_output }

with scenarios

test "a silence hides a sender's old and new conversations, with their replies" {
  input = """
    devices phone laptop
    mail m1 News "Issue 1"
    mail m2 Dana Budget
    wait 1h
    silence laptop News
    show laptop
    mail m3 News "Issue 2"
    mail m4 Lee "Re: Issue 2" re m3
    wait 1h
    why phone m1
    why phone m4
    show
    """
  expect_output(input, prints: """
    laptop at 10:00: 1 conversation, 1 unread
      1. * m2 Dana: Budget

    phone at 11:00: m1 isn't in the inbox, since laptop silenced News at 10:00

    phone at 11:00: m4 isn't in the inbox, since laptop silenced News at 10:00

    phone at 11:00: 1 conversation, 1 unread
      1. * m2 Dana: Budget
    laptop at 11:00: 1 conversation, 1 unread
      1. * m2 Dana: Budget
    """)
}

test "a silence works offline, and needs the exact name" {
  input = """
    devices phone laptop
    offline laptop
    silence laptop "Build Robot"
    mail m1 "Build Robot" "Build 1 passed"
    mail m2 "build robot" "Build 2 passed"
    wait 1h
    show phone
    online laptop
    wait 1h
    show phone
    history phone
    """
  expect_output(input, prints: """
    phone at 10:00: 2 conversations, 2 unread
      1. * m2 build robot: Build 2 passed
      2. * m1 Build Robot: Build 1 passed

    phone at 11:00: 1 conversation, 1 unread
      1. * m2 build robot: Build 2 passed

    phone at 11:00: 1 action
      laptop 1 at 09:00: silence Build Robot
    """)
}

test "a silence is numbered, saved, sent and undone like any action" {
  input = """
    devices phone laptop
    mail m1 Dana Budget
    wait 1h
    read laptop m1
    offline laptop
    silence laptop "Build Robot"
    silence laptop News
    crash laptop
    silence laptop Dana
    restart laptop
    online laptop
    wait 1h
    undo phone laptop 2
    undo laptop
    wait 1h
    history phone
    """
  expect_output(input, prints: """
    laptop at 10:00: nothing was done, since it has crashed

    phone at 11:00: undid laptop 2: silence Build Robot

    laptop at 11:00: undid laptop 3: silence News

    phone at 12:00: 3 actions
      laptop 1 at 10:00: read m1 (Budget)
      laptop 2 at 10:00: silence Build Robot, undone by phone at 11:00
      laptop 3 at 10:00: silence News, undone by laptop at 11:00
    """)
}

test "a silence survives a crash, and a crashed device refuses one" {
  input = """
    devices phone
    silence phone News
    crash phone
    silence phone Dana
    restart phone
    mail m1 News "Issue 1"
    mail m2 Dana Budget
    wait 1h
    history phone
    show
    """
  expect_output(input, prints: """
    phone at 09:00: nothing was done, since it has crashed

    phone at 10:00: 1 action
      phone 1 at 09:00: silence News

    phone at 10:00: 1 conversation, 1 unread
      1. * m2 Dana: Budget
    """)
}

test "undoing a silence brings back what it hid, with its read marks" {
  input = """
    devices phone laptop
    mail m1 News "Issue 1"
    wait 1h
    silence laptop News
    read laptop m1
    mail m2 News "Issue 2"
    wait 2h
    undo phone laptop 1
    wait 1h
    mail m3 News "Issue 3"
    wait 1h
    show laptop
    history laptop
    """
  expect_output(input, prints: """
    phone at 12:00: undid laptop 1: silence News

    laptop at 14:00: 3 conversations, 2 unread
      1. * m3 News: Issue 3
      2. * m2 News: Issue 2
         came back: laptop silenced News at 10:00, but phone undid that at 12:00
      3.   m1 News: Issue 1
         came back: laptop silenced News at 10:00, but phone undid that at 12:00

    laptop at 14:00: 2 actions
      laptop 1 at 10:00: silence News, undone by phone at 12:00
      laptop 2 at 10:00: read m1 (Issue 1)
    """)
}

test "a snooze before a silence, or an unarchive after it, exempts a conversation" {
  input = """
    devices phone laptop
    mail m1 News "Issue 1"
    mail m2 News "Issue 2"
    wait 1h
    snooze phone m1 3h
    wait 1h
    silence laptop News
    unarchive laptop m2
    mail m3 Lee "Re: Issue 2" re m2
    mail m4 News "Issue 3"
    wait 2h
    show phone
    """
  expect_output(input, prints: """
    phone at 13:00: 2 conversations, 3 unread
      1. * m2 News: Issue 2
         * m3 Lee: Re: Issue 2
         came back: laptop moved it to the inbox at 11:00
      2. * m1 News: Issue 1
         came back: phone snoozed it at 10:00 until 13:00, and that time has come
    """)
}

test "a silence ends at an unmute or a join, unless the other side is muted" {
  input = """
    devices phone laptop
    mail m1 News "Issue 1"
    mail m2 Dana Budget
    mail m3 News "Issue 2"
    mail m4 Sam Lunch
    mail m5 News "Issue 3"
    wait 1h
    silence laptop News
    mute laptop m4
    wait 1h
    unmute phone m5
    mail m6 Lee "This affects the budget" re m1 m2
    mail m7 Kim "Read it over lunch" re m3 m4
    wait 1h
    show laptop
    why phone m7
    """
  expect_output(input, prints: """
    laptop at 12:00: 2 conversations, 4 unread
      1. * m1 News: Issue 1
         * m2 Dana: Budget
         * m6 Lee: This affects the budget
         came back: m6 joined separate conversations
                    the mute doesn't spread to m2, which began a conversation of its own
      2. * m5 News: Issue 3
         came back: phone unmuted it at 11:00

    phone at 12:00: m7 isn't in the inbox, since laptop silenced News at 10:00
    """)
}

test "a silenced sender's answer to a message that never comes is shown" {
  input = """
    devices phone
    silence phone Shop
    mail m1 Shop "Spring sale"
    mail m2 Shop "Re: My refund" re mine
    mail m3 Dana "I am handling your refund" re mine m2
    wait 1h
    show
    why phone m3
    """
  expect_output(input, prints: """
    phone at 10:00: 1 conversation, 2 unread
      1. * m2 Shop: Re: My refund
         * m3 Dana: I am handling your refund

    phone at 10:00: m3 is in the inbox, and was never put away
    """)
}

test "a silenced sender's reply is shown while its parent is held" {
  input = """
    devices phone laptop
    silence phone Robot
    wait 1h
    mail m1 Dana Budget
    hold laptop m1
    mail m2 Robot "Build failed" re m1
    wait 1h
    show
    release laptop m1
    wait 1h
    why laptop m2
    """
  expect_output(input, prints: """
    phone at 11:00: 1 conversation, 2 unread
      1. * m1 Dana: Budget
         * m2 Robot: Build failed
    laptop at 11:00: 1 conversation, 1 unread
      1. * m2 Robot: Build failed

    laptop at 12:00: m2 is in the inbox, and was never put away
    """)
}

test "a silenced sender's reply to their own held newsletter is shown, and stays" {
  input = """
    devices phone
    silence phone News
    mail m1 News "Issue 1"
    mail m2 News "A correction to issue 1" re m1
    mail m3 News "Issue 2"
    hold phone m3
    mail m4 News "A correction to issue 2" re m3
    wait 1h
    show
    release phone m3
    wait 1h
    why phone m2
    show
    """
  expect_output(input, prints: """
    phone at 10:00: 1 conversation, 1 unread
      1. * m4 News: A correction to issue 2

    phone at 11:00: m2 isn't in the inbox, since phone silenced News at 09:00

    phone at 11:00: 1 conversation, 2 unread
      1. * m3 News: Issue 2
         * m4 News: A correction to issue 2
    """)
}
