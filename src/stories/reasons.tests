// Scripts about why a conversation came back, or is away.
import server/scenarios
import ../main { calm_network, expect_output }

with scenarios

test "why explains a conversation that came back" {
  input = """
    devices laptop
    mail m1 Dana Budget
    sync
    archive laptop m1
    mail m2 Lee Wait re m1
    sync
    why laptop m1
    """
  expect_output(input, calm_network, prints: """
    laptop at 09:06: m1 came back to the inbox
      laptop archived it at 09:03, without having seen m2 in it
    """)
}

test "an archive's missed reply is the first reason, even if an older action covered it" {
  input = """
    devices phone laptop
    mail m1 Dana Plan
    mail m2 Lee Stop re m1
    hold laptop m2
    mail m3 Kim Contract
    mail m4 Ana "Do not sign" re m3
    hold laptop m4
    wait 1h
    snooze phone m1 1h
    unarchive phone m3
    wait 3h
    archive laptop m1
    archive laptop m3
    show laptop
    release laptop m2
    release laptop m4
    wait 1h
    why laptop m1
    why phone m3
    """
  expect_output(input, prints: """
    laptop at 13:00: 0 conversations, 0 unread

    laptop at 14:00: m1 came back to the inbox
      laptop archived it at 13:00, without having seen m2 in it
      phone snoozed it at 10:00 until 11:00, and that time has come

    phone at 14:00: m3 came back to the inbox
      laptop archived it at 13:00, without having seen m4 in it
      phone moved it to the inbox at 10:00
    """)
}

test "of two archives that missed a reply, the later is named" {
  input = """
    devices phone laptop
    mail m1 Dana Budget
    wait 1h
    offline phone
    offline laptop
    archive phone m1
    wait 1h
    archive laptop m1
    mail m2 Lee Stop re m1
    why phone m2
    online phone
    online laptop
    wait 1h
    why phone m2
    crash laptop
    why laptop m1
    read laptop m1
    history phone
    """
  expect_output(input, prints: """
    phone at 11:00: it hasn't received m2

    phone at 12:00: m2 came back to the inbox
      laptop archived it at 11:00, without having seen m2 in it

    laptop at 12:00: it has crashed

    laptop at 12:00: nothing was done, since it has crashed

    phone at 12:00: 2 actions
      phone 1 at 10:00: archive m1 (Budget)
      laptop 1 at 11:00: archive m1 (Budget)
    """)
}

test "the shortest of concurrent snoozes is named, and then each action that lost to it" {
  input = """
    devices laptop phone tablet
    mail m1 Travel Flight
    wait 1h
    snooze laptop m1 5h
    snooze phone m1 2h
    archive tablet m1
    wait 119m
    why tablet m1
    wait 1m
    why tablet m1
    """
  expect_output(input, prints: """
    tablet at 11:59: m1 isn't in the inbox, since phone snoozed it at 10:00 until 12:00

    tablet at 12:00: m1 came back to the inbox
      phone snoozed it at 10:00 until 12:00, and that time has come
      laptop snoozed it at 10:00 until 15:00, but a concurrent action that hides less wins
      tablet archived it at 10:00, but a concurrent action that hides less wins
    """)
}

test "why names the last silence that isn't undone" {
  input = """
    devices phone laptop
    mail m1 News "Issue 1"
    wait 1h
    silence phone News
    wait 1h
    silence laptop News
    wait 1h
    why phone m1
    undo laptop
    wait 1h
    why phone m1
    """
  expect_output(input, prints: """
    phone at 12:00: m1 isn't in the inbox, since laptop silenced News at 11:00

    laptop at 12:00: undid laptop 1: silence News

    phone at 13:00: m1 isn't in the inbox, since phone silenced News at 10:00
    """)
}

test "why names a silence only if nothing else hides the conversation" {
  input = """
    devices phone
    mail m1 News "Issue 1"
    wait 1h
    archive phone m1
    wait 1h
    silence phone News
    why phone m1
    mail m2 Lee "Re: Issue 1" re m1
    wait 1h
    why phone m1
    """
  expect_output(input, prints: """
    phone at 11:00: m1 isn't in the inbox, since phone archived it at 10:00

    phone at 12:00: m1 isn't in the inbox, since phone silenced News at 11:00
    """)
}

test "a silenced conversation says why it's back, after a join or an unmute" {
  input = """
    devices phone laptop
    mail m1 News "Issue 1"
    mail m2 News "Issue 2"
    mail m3 Dana Budget
    wait 1h
    silence laptop News
    wait 1h
    unmute phone m2
    mail m4 Lee "This affects the budget" re m1 m3
    wait 1h
    show laptop
    undo laptop
    why laptop m1
    """
  expect_output(input, prints: """
    laptop at 12:00: 2 conversations, 4 unread
      1. * m1 News: Issue 1
         * m3 Dana: Budget
         * m4 Lee: This affects the budget
         came back: m4 joined separate conversations
                    the mute doesn't spread to m3, which began a conversation of its own
      2. * m2 News: Issue 2
         came back: phone unmuted it at 11:00

    laptop at 12:00: undid laptop 1: silence News

    laptop at 12:00: m1 came back to the inbox
      laptop silenced News at 10:00, but laptop undid that at 12:00
    """)
}

test "a silence that hid nothing is no reason, whatever is silenced or muted later" {
  input = """
    devices phone
    mail m1 News "Issue 1"
    mail m2 Robot "Build 1"
    mail m3 Lee Both re m1 m2
    wait 1h
    silence phone Robot
    undo phone
    wait 1h
    silence phone News
    why phone m1
    undo phone
    mute phone m1
    undo phone
    why phone m1
    """
  expect_output(input, prints: """
    phone at 10:00: undid phone 1: silence Robot

    phone at 11:00: m1 is in the inbox, and was never put away

    phone at 11:00: undid phone 2: silence News

    phone at 11:00: undid phone 3: mute m1 m2 m3 (Issue 1)

    phone at 11:00: m1 came back to the inbox
      phone muted it at 11:00, but phone undid that at 11:00
    """)
}

test "a silence is no reason for a conversation that a join had made exempt" {
  input = """
    devices phone
    mail m1 News "Issue 1"
    mail m2 News "Issue 2"
    mail m3 News "Issue 3"
    wait 1h
    mute phone m1
    unarchive phone m1
    mail m4 Lee Both re m1 m2
    wait 1h
    silence phone News
    undo phone
    why phone m2
    why phone m3
    """
  expect_output(input, prints: """
    phone at 11:00: undid phone 3: silence News

    phone at 11:00: m2 came back to the inbox
      m4 joined separate conversations
      phone moved it to the inbox at 10:00

    phone at 11:00: m3 came back to the inbox
      phone silenced News at 11:00, but phone undid that at 11:00
    """)
}

test "an undo that knew a conversation to be exempt through a join is no reason" {
  input = """
    devices phone
    mail m1 News "Issue 1"
    mail m2 News "Issue 2"
    wait 1h
    silence phone News
    unarchive phone m1
    mail m3 Lee Both re m1 m2
    wait 1h
    why phone m1
    undo phone phone 1
    why phone m1
    """
  expect_output(input, prints: """
    phone at 11:00: m1 came back to the inbox
      m3 joined separate conversations
      phone moved it to the inbox at 10:00

    phone at 11:00: undid phone 1: silence News

    phone at 11:00: m1 came back to the inbox
      m3 joined separate conversations
      phone moved it to the inbox at 10:00
    """)
}

test "an undo of a silence that came before the join stays a reason" {
  input = """
    devices phone
    mail m1 News "Issue 1"
    mail m2 News "Issue 2"
    wait 1h
    silence phone News
    unarchive phone m1
    wait 1h
    undo phone phone 1
    mail m3 Lee Both re m1 m2
    wait 1h
    why phone m1
    """
  expect_output(input, prints: """
    phone at 11:00: undid phone 1: silence News

    phone at 12:00: m1 came back to the inbox
      m3 joined separate conversations
      phone moved it to the inbox at 10:00
      phone silenced News at 10:00, but phone undid that at 11:00
    """)
}
