// Scripts about what a mute hides, and what ends it.
import server/scenarios
import ../main { bad_network, expect_output }

with scenarios

test "replies that set out together leave a mute alone" {
  input = """
    devices laptop phone tablet
    mail m1 Sam "Lunch on Friday?"
    wait 2h
    mute laptop m1
    wait 2h
    mail m2 Kim "Pizza, please" re m1
    mail m3 Ana "Sushi for me" re m2
    wait 2h
    show
    why phone m3
    """
  expect_output(input, prints: """
    laptop at 15:00: 0 conversations, 0 unread
    phone at 15:00: 0 conversations, 0 unread
    tablet at 15:00: 0 conversations, 0 unread

    phone at 15:00: m3 isn't in the inbox, since laptop muted it at 11:00
    """)
}

test "replies that a phone missed stay muted on a bad network, until it unmutes them" {
  input = """
    devices laptop phone
    mail m1 Sam "Lunch on Friday?"
    wait 1d
    read laptop m1
    mute laptop m1
    offline phone
    mail m2 Kim Pizza re m1
    mail m3 Ana Sushi re m2
    mail m4 Lee Tacos re m3
    mail m5 Kim Salad re m4
    mail m6 Sam Soup re m5
    wait 1d
    online phone
    wait 1d
    show
    unmute phone m6
    wait 1d
    show laptop
    """
  expect_output(input, bad_network, prints: """
    laptop at 09:00 on day 4: 0 conversations, 0 unread
    phone at 09:00 on day 4: 0 conversations, 0 unread

    laptop at 09:00 on day 5: 1 conversation, 5 unread
      1.   m1 Sam: Lunch on Friday?
         * m2 Kim: Pizza
         * m3 Ana: Sushi
         * m4 Lee: Tacos
         * m5 Kim: Salad
         * m6 Sam: Soup
         came back: laptop muted it at 09:00 on day 2, without having seen m2, m3, m4, m5, m6 in it
                    phone unmuted it at 09:00 on day 4
    """)
}

test "a phone that missed 200 replies keeps them muted" {
  replies = List.filled_by(200, at => "mail m{at + 1} Kim Re re m{at}").join("\n")
  input = """
    devices laptop phone
    mail m0 Sam Party
    wait 2h
    mute laptop m0
    wait 2h
    offline phone
    {replies}
    wait 4h
    online phone
    wait 2h
    show
    why phone m200
    """
  expect_output(input, prints: """
    laptop at 19:00: 0 conversations, 0 unread
    phone at 19:00: 0 conversations, 0 unread

    phone at 19:00: m200 isn't in the inbox, since laptop muted it at 11:00
    """)
}

test "the replies to a held message arrive without it, and end a mute" {
  input = """
    devices laptop phone
    mail m1 Sam "Lunch on Friday?"
    wait 2h
    mute phone m1
    wait 2h
    mail m2 Ana "Bringing in Dana" re m1
    hold laptop m2
    mail m3 Dana "The contract expires today" re m2
    mail m4 Lee "I can sign it" re m3
    mail m5 Dana "Thanks" re m4
    wait 2h
    show
    release laptop m2
    wait 2h
    why laptop m1
    """
  expect_output(input, prints: """
    laptop at 15:00: 1 conversation, 3 unread
      1. * m3 Dana: The contract expires today
         * m4 Lee: I can sign it
         * m5 Dana: Thanks
    phone at 15:00: 1 conversation, 5 unread
      1. * m1 Sam: Lunch on Friday?
         * m2 Ana: Bringing in Dana
         * m3 Dana: The contract expires today
         * m4 Lee: I can sign it
         * m5 Dana: Thanks
         came back: phone muted it at 11:00, without having seen m2, m3, m4, m5 in it
                    the mute doesn't spread to m3, which reached laptop before anything that it answers

    laptop at 17:00: m1 came back to the inbox
      phone muted it at 11:00, without having seen m2, m3, m4, m5 in it
      m2 joined separate conversations
      the mute doesn't spread to m3, which reached laptop before anything that it answers
    """)
}

test "a reply that joins a muted conversation to a new one ends the mute" {
  input = """
    devices laptop phone
    mail m1 Sam "Lunch on Friday?"
    wait 2h
    mute laptop m1
    wait 2h
    mail m2 Dana "The contract"
    mail m3 Lee "Let's sign at lunch" re m1 m2
    mail m4 Dana Agreed re m3
    wait 2h
    why phone m4
    """
  expect_output(input, "--seed 3", prints: """
    phone at 15:00: m4 came back to the inbox
      laptop muted it at 11:00, without having seen m2, m3, m4 in it
      m3 joined separate conversations
      the mute doesn't spread to m2, which began a conversation of its own
    """)
}

test "a mute hides other replies to a missing first message, until that arrives" {
  input = """
    devices phone
    mail m2 Kim Pizza re m1
    mail p1 Sam Party
    wait 1h
    mute phone m2
    mute phone p1
    unmute phone p1
    mail m3 Ana Sushi re m1
    wait 1h
    why phone m3
    why phone p1
    mail m1 Sam Lunch
    wait 1h
    show
    """
  expect_output(input, prints: """
    phone at 11:00: m3 isn't in the inbox, since phone muted it at 10:00

    phone at 11:00: p1 isn't in the inbox, since phone muted it at 10:00, which archived it, though it isn't muted now

    phone at 12:00: 1 conversation, 3 unread
      1. * m2 Kim: Pizza
         * m3 Ana: Sushi
         * m1 Sam: Lunch
         came back: phone muted it at 10:00, without having seen m3, m1 in it
                    the mute doesn't spread to m1, which began a conversation of its own
    """)
}
