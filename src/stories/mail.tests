// Scripts about the order in which mail arrives.
import server/scenarios
import ../main { expect_output }

with scenarios

test "holding a message frees the replies that were waiting for it" {
  input = """
    devices phone
    mail m1 Sam Budget
    mail m2 Kim "Re: Budget" re m1
    mail m3 Lee "Re: Re: Budget" re m2
    wait 0m
    hold phone m1
    wait 2h
    show
    """
  expect_output(input, prints: """
    phone at 11:00: 1 conversation, 2 unread
      1. * m2 Kim: Re: Budget
         * m3 Lee: Re: Re: Budget
    """)
}

test "a reply doesn't wait for a missing message, a later one or itself" {
  input = """
    devices phone
    mail m1 Sam "Its parent never comes" re m0
    mail m2 Kim "It names itself" re m2
    mail m3 Ana "Its parent comes later" re m4
    mail m4 Lee "They name each other" re m3
    wait 2h
    show
    """
  expect_output(input, prints: """
    phone at 11:00: 3 conversations, 4 unread
      1. * m3 Ana: Its parent comes later
         * m4 Lee: They name each other
      2. * m2 Kim: It names itself
      3. * m1 Sam: Its parent never comes
    """)
}
