// These tests run the real main on a simulated machine. Those here are about the examples and the
// command itself, and stories/ has the rest, by subject.
import server/scenarios { CommandResult, run_command, start_command, write_file }

const plane: [u8] = embed "../examples/plane.txt"
const join: [u8] = embed "../examples/join.txt"
const snooze: [u8] = embed "../examples/snooze.txt"

// On this network every packet takes a minute, so no time depends on luck.
pub const calm_network = "--delay 1 --lose 0 --repeat 0 --crash 0"
pub const bad_network = "--seed 7 --delay 10 --lose 40 --repeat 40 --crash 20"

with scenarios

pub fn with_tool(scene: fn()) {
  scenarios.run(main, autostart: false, files: [("script", "devices a")], scene)
}

// `prints` is all that the script prints with --quiet, but for the blank line that ends it.
pub fn expect_output(input: [u8], options: Str = "", prints: Str) {
  with_tool(() => {
    expect run_command("run --quiet {options}", input: input)
      == CommandResult { exit_code: 0, stdout: "{prints}\n\n" }
  })
}

test "the example in README.md prints what it shows" {
  shown = """
    laptop at 10:16 (offline): 0 conversations, 0 unread
    phone at 10:16: 1 conversation, 2 unread
      1. * m1 Dana: Is the budget final?
         * m2 Lee: Don't send it, the totals are wrong

    laptop at 10:32: 1 conversation, 1 unread
      1.   m1 Dana: Is the budget final?
         * m2 Lee: Don't send it, the totals are wrong
         came back: laptop archived it at 10:16, without having seen m2 in it
    phone at 10:32: 1 conversation, 1 unread
      1.   m1 Dana: Is the budget final?
         * m2 Lee: Don't send it, the totals are wrong
         came back: laptop archived it at 10:16, without having seen m2 in it

    network: 25 packets sent, 5 lost, 1 repeated, 0 crashes
    """
  with_tool(() => {
    write_file("plane.txt", plane)
    expect run_command("run plane.txt") == CommandResult { exit_code: 0, stdout: "{shown}\n" }
  })
}

test "archiving on a plane" {
  expect_output(plane, calm_network, prints: """
    laptop at 10:03 (offline): 0 conversations, 0 unread
    phone at 10:03: 1 conversation, 2 unread
      1. * m1 Dana: Is the budget final?
         * m2 Lee: Don't send it, the totals are wrong

    laptop at 10:06: 1 conversation, 1 unread
      1.   m1 Dana: Is the budget final?
         * m2 Lee: Don't send it, the totals are wrong
         came back: laptop archived it at 10:03, without having seen m2 in it
    phone at 10:06: 1 conversation, 1 unread
      1.   m1 Dana: Is the budget final?
         * m2 Lee: Don't send it, the totals are wrong
         came back: laptop archived it at 10:03, without having seen m2 in it
    """)
}

test "joining a muted conversation to an unmuted one" {
  expect_output(join, calm_network, prints: """
    laptop at 09:06: m1 isn't in the inbox, since phone muted it at 09:03

    laptop at 09:10: 1 conversation, 1 unread
      1. * m4 Dana: The client's contract expires today

    laptop at 09:13: 1 conversation, 4 unread
      1. * m1 Sam: Lunch on Friday?
         * m2 Kim: Pizza, please
         * m3 Ana: Bringing in Dana from sales
         * m4 Dana: The client's contract expires today
         came back: phone muted it at 09:03, without having seen m2, m3, m4 in it
                    m3 joined separate conversations
                    the mute doesn't spread to m4, which reached laptop before anything that it answers
    phone at 09:13: 1 conversation, 4 unread
      1. * m1 Sam: Lunch on Friday?
         * m2 Kim: Pizza, please
         * m3 Ana: Bringing in Dana from sales
         * m4 Dana: The client's contract expires today
         came back: phone muted it at 09:03, without having seen m2, m3, m4 in it
                    the mute doesn't spread to m4, which reached laptop before anything that it answers
    """)
}

test "a snooze that survives a crash and a concurrent archive" {
  expect_output(snooze, calm_network, prints: """
    laptop at 09:16: m1 isn't in the inbox, since phone snoozed it at 09:03 until 11:03

    laptop at 11:16: 1 conversation, 1 unread
      1. * m1 Travel: Check in for your flight
         came back: phone snoozed it at 09:03 until 11:03, and that time has come
                    laptop archived it at 09:13, but a concurrent action that hides less wins
    phone at 11:16: 1 conversation, 1 unread
      1. * m1 Travel: Check in for your flight
         came back: phone snoozed it at 09:03 until 11:03, and that time has come
                    laptop archived it at 09:13, but a concurrent action that hides less wins
    """)
}

test "unread beats a concurrent read, and moves no conversation" {
  input = """
    devices laptop phone
    mail m1 Dana Budget
    mail m2 Kim Contract
    wait 1h
    offline phone
    unread phone m1
    read laptop m1
    read laptop m2
    archive laptop m2
    unread laptop m2
    show
    online phone
    wait 1h
    crash phone
    """
  expect_output(input, prints: """
    laptop at 10:00: 1 conversation, 0 unread
      1.   m1 Dana: Budget
    phone at 10:00 (offline): 2 conversations, 2 unread
      1. * m2 Kim: Contract
      2. * m1 Dana: Budget

    laptop at 11:00: 1 conversation, 1 unread
      1. * m1 Dana: Budget
    phone at 11:00: crashed
    """)
}

test "steps that a device can't take are reported, and the script goes on" {
  input = """
    devices laptop phone
    mail m1 Dana Budget
    archive laptop m1
    why laptop m1
    sync
    why laptop m1
    crash phone
    read phone m1
    """
  expect_output(input, calm_network, prints: """
    laptop at 09:00: nothing was done, since it hasn't received m1

    laptop at 09:00: it hasn't received m1

    laptop at 09:03: m1 is in the inbox, and was never put away

    phone at 09:03: nothing was done, since it has crashed

    laptop at 09:03: 1 conversation, 1 unread
      1. * m1 Dana: Budget
    phone at 09:03: crashed
    """)
}

test "a lone carriage return ends a line" {
  input =
    "devices phone\r# These lines end in a lone carriage return.\rmail m1 Dana Budget\rwait 1h\r"
  expect_output(input, prints: """
    phone at 10:00: 1 conversation, 1 unread
      1. * m1 Dana: Budget
    """)
}

test "--quiet leaves out the report on the network, and nothing else" {
  with_tool(() => {
    full = run_command("run --seed 7", input: join).stdout
    (inboxes, report) = full.cut_text("network: ")
    expect report?.lines().size == 1
    expect run_command("run --seed 7 --quiet", input: join)
      == CommandResult { exit_code: 0, stdout: inboxes }
  })
}

test "a seed gives the same luck as it always has" {
  input = """
    devices laptop phone
    mail m1 Dana Budget
    sync
    offline laptop
    mail m2 Lee Stop re m1
    read laptop m1
    archive laptop m1
    online laptop
    sync
    """
  printed = """
    laptop at 11:10: 1 conversation, 1 unread
      1.   m1 Dana: Budget
         * m2 Lee: Stop
         came back: laptop archived it at 10:30, without having seen m2 in it
    phone at 11:10: 1 conversation, 1 unread
      1.   m1 Dana: Budget
         * m2 Lee: Stop
         came back: laptop archived it at 10:30, without having seen m2 in it

    network: 34 packets sent, 16 lost, 3 repeated, 1 crash
    """
  with_tool(() => {
    write_file("day.txt", "{input}\n".replace("\n", "\r\n"))
    expect run_command("run day.txt --seed 7 --delay 10 --lose 40 --repeat 40 --crash 40")
      == CommandResult { exit_code: 0, stdout: "{printed}\n" }
  })
}

test "a subject can't send commands to the terminal" {
  with_tool(() => {
    result = run_command("run", input: "devices a\nmail m1 Eve '\u{1b}[2J'\nsync")
    expect result.stdout.contains("m1 Eve: \u{fffd}[2J")
  })
}

test "each kind of failure has its message and exit code" {
  with_tool(() => {
    expect run_command("run", input: "devices a\nshow\ncrash b")
      == CommandResult { exit_code: 1, stderr: "triage: line 3: there's no device b\n" }
    expect run_command("run --quiet", input: "devices phone\nsilence tablet News\n")
      == CommandResult { exit_code: 1, stderr: "triage: line 2: there's no device tablet\n" }
    expect run_command("run --quiet", input: "devices laptop phone\nundo laptop phone 0\n")
      == CommandResult {
        exit_code: 1,
        stderr: "triage: line 2: expected a whole number from 1, but found 0\n",
      }

    expect run_command("run x")
      == CommandResult { exit_code: 2, stderr: "triage: \"x\": no such file or folder\n" }
    expect run_command("run", input: [0xff])
      == CommandResult { exit_code: 2, stderr: "triage: the script isn't UTF-8\n" }
    expect run_command("run script --lose 100").exit_code == 2
  })
}

test "a reader that goes away ends the tool with 141" {
  with_tool(() => {
    process = start_command("run script")
    process.close_output()
    expect process.wait_for_exit(1m) == 141
  })
}
