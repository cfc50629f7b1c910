// These tests run the real main on a simulated machine.
import server/scenarios { CommandResult, run_command, start_command }

const plane: [u8] = embed "../examples/plane.txt"
const join: [u8] = embed "../examples/join.txt"
const snooze: [u8] = embed "../examples/snooze.txt"

// On this network every packet takes a minute, so no time depends on luck.
const run_calmly = "run --delay 1 --lose 0 --repeat 0 --crash 0"

fn with_tool(scene: fn()) {
  scenarios.run(main, autostart: false, files: [("script", "devices a")], scene)
}

// What a script prints before the report on the network.
fn expect_output(input: [u8], expected: Str) {
  result = run_command(run_calmly, input: input)
  expect result.exit_code == 0 and result.stderr == ""
  expect result.stdout.cut_text("\n\nnetwork: ").0 == expected
}

test "archiving on a plane" with scenarios {
  with_tool(() => expect_output(plane, """
    laptop at 10:03 (offline): 0 conversations, 0 unread
    phone at 10:03: 1 conversation, 2 unread
      1. * m1 Dana: Is the budget final?
         * m2 Lee: Don't send it, the totals are wrong

    laptop at 10:06: 1 conversation, 1 unread
      1.   m1 Dana: Is the budget final?
         * m2 Lee: Don't send it, the totals are wrong
         came back: laptop archived it at 10:03, without having seen m2 in it
    phone at 10:06: 1 conversation, 1 unread
      1.   m1 Dana: Is the budget final?
         * m2 Lee: Don't send it, the totals are wrong
         came back: laptop archived it at 10:03, without having seen m2 in it
    """))
}

test "joining a muted conversation to an unmuted one" with scenarios {
  with_tool(() => expect_output(join, """
    laptop at 09:06: m1 isn't in the inbox, since phone muted it at 09:03

    laptop at 09:10: 1 conversation, 1 unread
      1. * m4 Dana: The client's contract expires today

    laptop at 09:13: 1 conversation, 4 unread
      1. * m1 Sam: Lunch on Friday?
         * m2 Kim: Pizza, please
         * m3 Ana: Bringing in Dana from sales
         * m4 Dana: The client's contract expires today
         came back: phone muted it at 09:03, without having seen m2, m3, m4 in it
                    m3 joined separate conversations
                    the mute doesn't spread to m4, which reached laptop before anything that it answers
    phone at 09:13: 1 conversation, 4 unread
      1. * m1 Sam: Lunch on Friday?
         * m2 Kim: Pizza, please
         * m3 Ana: Bringing in Dana from sales
         * m4 Dana: The client's contract expires today
         came back: phone muted it at 09:03, without having seen m2, m3, m4 in it
                    the mute doesn't spread to m4, which reached laptop before anything that it answers
    """))
}

test "a snooze that survives a crash and a concurrent archive" with scenarios {
  with_tool(() => expect_output(snooze, """
    laptop at 09:16: m1 isn't in the inbox, since phone snoozed it at 09:03 until 11:03

    laptop at 11:16: 1 conversation, 1 unread
      1. * m1 Travel: Check in for your flight
         came back: phone snoozed it at 09:03 until 11:03, and that time has come
                    laptop archived it at 09:13, but a concurrent action that hides less wins
    phone at 11:16: 1 conversation, 1 unread
      1. * m1 Travel: Check in for your flight
         came back: phone snoozed it at 09:03 until 11:03, and that time has come
                    laptop archived it at 09:13, but a concurrent action that hides less wins
    """))
}

test "why explains a conversation that came back" with scenarios {
  input = """
    devices laptop
    mail m1 Dana Budget
    sync
    archive laptop m1
    mail m2 Lee Wait re m1
    sync
    why laptop m1
    """
  with_tool(() => expect_output(input, """
    laptop at 09:06: m1 came back to the inbox
      laptop archived it at 09:03, without having seen m2 in it
    """))
}

test "steps that a device can't take are reported, and the script goes on" with scenarios {
  input = """
    devices laptop phone
    mail m1 Dana Budget
    archive laptop m1
    why laptop m1
    sync
    why laptop m1
    crash phone
    read phone m1
    """
  with_tool(() => expect_output(input, """
    laptop at 09:00: nothing was done, since it hasn't received m1

    laptop at 09:00: it hasn't received m1

    laptop at 09:03: m1 is in the inbox, and was never put away

    phone at 09:03: nothing was done, since it has crashed

    laptop at 09:03: 1 conversation, 1 unread
      1. * m1 Dana: Budget
    phone at 09:03: crashed
    """))
}

test "--quiet leaves out the report on the network, and nothing else" with scenarios {
  with_tool(() => {
    full = run_command("run --seed 7", input: join).stdout
    (inboxes, report) = full.cut_text("network: ")
    expect report?.lines().size == 1
    expect run_command("run --seed 7 --quiet", input: join)
      == CommandResult { exit_code: 0, stdout: inboxes }
  })
}

test "after an invented day, each device prints the same mail, and counts its stars" (seed: u32)
    with scenarios {
  with_tool(() => {
    day = run_command("invent --seed {seed} --steps 100").stdout
    result = run_command("run --seed {seed} --lose 30 --repeat 30 --crash 20", input: day)
    expect result.exit_code == 0

    // The last `show` comes just before the report on the network.
    blocks = result.stdout.split_text("\n\n").list()
    inboxes = "\n{blocks[blocks.size - 2]}".split_text("\ndevice").list()[1..]
    expect inboxes.size == 3
    for inbox in inboxes {
      expect inbox.lines()[0].ends_with(", {inbox.count("*")} unread")
      expect mail_lines(inbox) == mail_lines(inboxes[0])
    }
  })
}

// Of the lines below an inbox's heading, only a message's has its sender's name and a colon.
fn mail_lines(inbox: Str) -> List<Text> {
  inbox.lines()[1..]
    .filter(line => line.contains(": ") and not line.contains("came back"))
    .map(line => "{line}")
}

test "a subject can't send commands to the terminal" with scenarios {
  with_tool(() => {
    result = run_command("run", input: "devices a\nmail m1 Eve '\u{1b}[2J'\nsync")
    expect result.stdout.contains("m1 Eve: \u{fffd}[2J")
  })
}

test "each kind of failure has its message and exit code" with scenarios {
  with_tool(() => {
    expect run_command("run", input: "devices a\nshow\ncrash b")
      == CommandResult { exit_code: 1, stderr: "triage: line 3: there's no device b\n" }
    expect run_command("run x")
      == CommandResult { exit_code: 2, stderr: "triage: \"x\": no such file or folder\n" }
    expect run_command("run", input: [0xff])
      == CommandResult { exit_code: 2, stderr: "triage: the script isn't UTF-8\n" }
    expect run_command("run script --lose 100").exit_code == 2
  })
}

test "a reader that goes away ends the tool with 141" with scenarios {
  with_tool(() => {
    process = start_command("run script")
    process.close_output()
    expect process.wait_for_exit(1m) == 141
  })
}
