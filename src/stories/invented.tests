// Plays the scripts that `invent` makes up.
import server/scenarios { CommandResult, run_command }
import ../main { with_tool }

with scenarios

test "a seed invents the same day as it always has" {
  day = """
    devices device1 device2
    mail m1 Kim "Lunch"
    read device1 m1
    wait 6m
    undo device2
    mail m2 Kim "Re: Lunch" re m1
    mail m3 Kim "Outage"
    snooze device2 m3 2m
    unread device2 m1
    sync
    read device1 m2
    sync
    read device1 m2
    undo device2
    wait 19m
    sync
    silence device2 Robot
    mail m4 Sam "Hiring"
    wait 10m
    mute device2 m1
    read device1 m2
    sync
    snooze device1 m2 90m
    mute device2 m2
    wait 26m
    mail m5 Lee "Re: Lunch" re m2
    sync
    show
    """
  with_tool(() => {
    expect run_command("invent --seed 3 --devices 2 --steps 25")
      == CommandResult { exit_code: 0, stdout: "{day}\n" }
  })
}

test "after an invented day, each device prints the same mail, and counts its stars" (seed: u32) {
  with_tool(() => {
    day = run_command("invent --seed {seed} --steps 100").stdout
    input = each(day, with_stragglers(day))
    result = run_command("run --seed {seed} --lose 30 --repeat 30 --crash 20", input: input)
    expect result.exit_code == 0

    // The last `show` comes just before the report on the network.
    blocks = result.stdout.split_text("\n\n").list()
    inboxes = "\n{blocks[blocks.size - 2]}".split_text("\ndevice").list()[1..]
    expect inboxes.size == 3
    for inbox in inboxes {
      expect inbox.lines()[0].ends_with(", {inbox.count("*")} unread")
      expect mail_lines(inbox) == mail_lines(inboxes[0])
    }
  })
}

test "an invented day has silences and both forms of undo, and ends with one history" (seed: u32) {
  with_tool(() => {
    day = run_command("invent --seed {seed} --steps 500").stdout
    undos = day.lines().filter(line => line.starts_with("undo "))
    expect Set.of(undos.map(line => line.words().count())) == Set.of([2, 4])

    result =
      run_command("run --quiet --seed {seed}", input: day + "history device1\nhistory device2\n")
    [.., first, second, ""] = result.stdout.split_text("\n\n").list() else panic("it prints both")
    expect first.trim_prefix("device1") == second.trim_prefix("device2")
    expect first.contains(", undone by ")
    expect first.contains(": silence ")
  })
}

// Makes replies come before their parents, which they seldom do on an invented day. Every third
// message is held for one device until the day's end, and the one before it answers it, if nothing
// else.
fn with_stragglers(day: Str) -> Text {
  var script = "", releases = "", posted = 0
  for line in day.trim_suffix("sync\nshow\n").lines() {
    script += line
    if line.starts_with("mail ") {
      posted += 1
      if posted % 3 == 2 and not line.contains(" re ") { script += " re m{posted + 1}" }
      if posted % 3 == 0 {
        script += "\nhold device1 m{posted}"
        releases += "release device1 m{posted}\n"
      }
    }

    script += "\n"
  }

  "{script}{releases}sync\nshow\n"
}

// Of the lines below an inbox's heading, only a message's has its sender's name and a colon.
fn mail_lines(inbox: Str) -> List<Text> {
  inbox.lines()[1..]
    .filter(line => line.contains(": ") and not line.contains("came back"))
    .map(line => "{line}")
}
