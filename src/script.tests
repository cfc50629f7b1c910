test "reads every kind of step" {
  script = parse("""
    # A comment
    devices laptop phone

    mail m1 Dana Budget  # Another
    mail m2 "Lee Ng" "Don't send it" re m0 m1
    archive laptop m1
    unarchive laptop m1
    mute phone m2
    unmute phone m2
    read phone m1
    unread phone m1
    snooze phone m1 2h
    silence phone "Build Robot"
    undo phone
    undo phone laptop 020
    offline laptop
    online laptop
    hold phone m2
    release phone m2
    crash phone
    restart phone
    wait 45m
    wait 1d
    sync
    show
    show phone
    why laptop m2
    history phone
    """)
  expect script.devices == ["laptop", "phone"]
  expect script.steps == [
    :post(Message { id: "m1", number: 0, sender: "Dana", subject: "Budget", references: [] }),
    :post(Message {
      id: "m2",
      number: 1,
      sender: "Lee Ng",
      subject: "Don't send it",
      references: ["m0", "m1"],
    }),
    :user("laptop", :act(:archive, "m1")),
    :user("laptop", :act(:unarchive, "m1")),
    :user("phone", :act(:mute, "m2")),
    :user("phone", :act(:unmute, "m2")),
    :user("phone", :act(:read, "m1")),
    :user("phone", :act(:unread, "m1")),
    :user("phone", :snooze("m1", 120)),
    :user("phone", :silence("Build Robot")),
    :user("phone", :undo(:latest)),
    :user("phone", :undo(:named("laptop", "20"))),
    :set_online("laptop", false),
    :set_online("laptop", true),
    :set_held("phone", "m2", true),
    :set_held("phone", "m2", false),
    :crash("phone"),
    :restart("phone"),
    :wait(45),
    :wait(1440),
    :sync,
    :show(["laptop", "phone"]),
    :show(["phone"]),
    :why("laptop", "m2"),
    :history("phone"),
  ]
}

fn problem_in(text: Str) -> Text {
  _ = parse(text) catch mistake { return "{mistake.line_number}: {mistake.problem}" }
  "none"
}

test problem_in {
  ""                                     => "1: {devices_come_first}"
  "\nsync"                               => "2: {devices_come_first}"
  "devices a a"                          => "1: two devices have the same name"
  "devices a\ndevices b"                 => "2: the devices have been named already"
  "devices a\nfly a"                     => "2: there's no step called fly"
  "devices a\ncrash b"                   => "2: there's no device b"
  "devices a\nhistory"                   => "2: expected: history DEVICE"
  "devices a\nhistory b"                 => "2: there's no device b"
  "devices a\nsilence a"                 => "2: expected: silence DEVICE SENDER"
  "devices a\nsilence a Build Robot"     => "2: expected: silence DEVICE SENDER"
  "devices a\nundo a a"                  => "2: expected: undo DEVICE [OTHER N]"
  "devices a\nundo b"                    => "2: there's no device b"
  "devices a\nundo a b 1"                => "2: there's no device b"
  "devices a\nundo a a 00"               => "2: expected a whole number from 1, but found 00"
  "devices a\nundo a a -1"               => "2: expected a whole number from 1, but found -1"
  "devices a\nundo a a 1.5"              => "2: expected a whole number from 1, but found 1.5"
  "devices a\nmute a"                    => "2: expected: mute DEVICE ID"
  "devices a\nmute a m1"                 => "2: no message m1 has been mailed yet"
  "devices a\nmail m1 Lee Don't"         => "2: a quote or an escape is unfinished"
  "devices a\nmail m1 Lee Hi re"         => "2: expected: mail ID SENDER SUBJECT [re ID...]"
  "devices a\nmail m1 Lee Hi\nmail m1 Lee Hi" => "3: there's already a message m1"
  "devices a\nwait -5m"                  => "2: expected a time such as 30m, 2h or 1d, but found -5m"
  "devices a\nwait 4294967295m"          => "none"
  "devices a\nwait 4294967296m"          => "2: 4294967296m is too long a time"
  "devices a\nwait 9223372036854775807d" => "2: 9223372036854775807d is too long a time"
}

test "a script reads the same, and a mistake has the same line, however each line ends" {
  lines: List<Text> = [
    "devices a",
    "# A comment",
    "",
    "mail m1 Lee 'Hi there'",
    each("sync", "fly"),
  ]
  var text = ""
  for line in lines {
    // A line feed straight after a carriage return would be part of the same line end.
    is_joined = line.is_empty() and text.ends_with("\r")
    text.add(line + if is_joined { each("\r", "\r\n") } else { each("\n", "\r", "\r\n") })
  }

  if lines.has("fly") {
    expect problem_in(text) == "5: there's no step called fly"
  } else {
    expect parse(text) == parse(lines.join("\n"))
  }
}
