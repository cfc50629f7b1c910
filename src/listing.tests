import ./samples { exchange, mailbox_with, message }
import ./threads { Message }

test "each device numbers the user's actions, and nothing else" {
  var laptop = mailbox_with("laptop", [message("m1"), message("m3", ["m2"])])
  verbs: List<Verb> = [:archive, :unarchive, :snooze(60), :mute, :unmute, :read]
  for verb in verbs { laptop.act(verb, "m1", 1) }
  laptop.receive(message("m5", ["m4"]), 2)
  laptop.act(:unread, "m5", 2)
  expect history_lines(laptop.history) == [
    "laptop 1 at 09:01: archive m1 (Budget)",
    "laptop 2 at 09:01: unarchive m1 (Budget)",
    "laptop 3 at 09:01: snooze m1 (Budget) until 10:00",
    "laptop 4 at 09:01: mute m1 (Budget)",
    "laptop 5 at 09:01: unmute m1 (Budget)",
    "laptop 6 at 09:01: read m1 (Budget)",
    "laptop 7 at 09:02: unread m5 (Budget)",
  ]
}

test "actions are listed by time and then device, in whatever order they were heard of" {
  var laptop = mailbox_with("laptop", [message("m1")])
  var phone = mailbox_with("phone", [message("m1")])
  phone.act(:read, "m1", 1)
  phone.act(:mute, "m1", 2)
  laptop.act(:archive, "m1", 2)
  exchange(edit laptop, edit phone)
  expect history_lines(each(laptop.history, phone.history)) == [
    "phone 1 at 09:01: read m1 (Budget)",
    "laptop 1 at 09:02: archive m1 (Budget)",
    "phone 2 at 09:02: mute m1 (Budget)",
  ]
}

test "the oldest message comes first and gives the subject, even on a device that lacks it" {
  oldest = Message { ..message("m9"), subject: "Lunch" }
  var laptop = mailbox_with("laptop", [message("m11", ["m9"]), oldest, message("m10", ["m9"])])
  var phone = mailbox_with("phone", [])
  laptop.act(:archive, "m11", 0)
  exchange(edit laptop, edit phone)
  expect history_lines(phone.history) == ["laptop 1 at 09:00: archive m9 m10 m11 (Lunch)"]
}
