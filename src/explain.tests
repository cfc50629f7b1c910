import ./actions { Verb }
import ./samples { exchange, mailbox_with, message, news, robot, undo }

fn reasons(mailbox: Mailbox, now: Minute) -> List<Text> {
  why_back(mailbox, mailbox.threads.conversation("m1").keys().sorted(), now)
}

test "a conversation that never left needs no reason" {
  var laptop = mailbox_with("laptop", [message("m1")])
  laptop.act(each(:read, :unmute), "m1", 0)
  laptop.receive(message("m2", ["m1"]), 1)
  expect reasons(laptop, 2) == []
}

test "it came back for replies that the user hadn't seen" {
  var laptop = mailbox_with("laptop", [message("m1")])
  laptop.act(:archive, "m1", 5)
  expect why_away(laptop, ["m1"], 5) == "laptop archived it at 09:05"

  laptop.receive(message("m2", ["m1"]), 6)
  laptop.receive(message("m3", ["m2"]), 6)
  expect reasons(laptop, 7) == ["laptop archived it at 09:05, without having seen m2, m3 in it"]
}

test "a missed reply is listed whatever else covered it, unless it's put away" {
  var laptop = mailbox_with("laptop", [message("m1")])
  var phone = mailbox_with("phone", [message("m1"), message("m2", ["m1"])])
  var tablet = mailbox_with("tablet", [message("m4", ["m1"])])
  tablet.act(:archive, "m4", 0)
  phone.act(:unarchive, "m1", 1)
  exchange(edit laptop, edit phone)
  exchange(edit laptop, edit tablet)
  (verb, words) = each(
    (Verb.archive, "archived it at 09:02"),
    (Verb.mute, "muted it at 09:02"),
    (Verb.snooze(60), "snoozed it at 09:02 until 10:00"),
  )
  laptop.act(verb, "m1", 2)
  for id in ["m2", "m3", "m4"] { laptop.receive(message(id, ["m1"]), 3) }
  expect reasons(laptop, 4).first_items(2)
    == ["laptop {words}, without having seen m2, m3 in it", "phone moved it to the inbox at 09:01"]
}

test "an archive that missed a reply is named, though a later one missed nothing" {
  mail = [message("m1"), message("m2", ["m1"])]
  var laptop = mailbox_with("laptop", mail[..1])
  var phone = mailbox_with("phone", mail), tablet = mailbox_with("tablet", mail)
  phone.learn(laptop.act(:archive, "m1", 1))
  phone.learn(tablet.act(:archive, "m1", 2))
  var watch = mailbox_with("watch", mail)
  phone.learn(watch.act(:unarchive, "m1", 0))
  expect reasons(phone, 3)[0] == "laptop archived it at 09:01, without having seen m2 in it"
}

test "it came back because its snooze ended" {
  var laptop = mailbox_with("laptop", [message("m1")])
  var phone = mailbox_with("phone", [message("m1")])
  laptop.act(:snooze(60), "m1", 5)
  phone.act(:archive, "m1", 10)
  exchange(edit laptop, edit phone)
  expect why_away(phone, ["m1"], 10) == "laptop snoozed it at 09:05 until 10:00"
  expect reasons(phone, 60) == [
    "laptop snoozed it at 09:05 until 10:00, and that time has come",
    "phone archived it at 09:10, but a concurrent action that hides less wins",
  ]
}

test "it came back because the user moved it, or unmuted it" {
  var laptop = mailbox_with("laptop", [message("m1")])
  laptop.act(:mute, "m1", 1)
  laptop.receive(message("m2", ["m1"]), 2)
  expect why_away(laptop, ["m1", "m2"], 2) == "laptop muted it at 09:01"

  laptop.act(:unmute, "m1", 3)
  expect reasons(laptop, 4)
    == ["laptop muted it at 09:01, without having seen m2 in it", "laptop unmuted it at 09:03"]

  laptop.act(:unarchive, "m1", 5)
  expect reasons(laptop, 6) == ["laptop moved it to the inbox at 09:05"]
}

test "it came back because it was joined to an unmuted conversation" {
  var laptop = mailbox_with("laptop", [message("m1"), message("m3", ["m2"])])
  laptop.act(:mute, "m1", 1)
  laptop.receive(message("m2", ["m1"]), 2)
  expect reasons(laptop, 3) == [
    "laptop muted it at 09:01, without having seen m2, m3 in it",
    "m2 joined separate conversations",
    "the mute doesn't spread to m3, which reached laptop before anything that it answers",
  ]
}

test "a message that was muted and then unmuted isn't said to be beyond the mute" {
  var laptop = mailbox_with("laptop", [message("m1"), message("m2", ["m1"])])
  var phone = mailbox_with("phone", [message("m1")])
  laptop.act(:mute, "m1", 1)
  exchange(edit laptop, edit phone)
  phone.act(:unmute, "m1", 2)
  exchange(edit laptop, edit phone)
  laptop.receive(message("m3", ["m1"]), 3)
  expect reasons(laptop, 4)
    == ["laptop muted it at 09:01, without having seen m3 in it", "phone unmuted it at 09:02"]
}

test "a message that was never apart isn't said to have begun a conversation of its own" {
  var laptop = mailbox_with("laptop", [message("m1")])
  laptop.act(:mute, "m1", 1)
  laptop.receive(message("m4", ["m1", "m3"]), 2)
  laptop.receive(message("m3", ["m2"]), 3)
  expect reasons(laptop, 4) == [
    "laptop muted it at 09:01, without having seen m3, m4 in it",
    "the mute doesn't spread to m3, which reached laptop before anything that it answers",
  ]
}

test "a conversation that was muted and then unmuted isn't passed off as muted" {
  var laptop = mailbox_with("laptop", [message("m1")])
  laptop.act(:mute, "m1", 1)
  laptop.act(:unmute, "m1", 2)
  expect why_away(laptop, ["m1"], 2)
    == "laptop muted it at 09:01, which archived it, though it isn't muted now"
}

test "an undo is a reason until an action that knew of it moves the conversation" {
  var laptop = mailbox_with("laptop", [message("m1")])
  laptop.act(:archive, "m1", 1)
  undo(edit laptop, "laptop", 1, 2)
  laptop.act(each(:read, :unmute), "m1", 3)
  undone = "laptop archived it at 09:01, but laptop undid that at 09:02"
  expect reasons(laptop, 4) == [undone]

  laptop.act(:unarchive, "m1", 4)
  expect reasons(laptop, 5) == ["laptop moved it to the inbox at 09:04"]

  undo(edit laptop, "laptop", 3, 5)
  expect reasons(laptop, 6) == [undone]
}

test "an undone mute explains a reply that it hid without covering it" {
  var laptop = mailbox_with("laptop", [message("m2", ["m0"])])
  var phone = mailbox_with("phone", [message("m1", each(["m2"], ["m0"]))])
  laptop.act(:mute, "m2", 1)
  exchange(edit laptop, edit phone)
  expect why_away(phone, ["m1"], 1) == "laptop muted it at 09:01"

  undo(edit phone, "laptop", 1, 2)
  expect reasons(phone, 3) == ["laptop muted it at 09:01, but phone undid that at 09:02"]
}

test "of two undos in the same minute, the first device by name is named" {
  var laptop = mailbox_with("laptop", [message("m1")])
  var phone = mailbox_with("phone", [message("m1")])
  laptop.learn(phone.act(:archive, "m1", 1))
  undo(edit phone, "phone", 1, 2)
  undo(edit laptop, "phone", 1, 2)
  exchange(edit laptop, edit phone)
  expect reasons(each(laptop, phone), 3)
    == ["phone archived it at 09:01, but laptop undid that at 09:02"]
}

const silence_undone = "laptop silenced News at 09:01, but laptop undid that at 09:03"

test "an undone silence is ordered among the other undos, and goes away as they do" {
  var laptop = mailbox_with("laptop", [news("m1")])
  laptop.act(:archive, "m1", 0)
  laptop.silence("News", 1)
  laptop.act(:mute, "m1", 2)
  for number in [3, 2, 1] { undo(edit laptop, "laptop", number, 3) }
  laptop.act(each(:read, :unmute), "m1", 4)
  expect reasons(laptop, 5) == [
    "laptop archived it at 09:00, but laptop undid that at 09:03",
    silence_undone,
    "laptop muted it at 09:02, but laptop undid that at 09:03",
  ]

  laptop.act(:unarchive, "m1", 5)
  expect reasons(laptop, 6) == ["laptop moved it to the inbox at 09:05"]
}

test "an undone silence is a reason only where the mail came before the undo, even by a moment" {
  var laptop = mailbox_with("laptop", []), phone = mailbox_with("phone", [])
  laptop.silence("News", 1)
  undo(edit laptop, "laptop", 1, 3)
  laptop.receive(news("m1"), 3)
  phone.receive(news("m1"), 4)
  exchange(edit laptop, edit phone)
  phone.receive(message("m2", ["m1"]), 4)
  expect reasons(laptop, 4) == [] and reasons(phone, 4) == [silence_undone]
}

test "an undone silence is no reason for a conversation that was exempt" {
  var laptop = mailbox_with("laptop", [news("m1")])
  is_before = each(true, false)
  if is_before { laptop.act(:unarchive, "m1", 1) }
  laptop.silence("News", 1)
  if not is_before { laptop.act(:unarchive, "m1", 1) }
  undo(edit laptop, "laptop", if is_before { 2 } else { 1 }, 3)
  expect reasons(laptop, 4) == ["laptop moved it to the inbox at 09:01"]

  // The silence hid it only if that came first.
  undo(edit laptop, "laptop", if is_before { 1 } else { 2 }, 4)
  expect reasons(laptop, 5) == if is_before { [] } else { [silence_undone] }
}

test "a silence is no reason for a conversation that Dana's side had always kept in the inbox" {
  var laptop = mailbox_with("laptop", [
    message("m2", each([], ["m1"])),
    news("m1"),
    message("m3", ["m1", "m2"]),
  ])
  laptop.silence("News", 1)
  laptop.receive(message("m4", ["m3"]), 2)
  expect reasons(laptop, 2) == []

  undo(edit laptop, "laptop", 1, 3)
  expect reasons(laptop, 4) == []
}

test "an unmute is a reason only on a device where a silence hid the conversation" {
  var laptop = mailbox_with("laptop", [news("m1")]), phone = mailbox_with("phone", [news("m1")])
  laptop.act(:unmute, "m1", 0)
  laptop.silence("News", 1)
  expect reasons(laptop, 2) == []

  phone.silence("News", 1)
  exchange(edit laptop, edit phone)
  expect reasons(phone, 2) == ["laptop unmuted it at 09:00"] and reasons(laptop, 2) == []

  undo(edit phone, "phone", 1, 3)
  expect reasons(phone, 3) == ["laptop unmuted it at 09:00"]
}

test "a silenced conversation came back because someone else turned out to have begun it too" {
  var laptop = mailbox_with("laptop", [news("m2"), news("m3", ["m1", "m2"])])
  laptop.silence("News", 1)
  expect why_away(laptop, ["m2", "m3"], 1) == "laptop silenced News at 09:01"

  laptop.receive(message("m1"), 2)
  expect reasons(laptop, 2)
    == ["the mute doesn't spread to m1, which began a conversation of its own"]
}

test "a silenced conversation came back because another device had a reply apart" {
  var laptop = mailbox_with("laptop", [news("m1"), message("m2", ["m1"])])
  var phone = mailbox_with("phone", [message("m2", ["m1"])])
  laptop.silence("News", 1)
  exchange(edit laptop, edit phone)
  expect reasons(laptop, 2)
    == ["the mute doesn't spread to m2, which reached phone before anything that it answers"]
}

test "a silence that hid a conversation whose other side was muted is a reason after that mute" {
  var laptop = mailbox_with("laptop", [news("m1"), message("m2")])
  laptop.act(:mute, "m2", 0)
  laptop.receive(message("m3", ["m1", "m2"]), 0)
  laptop.silence("News", 1)
  undo(edit laptop, "laptop", 2, 3)
  undo(edit laptop, "laptop", 1, 4)
  expect reasons(laptop, 5)
    == ["laptop muted it at 09:00, but laptop undid that at 09:04", silence_undone]
}

test "a silence that hid nothing leaves the lines about a mute that doesn't spread" {
  var laptop = mailbox_with("laptop", [news("m1"), message("m2"), robot("m3")])
  laptop.silence("News", 1)
  laptop.receive(message("m4", ["m1", "m2", "m3"]), 2)
  before = reasons(laptop, 2)
  expect before.has("the mute doesn't spread to m3, which began a conversation of its own")

  laptop.silence("Robot", 3)
  expect reasons(laptop, 4) == before
}

test "a silence of a side that's muted anyway is never named" {
  var laptop = mailbox_with("laptop", [news("m1"), robot("m2")])
  laptop.act(:mute, "m2", 0)
  laptop.receive(message("m3", ["m1", "m2"]), 0)
  laptop.silence("News", 1)
  laptop.silence("Robot", 2)
  expect why_away(laptop, ["m1", "m2", "m3"], 2) == "laptop silenced News at 09:01"

  for number in [3, 2, 1] { undo(edit laptop, "laptop", number, 3) }
  expect reasons(laptop, 4)
    == ["laptop muted it at 09:00, but laptop undid that at 09:03", silence_undone]
}

const joined_and_moved: List<Text> = [
  "m3 joined separate conversations",
  "laptop moved it to the inbox at 09:02",
]

// News is silenced, and m1 is exempt. The message `both` will join m2 to it.
fn half_exempt() -> Mailbox {
  var laptop = mailbox_with("laptop", [news("m1"), news("m2")])
  laptop.silence("News", 1)
  laptop.act(:unarchive, "m1", 2)
  laptop
}

fn both() -> threads.Message { message("m3", ["m1", "m2"]) }

test "an undo that knew of the join is no reason once this device has that too" {
  var laptop = half_exempt(), phone = mailbox_with("phone", [news("m1"), both()])
  if each(false, true) { phone.receive(news("m2"), 2) }
  exchange(edit laptop, edit phone)
  laptop.learn(undo(edit phone, "laptop", 1, 3))
  expect why_back(laptop, ["m2"], 3)
    == ["laptop silenced News at 09:01, but phone undid that at 09:03"]

  laptop.receive(both(), 4)
  expect reasons(laptop, 4) == joined_and_moved
}

test "an undo that came before the join stays a reason" {
  var laptop = half_exempt()
  undo(edit laptop, "laptop", 1, 3)
  laptop.receive(both(), 4)
  expect reasons(laptop, 4) == joined_and_moved + [silence_undone]
}

test "an undo is a reason after all if the exemption that it knew of is undone" {
  var laptop = half_exempt()
  laptop.receive(both(), 2)
  undo(edit laptop, "laptop", 1, 3)
  undo(edit laptop, "laptop", 2, 4)
  expect reasons(laptop, 4) == [silence_undone]
}
