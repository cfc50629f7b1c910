import random
import ./actions { Progress }
import ./samples { exchange, mailbox_with, message, news, summary, undo }

test "an action leaves out the reply that its device hadn't received" {
  var laptop = mailbox_with("laptop", [message("m1")])
  var phone = mailbox_with("phone", [message("m1"), message("m2", ["m1"])])
  laptop.act(:archive, "m1", 0)
  laptop.act(:read, "m1", 0)
  exchange(edit laptop, edit phone)

  expect phone.history.is_put_away("m1", 0) and phone.history.is_read("m1")
  expect not phone.history.is_put_away("m2", 0) and not phone.history.is_read("m2")
}

test "an action may arrive before its mail" {
  var laptop = mailbox_with("laptop", [message("m1")]), phone = Mailbox.new("phone")
  laptop.act(:archive, "m1", 0)
  exchange(edit laptop, edit phone)
  phone.receive(message("m1"), 0)
  expect phone.history.is_put_away("m1", 0)
}

test "an action replaces one that it knew of, whatever the clocks say" {
  var laptop = mailbox_with("laptop", [message("m1")])
  var phone = mailbox_with("phone", [message("m1")])
  laptop.act(:unread, "m1", 50)
  exchange(edit laptop, edit phone)
  phone.act(:read, "m1", 10)
  exchange(edit laptop, edit phone)
  expect laptop.history.is_read("m1") and phone.history.is_read("m1")
}

test "of two concurrent actions, the one that hides less wins" {
  var laptop = mailbox_with("laptop", [message("m1")])
  var phone = mailbox_with("phone", [message("m1")])
  phone.act(:unarchive, "m1", 1)
  phone.act(:unread, "m1", 1)
  for _ in 0..3 {
    laptop.act(:archive, "m1", 2)
    laptop.act(:read, "m1", 2)
  }

  exchange(edit laptop, edit phone)
  for mailbox in [laptop, phone] {
    expect not mailbox.history.is_put_away("m1", 0) and not mailbox.history.is_read("m1")
  }
}

test "a repeated or early action is refused" {
  var laptop = mailbox_with("laptop", [message("m1")])
  var phone = mailbox_with("phone", [message("m1")])
  archive = laptop.act(:archive, "m1", 0)
  phone.learn(archive)
  unarchive = phone.act(:unarchive, "m1", 1)

  var tablet = Mailbox.new("tablet")
  expect not tablet.learn(unarchive)
  expect tablet.learn(archive) and tablet.learn(unarchive)
  expect not tablet.learn(archive)
  expect not tablet.history.is_put_away("m1", 0)
}

test "an action that has forgotten its device's previous one is refused" {
  var laptop = mailbox_with("laptop", [message("m1")]), phone = Mailbox.new("phone")
  phone.learn(laptop.act(:archive, "m1", 0))
  second = laptop.act(:unarchive, "m1", 1)
  expect not phone.learn(Frozen.of(Action { ..second.value, knew: Progress.new() }))
  expect phone.learn(second)
}

test "an undo of an action that it didn't know of is refused" {
  var laptop = mailbox_with("laptop", [message("m1")]), phone = Mailbox.new("phone")
  phone.learn(laptop.act(:archive, "m1", 0))
  real = undo(edit laptop, "laptop", 1, 1)
  expect not phone.learn(Frozen.of(Action { ..real.value, verb: :undo("laptop", each(0, 2)) }))
  expect phone.learn(real)
}

test "a mute hides later replies, however deep, until it ends" {
  var laptop = mailbox_with("laptop", [message("m1")])
  laptop.act(:mute, "m1", 0)
  laptop.receive(message("m2", ["m1"]), 1)
  laptop.receive(message("m3", ["m2"]), 2)
  laptop.act(:archive, "m1", 3)
  laptop.receive(message("m4", ["m3"]), 4)
  expect summary(laptop, 5) == ""

  laptop.act(each(:unmute, :unarchive, :snooze(6)), "m1", 5)
  expect summary(laptop, 6) == "m4* m3* m2* m1*"
}

test "a reply to both a muted and an unmuted conversation ends the mute" {
  var laptop = mailbox_with("laptop", [message("m1"), message("m2")])
  laptop.act(:mute, "m1", 0)
  laptop.act(:archive, "m2", 0)
  laptop.receive(message("m3", each(["m1", "m2"], ["m2", "m1"])), 1)
  expect summary(laptop) == "m3* m2* m1*"

  laptop.act(:archive, "m1", 2)
  laptop.receive(message("m4", ["m1"]), 3)
  expect summary(laptop) == "m4* m3* m2* m1*"
}

test "two muted conversations stay muted when they're joined" {
  var laptop = mailbox_with("laptop", [message("m1"), message("m3", ["m2"])])
  laptop.act(:mute, "m1", 0)
  laptop.act(:mute, "m3", 0)
  laptop.receive(message("m2", ["m1"]), 1)
  expect summary(laptop) == ""
}

test "a missing link doesn't spread a mute, even if only one device saw the gap" {
  var laptop = mailbox_with("laptop", [message("m1"), message("m3", ["m2"])])
  var phone = mailbox_with("phone", [message("m1")])
  phone.act(:mute, "m1", 0)
  phone.receive(message("m2", ["m1"]), 1)
  phone.receive(message("m3", ["m2"]), 1)
  laptop.receive(message("m2", ["m1"]), 2)
  expect summary(phone) == ""

  exchange(edit laptop, edit phone)
  expect summary(laptop) == "m3* m2* m1*" and summary(phone) == "m3* m2* m1*"
}

test "replies that name the muted message stay muted in any order" {
  var laptop = mailbox_with("laptop", [message("m1")]), phone = Mailbox.new("phone")
  laptop.act(:mute, "m1", 0)
  for arrival in [message("m3", ["m1", "m2"]), message("m2", ["m1"]), message("m1")] {
    phone.receive(arrival, 1)
    exchange(edit laptop, edit phone)
    laptop.receive(arrival, 1)
    expect summary(laptop) == "" and summary(phone) == ""
  }
}

test "a reply can be unmuted on a device that lacks the muted message" {
  var laptop = mailbox_with("laptop", [message("m1")])
  var phone = mailbox_with("phone", [message("m2", ["m1"])])
  laptop.act(:mute, "m1", 0)
  exchange(edit laptop, edit phone)
  expect summary(phone) == ""

  phone.act(:unmute, "m2", 1)
  expect summary(phone) == "m2*"
}

test "a mute hides another reply to the same missing message" {
  var laptop = mailbox_with("laptop", [message("m1", ["m0"])])
  laptop.act(:mute, "m1", 0)
  laptop.receive(message("m2", ["m0"]), 1)
  expect summary(laptop) == ""
}

// The laptop mutes a conversation that has gaps. The phone gets the mute, the muted mail and the
// replies in any order. No device ever gets what was missing.
test "a mute hides all replies to its conversation, and no other mail" (seed: u32) {
  var rng = random.new(seed)
  earlier = List.filled_by(
    8,
    n => message("m{n}", List.filled_by(min(n, rng.below(3)), _ => "m{rng.below(n)}")),
  )
  received = earlier.filter(mail => mail.id == "m7" or rng.chance(0.5))
  var laptop = mailbox_with("laptop", received), phone = Mailbox.new("phone")
  mute = laptop.act(:mute, "m7", 0)
  others = summary(laptop)

  // Each reply answers a message of the conversation, and perhaps the reply before it.
  answerable =
    received.filter(mail => mute.covers.has(mail.id)).flat_map(mail => mail.references + [mail.id])
  var replies = List.filled_by(4, at => {
    var references: List<Id> = [answerable[rng.below(answerable.size)]]
    if at > 0 and rng.chance(0.5) { references.push("m{at + 9}") }
    message("m{at + 10}", references)
  })

  rng.shuffle(edit replies)
  for reply in replies {
    laptop.receive(reply, 1)
    expect summary(laptop) == others
  }

  var arrivals = received + replies
  rng.shuffle(edit arrivals)
  mute_arrives = rng.below(arrivals.size)
  for at, arrival in arrivals {
    phone.receive(arrival, 1)
    if at == mute_arrives { exchange(edit laptop, edit phone) }
    if at >= mute_arrives {
      expect not replies.any(reply => summary(phone).contains(reply.id))
    }
  }

  exchange(edit laptop, edit phone)
  expect summary(laptop) == others and summary(phone) == others
}

test "a missing message that's named only after the mute isn't muted with it" {
  var laptop = mailbox_with("laptop", [message("m1", ["m0"])])
  laptop.act(:mute, "m1", 0)
  laptop.receive(message("m4", ["m1", "m2"]), 1)
  laptop.receive(message("m3", ["m2"]), 2)
  expect summary(laptop) == "m4* m3* m1*"
}

test "a first message that arrives after the mute brings the conversation back" {
  var laptop = mailbox_with("laptop", [message("m2", ["m1"])])
  laptop.act(:mute, "m2", 0)
  laptop.receive(each(message("m1"), message("m1", ["m0"]), message("m1", ["m1"])), 1)
  expect summary(laptop) == "m2* m1*"
}

test "an undo restores what its action replaced, unless another has replaced that too" {
  var laptop = mailbox_with("laptop", [message("m1")])
  laptop.act(:snooze(60), "m1", 0)
  laptop.act(:unarchive, "m1", 1)
  laptop.act(:archive, "m1", 2)
  undo(edit laptop, "laptop", 2, 3)
  expect summary(laptop, 60) == ""

  undo(edit laptop, "laptop", 3, 4)
  expect summary(laptop, 59) == "" and summary(laptop, 60) == "m1*"
}

test "an undo restores each of the concurrent actions that its action replaced" {
  var laptop = mailbox_with("laptop", [message("m1")])
  var phone = mailbox_with("phone", [message("m1")])
  laptop.act(:unread, "m1", 0)
  phone.act(:read, "m1", 1)
  exchange(edit laptop, edit phone)
  phone.act(:read, "m1", 2)
  undo(edit phone, "phone", 2, 3)
  expect summary(phone) == "m1*"

  undo(edit phone, "laptop", 1, 4)
  expect summary(phone) == "m1"
}

test "an undone mute no longer stands in for a missing message" {
  var laptop = mailbox_with("laptop", [message("m1", ["m0"])])
  laptop.act(:mute, "m1", 0)
  laptop.receive(message("m2", ["m0"]), 1)
  undo(edit laptop, "laptop", 1, 2)
  expect summary(laptop) == "m2* m1*"
  expect laptop.parents("m2") == Set.of(["m0"])
}

test "a silence hides what its sender began, and not their replies to others" {
  var laptop = mailbox_with("laptop", [news("m1"), message("m2"), news("m3", ["m2"])])
  laptop.silence("News", 0)
  for arrival in [message("m4", ["m1"]), news("m5"), news("m6", ["m0"])] {
    laptop.receive(arrival, 1)
  }

  expect summary(laptop) == "m6* | m3* m2*"
}

test "a join spreads no silence, and leaves it alone if the other side is muted" {
  var laptop = mailbox_with("laptop", [news("m1"), message("m2")])
  laptop.silence("News", 0)
  is_muted = each(false, true)
  if is_muted { laptop.act(:mute, "m2", 0) }
  laptop.receive(news("m3", each(["m1", "m2"], ["m2", "m1"])), 1)
  expect summary(laptop) == if is_muted { "" } else { "m3* m2* m1*" }
}

test "a reply that was listed apart isn't silenced when its parent arrives" {
  var laptop = mailbox_with("laptop", [message("m2", ["m1"])])
  laptop.silence("News", 0)
  laptop.receive(news("m1"), 1)
  expect summary(laptop) == "m2* m1*"
}

test "an exemption holds on a device that has only a reply, until it's undone" {
  var laptop = mailbox_with("laptop", [news("m1")])
  var phone = mailbox_with("phone", [news("m0"), news("m2", ["m0", "m1"])])
  laptop.act(each(:unmute, :unarchive, :snooze(1)), "m1", 0)
  phone.silence("News", 1)
  exchange(edit laptop, edit phone)
  expect summary(laptop, 2) == "m1*" and summary(phone, 2) == "m2* m0*"

  undo(edit phone, "laptop", 1, 2)
  expect summary(phone, 2) == ""
}

test "an archived conversation of a silenced sender comes back for a reply only if it's exempt" {
  var laptop = mailbox_with("laptop", [news("m1")])
  laptop.silence("News", 0)
  is_exempt = each(false, true)
  if is_exempt { laptop.act(:unmute, "m1", 1) }
  laptop.act(:archive, "m1", 2)
  expect summary(laptop) == ""

  laptop.receive(news("m2", ["m1"]), 3)
  expect summary(laptop) == if is_exempt { "m2* m1*" } else { "" }
}

// An archived reply that came apart is an open beginning, so it needs no exemption.
test "a silenced sender's late first message brings back a muted reply only if that's exempt" {
  var laptop = mailbox_with("laptop", [news("m2", ["m1"])])
  laptop.silence("News", 0)
  is_exempt = each(false, true)
  if is_exempt { laptop.act(:unmute, "m2", 1) }
  verb: Verb = each(:archive, :mute)
  laptop.act(verb, "m2", 2)
  expect summary(laptop) == ""

  laptop.receive(news("m1"), 3)
  expect summary(laptop) == if is_exempt or verb is :archive { "m2* m1*" } else { "" }
}
