import ./samples { message, summary }

fn node_with_mail(device: Device) -> Node {
  var node = Node.start(device, [])
  node.receive(message("m1"), 0)
  node
}

test "an action is offered until its receipt arrives, and isn't offered back" {
  var laptop = node_with_mail("laptop"), phone = node_with_mail("phone")
  laptop.perform(:act(:archive, "m1"), 1)
  _ = phone.accept("laptop", laptop.offer_for("phone"))
  expect laptop.has_news_for("phone") and not phone.has_news_for("laptop")

  receipt = phone.accept("laptop", laptop.offer_for("phone"))
  laptop.note_progress("phone", receipt)
  expect not laptop.has_news_for("phone")
  expect phone.journal.size == 2 and summary(phone.mailbox) == ""
}

test "a late offer or receipt undoes nothing" {
  var laptop = node_with_mail("laptop"), phone = node_with_mail("phone")
  laptop.perform(:act(:archive, "m1"), 1)
  late_offer = laptop.offer_for("phone")
  late_receipt = phone.accept("laptop", late_offer)
  laptop.perform(:act(:unarchive, "m1"), 2)
  laptop.note_progress("phone", phone.accept("laptop", laptop.offer_for("phone")))

  _ = phone.accept("laptop", late_offer)
  laptop.note_progress("phone", late_receipt)
  expect summary(phone.mailbox) == "m1*" and not laptop.has_news_for("phone")
}

test "a device passes on the actions of others" {
  var laptop = node_with_mail("laptop"), phone = node_with_mail("phone")
  var tablet = node_with_mail("tablet")
  laptop.perform(:act(:read, "m1"), 1)
  _ = phone.accept("laptop", laptop.offer_for("phone"))
  _ = tablet.accept("phone", phone.offer_for("tablet"))
  expect summary(tablet.mailbox) == "m1"
}

test "a restart rebuilds the mailbox, and offers everything again" {
  var laptop = node_with_mail("laptop"), phone = node_with_mail("phone")
  phone.perform(:act(:read, "m1"), 1)
  _ = laptop.accept("phone", phone.offer_for("laptop"))
  laptop.receive(message("m3", ["m2"]), 2)
  laptop.perform(:act(:mute, "m1"), 3)
  laptop.receive(message("m2", ["m1"]), 4)

  restarted = Node.start("laptop", laptop.journal)
  expect restarted.mailbox == laptop.mailbox
  expect restarted.offer_for("phone").actions.map(action => action.verb)
    == [:read, :stand_apart, :mute]
}

test "a journal that's cut at any entry gives the mailbox that the device had then" {
  var laptop = Node.start("laptop", []), phone = node_with_mail("phone")
  var mailboxes: List<Mailbox> = [laptop.mailbox]
  laptop.receive(message("m3", ["m2"]), 1)
  mailboxes.push(laptop.mailbox)
  laptop.perform(:act(:mute, "m3"), 2)
  mailboxes.push(laptop.mailbox)
  phone.perform(:act(:read, "m1"), 3)
  _ = laptop.accept("phone", phone.offer_for("laptop"))
  mailboxes.push(laptop.mailbox)

  saved = each(0..=3)
  var restarted = Node.start("laptop", copy laptop.journal[..saved])
  expect restarted.mailbox == mailboxes[saved]

  // Each reply that comes before its parent takes the next number.
  restarted.receive(message("m5", ["m4"]), 4)
  expect restarted.mailbox.history.progress.count("laptop") == [1, 2, 3, 3][saved]
}

test "each restart gives what a replay of the whole journal would, whatever the crashes cut" {
  var laptop = node_with_mail("laptop")
  for id in ["m2", "m3", "m4"] {
    laptop.perform(:act(:archive, "m1"), 1)
    laptop.receive(message(id, ["m0"]), 2)
    laptop.note_progress("phone", laptop.mailbox.history.progress)

    kept = copy laptop.journal[..laptop.journal.size - each(0..=2)]
    laptop.restart(kept.size)
    expect laptop.journal == kept and laptop.mailbox == Node.start("laptop", kept).mailbox
    expect laptop.progress_of("phone") == Progress.new()
  }
}
