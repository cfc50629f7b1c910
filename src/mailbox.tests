import ./samples { exchange, mailbox_with, message }

test "an action leaves out the reply that its device hadn't received" {
  var laptop = mailbox_with("laptop", [message("m1")])
  var phone = mailbox_with("phone", [message("m1"), message("m2", ["m1"])])
  laptop.act(:archive, "m1", 0)
  laptop.act(:read, "m1", 0)
  exchange(edit laptop, edit phone)

  expect phone.history.is_put_away("m1", 0) and phone.history.is_read("m1")
  expect not phone.history.is_put_away("m2", 0) and not phone.history.is_read("m2")
}

test "an action may arrive before its mail" {
  var laptop = mailbox_with("laptop", [message("m1")]), phone = Mailbox.new("phone")
  laptop.act(:archive, "m1", 0)
  exchange(edit laptop, edit phone)
  phone.receive(message("m1"))
  expect phone.history.is_put_away("m1", 0)
}

test "an action replaces one that it knew of, whatever the clocks say" {
  var laptop = mailbox_with("laptop", [message("m1")])
  var phone = mailbox_with("phone", [message("m1")])
  laptop.act(:unread, "m1", 50)
  exchange(edit laptop, edit phone)
  phone.act(:read, "m1", 10)
  exchange(edit laptop, edit phone)
  expect laptop.history.is_read("m1") and phone.history.is_read("m1")
}

test "of two concurrent actions, the one that hides less wins" {
  var laptop = mailbox_with("laptop", [message("m1")])
  var phone = mailbox_with("phone", [message("m1")])
  phone.act(:unarchive, "m1", 1)
  phone.act(:unread, "m1", 1)
  for _ in 0..3 {
    laptop.act(:archive, "m1", 2)
    laptop.act(:read, "m1", 2)
  }

  exchange(edit laptop, edit phone)
  for mailbox in [laptop, phone] {
    expect not mailbox.history.is_put_away("m1", 0) and not mailbox.history.is_read("m1")
  }
}

test "a repeated or early action is refused" {
  var laptop = mailbox_with("laptop", [message("m1")])
  var phone = mailbox_with("phone", [message("m1")])
  archive = laptop.act(:archive, "m1", 0)
  phone.learn(archive)
  unarchive = phone.act(:unarchive, "m1", 1)

  var tablet = Mailbox.new("tablet")
  expect not tablet.learn(unarchive)
  expect tablet.learn(archive) and tablet.learn(unarchive)
  expect not tablet.learn(archive)
  expect not tablet.history.is_put_away("m1", 0)
}
