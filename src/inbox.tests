import ./samples { exchange, mailbox_with, message, summary }

test "the newest conversation comes first, whatever the order of arrival" {
  laptop =
    mailbox_with("laptop", [message("m2"), message("m4", ["m1"]), message("m3"), message("m1")])
  expect summary(laptop) == "m4* m1* | m3* | m2*"
  expect inbox_of(laptop, 0).unread_count == 4
}

test "unread mail counts only while its conversation is in the inbox" {
  var laptop = mailbox_with("laptop", [message("m1"), message("m2")])
  laptop.act(:archive, "m1", 0)
  expect summary(laptop) == "m2*"
  expect inbox_of(laptop, 0).unread_count == 1

  laptop.receive(message("m3", ["m1"]), 0)
  expect summary(laptop) == "m3* m1* | m2*"
  expect inbox_of(laptop, 0).unread_count == 3

  laptop.act(:read, "m3", 0)
  expect summary(laptop) == "m3 m1 | m2*"
  expect inbox_of(laptop, 0).unread_count == 1
}

test "repeated mail isn't counted again, and doesn't bring a conversation back" {
  var laptop = mailbox_with("laptop", [message("m1"), message("m1")])
  expect inbox_of(laptop, 0).unread_count == 1

  laptop.act(:archive, "m1", 0)
  laptop.receive(message("m1"), 0)
  expect summary(laptop) == ""
}

test "a snoozed conversation comes back on the minute, or sooner for a reply" {
  var laptop = mailbox_with("laptop", [message("m1")])
  laptop.act(:snooze(60), "m1", 0)
  expect summary(laptop, 59) == ""
  expect summary(laptop, 60) == "m1*"

  laptop.receive(message("m2", ["m1"]), 0)
  expect summary(laptop, 30) == "m2* m1*"

  laptop.act(:archive, "m1", 30)
  expect summary(laptop, 60) == ""
}

test "a snooze beats a concurrent archive, or a longer snooze" {
  var laptop = mailbox_with("laptop", [message("m1")])
  var phone = mailbox_with("phone", [message("m1")])
  phone.act(:snooze(60), "m1", 0)
  laptop.act(each(:archive, :snooze(90)), "m1", 5)
  exchange(edit laptop, edit phone)
  for mailbox in [laptop, phone] {
    expect summary(mailbox, 59) == ""
    expect summary(mailbox, 60) == "m1*"
  }
}
