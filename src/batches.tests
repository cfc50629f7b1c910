import ./samples { message }

// Such as "m1 m3 | m2", for two batches.
fn packing(mail: [Message]) -> Text {
  batches_of(mail).map(batch => batch.map(packed => packed.id).join(" ")).join(" | ")
}

expect packing([]) == ""

test "a reply goes after its parent, in whatever order they're listed" {
  expect packing([message("m3", ["m2"]), message("m1"), message("m2", ["m1"])]) == "m1 m2 m3"
}

test "a reply goes with each message that it answers, and so do their other replies" {
  mail = [message("m1"), message("m2"), message("m3", ["m2"]), message("m4", ["m1", "m2"])]
  expect packing(mail) == "m1 m2 m3 m4"
}

test "different conversations go separately" {
  mail = [message("m1"), message("m2"), message("m3", ["m1"]), message("m4", ["m2"])]
  expect packing(mail) == "m1 m3 | m2 m4"
}

test "a message that's absent, later or the reply itself links nothing" {
  expect packing([message("m1", ["m0"]), message("m2", ["m0"])]) == "m1 | m2"
  expect packing([message("m1", ["m2"]), message("m2")]) == "m1 | m2"
  expect packing([message("m1", ["m1"])]) == "m1"
}

test "of two messages that answer each other, the older goes first" {
  expect packing([message("m2", ["m1"]), message("m1", ["m2"])]) == "m1 m2"
}
