import ./samples { message }

fn threads_of(mail: [Message]) -> Threads {
  var threads = Threads.new()
  for each_message in mail { threads.add(each_message) }
  threads
}

fn Threads.members(self, id: Str) -> Text { @conversation(id).keys().sorted().join(" ") }

test "a missing message joins two conversations when it arrives" {
  var threads = threads_of([message("m1"), message("m3", ["m2"]), message("m4")])
  expect threads.members("m1") == "m1"
  expect threads.members("m3") == "m3"

  threads.add(message("m2", ["m1"]))
  expect threads.members("m1") == "m1 m2 m3"
  expect threads.members("m4") == "m4"
}

test "two replies to a missing message are one conversation" {
  expect threads_of([message("m2", ["m1"]), message("m3", ["m1"])]).members("m2") == "m2 m3"
}

test "references may repeat or go in a circle" {
  threads = threads_of([message("m1", ["m1", "m2", "m2"]), message("m2", ["m1"])])
  expect threads.members("m2") == "m1 m2"
}

type Number = Int where 0 <= it < 8
type References = List<Number> where it.size <= 3

test "conversations are what the references link, and no more" (mail: [(Number, References)]) {
  var threads = Threads.new(), links = List<(Int, Int)>()
  for (number, references) in mail {
    if threads.mail.has("m{number}") { continue }
    threads.add(message("m{number}", references.map(other => "m{other}")))
    for other in references { links.extend([(number, other), (other, number)]) }
  }

  for id, start in threads.mail {
    var reached = Set.of([start.number])
    for _ in 0..8 {
      for (from, to) in links {
        if reached.has(from) { reached.add(to) }
      }
    }

    received = reached.map(number => "m{number}").filter(other => threads.mail.has(other))
    expect threads.conversation(id) == Set.of(received)
  }
}
