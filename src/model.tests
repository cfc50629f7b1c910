// Compares three mailboxes with a slow model, which works everything out afresh from what each
// device has been told. It uses no labels, version vectors or marks. Message n has the id "mn".
import random
import ./actions { Verb }
import ./explain { why_away, why_back }
import ./inbox { inbox_of }
import ./mailbox { Mailbox }
import ./samples { message, summary }

const message_count = 7

data Deed { verb: Verb, covers: List<Int>, knew: Set<Int> }
data Knowledge { mail: Set<Int> = Set(), deeds: Set<Int> = Set(), starts: Set<Int> = Set() }
data Model { references: List<List<Int>>, deeds: List<Deed> = [] }

// The received messages of a conversation, newest first.
fn Model.conversation(self, known: Knowledge, first: Int) -> List<Int> {
  var reached = Set.of([first])
  for _ in 0..message_count {
    for n in known.mail {
      linked = @references[n] + [n]
      if linked.any(other => reached.has(other)) { reached.extend(linked) }
    }
  }

  reached.intersection(known.mail).keys().sorted().reversed()
}

// The verbs of one kind that covered the message, unless a later one on it knew of them.
fn Model.latest(self, known: Knowledge, n: Int, is_of_kind: fn(Verb) -> Bool) -> List<Verb> {
  rivals = known.deeds.keys().filter(at => @deeds[at].covers.has(n) and is_of_kind(@deeds[at].verb))
  rivals
    .filter(at => not rivals.any(other => @deeds[other].knew.has(at)))
    .map(at => @deeds[at].verb)
}

fn Model.is_unread(self, known: Knowledge, n: Int) -> Bool {
  verbs = @latest(known, n, verb => verb is :read | :unread)
  verbs.is_empty() or verbs.has(:unread)
}

fn Model.wants_inbox(self, known: Knowledge, n: Int, now: Int) -> Bool {
  verbs = @latest(known, n, verb => verb is :archive | :unarchive | :snooze(_) | :mute)
  verbs.is_empty() or verbs.any(verb => verb is :unarchive or (verb is :snooze(end) and end <= now))
}

fn Model.mute_verbs(self, known: Knowledge, n: Int) -> List<Verb> {
  @latest(known, n, verb => verb is :mute | :unmute | :unarchive | :snooze(_))
}

fn Model.is_under_mute(self, known: Knowledge, n: Int) -> Bool {
  deciders: List<Int> = if @mute_verbs(known, n).is_empty() { @references[n] } else { [n] }
  deciders.any(other => {
    verbs = @mute_verbs(known, other)
    verbs.has(:mute) and verbs.all(verb => verb is :mute)
  })
}

fn Model.summary(self, known: Knowledge, now: Int) -> Text {
  var shown = List<Text>()
  for newest in known.mail.keys().sorted().reversed() {
    members = @conversation(known, newest)
    is_muted = members.all(n => not known.starts.has(n) or @is_under_mute(known, n))
    if members[0] == newest and not is_muted and members.any(n => @wants_inbox(known, n, now)) {
      shown.push(members.map(n => if @is_unread(known, n) { "m{n}*" } else { "m{n}" }).join(" "))
    }
  }

  shown.join(" | ")
}

test "mailboxes agree with the model after every step" (seed: u32) {
  var rng = random.new(seed)

  // Any message may answer any other, even itself or a later one.
  references =
    List.filled_by(message_count, _ => List.filled_by(rng.below(3), _ => rng.below(message_count)))
  var model = Model { references }
  var mailboxes = ["a", "b", "c"].map(name => Mailbox.new(name))
  var knowledge = List.filled(3, Knowledge {})
  var was_away = Set<(Int, Text)>()

  for now in 0..80 {
    at = rng.below(3)
    n = rng.below(message_count)
    edit mailbox = mailboxes[at]
    match rng.below(3) {
      0 => {
        mailbox.receive(message("m{n}", references[n].map(other => "m{other}")), now)
        edit known = knowledge[at]
        if not known.mail.has(n) and not references[n].any(other => known.mail.has(other)) {
          known.starts.add(n)
        }

        known.mail.add(n)
      }
      1 => if mailbox.has("m{n}") {
        verbs: List<Verb> = [
          :archive,
          :unarchive,
          :snooze(now + rng.below(20)),
          :mute,
          :mute,
          :unmute,
          :read,
          :unread,
        ]
        verb = verbs[rng.below(verbs.size)]
        mailbox.act(verb, "m{n}", now)
        edit known = knowledge[at]
        model.deeds.push(Deed { verb, covers: model.conversation(known, n), knew: known.deeds })
        known.deeds.add(model.deeds.size - 1)
      }
      else => {
        peer = rng.below(3)
        log = copy mailboxes[peer].history.log
        for action in log { mailboxes[at].learn(action) }
        told = copy knowledge[peer]
        knowledge[at].deeds.add_all(told.deeds)
        knowledge[at].starts.add_all(told.starts)
      }
    }

    expected = model.summary(knowledge[at], now)
    expect summary(mailboxes[at], now) == expected
    expect inbox_of(mailboxes[at], now).unread_count == expected.count("*")

    // Whatever has been out of this device's inbox has a reason to be back.
    for id, _ in mailboxes[at].threads.mail {
      members = mailboxes[at].threads.conversation(id).keys()
      if not expected.contains(id) {
        expect not why_away(mailboxes[at], members).is_empty()
        was_away.add((at, id))
      } else if was_away.has((at, id)) {
        expect not why_back(mailboxes[at], members, now).is_empty()
      }
    }
  }
}
