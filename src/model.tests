// Compares three mailboxes with a slow model, which works everything out afresh from what each
// device has been told. It uses no labels, version vectors or marks. Message n has the id "mn".
import random
import ./actions { Verb }
import ./clock { clock }
import ./explain { why_away, why_back }
import ./inbox { inbox_of }
import ./mailbox { Mailbox }
import ./samples { message, summary, undo }
import ./threads { Message }

const message_count = 7
const devices: List<Text> = ["a", "b", "c"]
const senders: List<Text> = ["News", "News", "Robot", "Dana"]

data Deed {
  device: Text,
  at: Int,
  verb: Verb,
  covers: List<Int>,
  knew: Set<Int>,
  knew_undos: Set<Int>,
}

// `exempt` has the messages whose conversations were exempt on its device, even missing ones.
data Undo { device: Text, at: Int, deed: Int, knew: Set<Int>, exempt: List<Int> }

// A beginning came to that device before all that it answers.
type News = deed(Int) | undo(Int) | beginning(device: Text, Int)

data Knowledge {
  mail: Set<Int> = Set(),
  heard: List<News> = [],  // This is in the order that it came.
  deeds: Set<Int> = Set(),
  undos: Set<Int> = Set(),
  beginnings: Set<(Text, Int)> = Set(),
  joiners: Set<Int> = Set(),
  silenced: Set<(Int, Int)> = Set(),  // That beginning has been seen to be hidden by that deed.
}

data Model {
  references: List<List<Int>>,
  senders: List<Text>,
  deeds: List<Deed> = [],
  undos: List<Undo> = [],
}

fn Model.note(edit self, edit known: Knowledge, device: Text, at: Int, verb: Verb, covers: [Int]) {
  @deeds.push(Deed { device, at, verb, covers, knew: known.deeds, knew_undos: known.undos })
  @hear(edit known, :deed(@deeds.size - 1))
}

fn Model.note_undo(edit self, edit known: Knowledge, device: Text, at: Int, deed: Int) {
  @undos.push(Undo { device, at, deed, knew: known.deeds, exempt: @exempt(known) })
  @hear(edit known, :undo(@undos.size - 1))
}

fn Model.receive(self, edit known: Knowledge, device: Text, n: Int) {
  if not known.mail.has(n) and not @references[n].any(other => known.mail.has(other)) {
    @hear(edit known, :beginning(device, n))
  }

  sides = (@references[n] + [n]).filter_map(other => @conversation(known, other).first())
  if Set.of(sides).size > 1 { known.joiners.add(n) }
  known.mail.add(n)
  @watch_silences(edit known)
}

fn Model.hear(self, edit known: Knowledge, news: News) {
  if known.heard.has(news) { return }
  known.heard.push(news)
  match news {
    :deed(at) => known.deeds.add(at)
    :undo(at) => known.undos.add(at)
    :beginning(device, n) => known.beginnings.add((device, n))
  }

  @watch_silences(edit known)
}

// This looks after each arrival, even if the next one undoes it.
fn Model.watch_silences(self, edit known: Knowledge) {
  for (n, at) in @silences(known, known.mail.keys()) {
    if @is_silenced(known, @conversation(known, n)) { known.silenced.add((n, at)) }
  }
}

// The deeds that the device knows of, as if the undone ones had never been done.
fn Model.counting(self, known: Knowledge) -> List<Int> {
  known.deeds.keys().filter(at => not known.undos.any(undo => @undos[undo].deed == at))
}

// The received messages of a conversation, newest first.
fn Model.conversation(self, known: Knowledge, first: Int) -> List<Int> {
  var reached = Set.of([first])
  for _ in 0..message_count {
    for n in known.mail {
      linked = @references[n] + [n]
      if linked.any(other => reached.has(other)) { reached.extend(linked) }
    }
  }

  reached.intersection(known.mail).keys().sorted().reversed()
}

// The deeds of one kind that covered the message, unless a later one on it knew of them.
fn Model.standing(self, known: Knowledge, n: Int, is_of_kind: fn(Verb) -> Bool) -> List<Deed> {
  rivals = @counting(known).filter(at => @deeds[at].covers.has(n) and is_of_kind(@deeds[at].verb))
  rivals.filter(at => not rivals.any(other => @deeds[other].knew.has(at))).map(at => @deeds[at])
}

fn Model.latest(self, known: Knowledge, n: Int, is_of_kind: fn(Verb) -> Bool) -> List<Verb> {
  @standing(known, n, is_of_kind).map(deed => deed.verb)
}

fn is_move(verb: Verb) -> Bool { verb is :archive | :unarchive | :snooze(_) | :mute }

fn decides_mute(verb: Verb) -> Bool { verb is :mute | :unmute | :unarchive | :snooze(_) }

fn is_for_inbox(verb: Verb, now: Int) -> Bool {
  verb is :unarchive or (verb is :snooze(end) and end <= now)
}

fn Model.is_unread(self, known: Knowledge, n: Int) -> Bool {
  verbs = @latest(known, n, verb => verb is :read | :unread)
  verbs.is_empty() or verbs.has(:unread)
}

fn Model.wants_inbox(self, known: Knowledge, n: Int, now: Int) -> Bool {
  verbs = @latest(known, n, is_move)
  verbs.is_empty() or verbs.any(verb => is_for_inbox(verb, now))
}

// The mutes that stand on this very message, if nothing stands against them.
fn Model.mutes(self, known: Knowledge, n: Int) -> List<Deed> {
  deeds = @standing(known, n, decides_mute)
  if deeds.all(deed => deed.verb is :mute) { deeds } else { [] }
}

// What it answers. If a mute lacked one of those, the oldest reply that it covered counts too.
fn Model.parents(self, known: Knowledge, n: Int) -> List<Int> {
  var parents = copy @references[n]
  for at in @counting(known) {
    deed = @deeds[at]
    for missing in @references[n] {
      if deed.verb is not :mute or deed.covers.has(missing) or missing == n { continue }
      oldest = deed.covers.filter(reply => @references[reply].has(missing)).min() else continue
      parents.push(oldest)
    }
  }

  parents
}

fn Model.is_under_mute(self, known: Knowledge, n: Int) -> Bool {
  is_undecided = @latest(known, n, decides_mute).is_empty()
  deciders: List<Int> = if is_undecided { @parents(known, n) } else { [n] }
  deciders.any(other => not @mutes(known, other).is_empty())
}

fn Model.is_muted(self, known: Knowledge, members: [Int]) -> Bool {
  known.beginnings.all(((_, n)) => not members.has(n) or @is_under_mute(known, n))
}

fn Knowledge.is_beginning(self, n: Int) -> Bool {
  @beginnings.any(((_, beginning)) => beginning == n)
}

// The silences that count, of those who began the conversation, each with the beginning that it's
// on. One that's muted anyway has none.
fn Model.silences(self, known: Knowledge, members: [Int]) -> List<(Int, Int)> {
  members
    .filter(n => @references[n].is_empty() and not @is_under_mute(known, n))
    .flat_map(
      n => @counting(known)
        .sorted()
        .filter(at => @deeds[at].verb == :silence(@senders[n]))
        .map(at => (n, at))
    )
}

// The unmutes, unarchives and snoozes of these messages, or of those that they answer.
fn Model.exemptions(self, known: Knowledge, members: [Int]) -> List<Int> {
  ids = members + members.flat_map(n => @references[n])
  @counting(known).filter(
    at => @deeds[at].verb is :unmute | :unarchive | :snooze(_)
      and @deeds[at].covers.any(n => ids.has(n))
  )
}

fn Model.is_open_beginning(self, known: Knowledge, n: Int) -> Bool {
  known.is_beginning(n) and not @is_under_mute(known, n) and @silences(known, [n]).is_empty()
}

fn Model.is_away_anyway(self, known: Knowledge, members: [Int], now: Int) -> Bool {
  @is_muted(known, members) or not members.any(n => @wants_inbox(known, n, now))
}

fn Model.is_silenced(self, known: Knowledge, members: [Int]) -> Bool {
  not @is_muted(known, members)
    and not members.any(n => @is_open_beginning(known, n))
    and @exemptions(known, members).is_empty()
}

fn Model.summary(self, known: Knowledge, now: Int) -> Text {
  var shown = List<Text>()
  for newest in known.mail.keys().sorted().reversed() {
    members = @conversation(known, newest)
    if members[0] != newest { continue }
    if not @is_away_anyway(known, members, now) and not @is_silenced(known, members) {
      shown.push(members.map(n => if @is_unread(known, n) { "m{n}*" } else { "m{n}" }).join(" "))
    }
  }

  shown.join(" | ")
}

fn Deed.words(self) -> Text {
  what: Text = match @verb {
    :archive => "archived it"
    :unarchive => "moved it to the inbox"
    :snooze(_) => "snoozed it"
    :mute => "muted it"
    :unmute => "unmuted it"
    :silence(sender) => "silenced {sender}"
    else => panic("a read mark explains nothing")
  }

  start = "{@device} {what} at {clock(@at)}"
  if @verb is :snooze(end) { "{start} until {clock(end)}" } else { start }
}

fn Model.with_parents(self, known: Knowledge, members: [Int]) -> List<Int> {
  members + members.flat_map(n => @parents(known, n))
}

// The sentence for the last archive, mute or running snooze that missed something that's waiting.
fn Model.missed_reasons(self, known: Knowledge, members: [Int], now: Int) -> List<Text> {
  deeds = @with_parents(known, members).flat_map(n => @standing(known, n, is_move))
  for deed in reverse deeds.sorted_by(deed => deed.at) {
    missed = members.filter(n => not deed.covers.has(n) and @wants_inbox(known, n, now))
    if is_for_inbox(deed.verb, now) or missed.is_empty() { continue }
    return ["{deed.words()}, without having seen {missed.map(n => "m{n}").join(", ")} in it"]
  }

  []
}

// Each other sentence that would be true of a conversation in the inbox, whose members are oldest
// first.
fn Model.truths(self, known: Knowledge, members: [Int], now: Int) -> Set<Text> {
  var truths = Set<Text>()
  for n in @with_parents(known, members) {
    for deed in @standing(known, n, is_move) {
      if is_for_inbox(deed.verb, now) {
        truths.add(
          deed.words() + if deed.verb is :unarchive { "" } else { ", and that time has come" }
        )
        continue
      }

      if @wants_inbox(known, n, now) { truths.add(deed.words() + was_overruled) }
    }

    for deed in @standing(known, n, decides_mute) {
      if deed.verb is :unmute { truths.add(deed.words()) }
      if deed.verb is :mute and @mutes(known, n).is_empty() {
        truths.add(deed.words() + was_overruled)
      }
    }
  }

  for n in members {
    if known.joiners.has(n) and @latest(known, n, is_move).is_empty() {
      truths.add("m{n} joined separate conversations")
    }
  }

  // It's no reason that a mute didn't spread to a message that it covered.
  mutes = @with_parents(known, members).flat_map(n => @mutes(known, n))
  for (device, n) in known.beginnings {
    if not members.has(n) or @is_under_mute(known, n) { continue }
    if @outlasts_silence(known, members) and @exemptions(known, members).is_empty() {
      if @silences(known, [n]).any(((_, at)) => not known.silenced_by(at, members).is_empty()) {
        continue
      }
    } else if mutes.all(mute => mute.covers.has(n)) {
      continue
    }

    cause: Text = if @references[n].is_empty() {
      "began a conversation of its own"
    } else {
      "reached {device} before anything that it answers"
    }

    truths.add("the mute doesn't spread to m{n}, which {cause}")
  }

  truths
}

const was_overruled = ", but a concurrent action that hides less wins"

// The deed covered one of its messages or their parents, or muted a reply to one that was missing.
fn Model.is_of_conversation(self, known: Knowledge, deed: Deed, members: [Int]) -> Bool {
  @with_parents(known, members).any(n => deed.covers.has(n))
    or (deed.verb is :mute
      and members.any(
        n => @references[n].any(
          missing => missing != n and deed.covers.any(reply => @references[reply].has(missing))
        )
      ))
}

fn Model.undos_of(self, known: Knowledge, at: Int) -> List<Int> {
  known.undos.keys().filter(undo => @undos[undo].deed == at)
}

// The beginnings that this deed has hidden on the device.
fn Knowledge.silenced_by(self, at: Int, members: [Int]) -> List<Int> {
  members.filter(n => @silenced.has((n, at)))
}

fn Model.exempt(self, known: Knowledge) -> List<Int> {
  List
    .filled_by(message_count, n => n)
    .filter(n => not @exemptions(known, @conversation(known, n)).is_empty())
}

// Some undo of the deed didn't know this beginning's conversation to be exempt, by a deed that
// counts.
fn Model.was_lifted(self, known: Knowledge, at: Int, n: Int) -> Bool {
  @undos_of(known, at).map(undo => @undos[undo]).any(undo => {
    members: List<Int> = if undo.exempt.has(n) { @conversation(known, n) } else { [n] }
    not @exemptions(known, members).any(other => undo.knew.has(other))
  })
}

// The conversation is in the inbox in spite of a silence that hid some of it.
fn Model.outlasts_silence(self, known: Knowledge, members: [Int]) -> Bool {
  known.deeds.any(at => known.silenced_by(at, members).any(n => not @was_lifted(known, at, n)))
}

// A sentence for each undone archive, snooze, mute and silence, unless the user has moved it since.
fn Model.undo_reasons(self, known: Knowledge, members: [Int]) -> List<Text> {
  ids = @with_parents(known, members)
  moves = @counting(known)
    .map(at => @deeds[at])
    .filter(deed => is_move(deed.verb) and deed.covers.any(n => ids.has(n)))
  var reasons = List<Text>()
  for at, deed in @deeds {
    undos = @undos_of(known, at)
    first = @undos[undos.min() else continue]
    if deed.verb is :read | :unread { continue }
    reason = "{deed.words()}, but {first.device} undid that at {clock(first.at)}"
    did_hide = known.silenced_by(at, members).any(n => @was_lifted(known, at, n))
      or (deed.verb is :archive | :snooze(_) | :mute and @is_of_conversation(known, deed, members))
    if did_hide and not moves.any(move => undos.any(undo => move.knew_undos.has(undo))) {
      reasons.push(reason)
    }
  }

  reasons
}

// The deeds that could be named for keeping a conversation out of the inbox.
fn Model.keeping_away(self, known: Knowledge, members: [Int]) -> List<Deed> {
  if @is_muted(known, members) {
    return @with_parents(known, members).flat_map(n => @mutes(known, n))
  }

  moves = members.flat_map(n => @standing(known, n, is_move))
  ends = moves.filter_map(deed => if deed.verb is :snooze(end) { end } else { none })
  first_end = ends.min() else return moves
  moves.filter(deed => deed.verb == :snooze(first_end))
}

fn Model.expect_true_reasons(self, known: Knowledge, mailbox: Mailbox, n: Int, now: Int) {
  members = @conversation(known, n).reversed()
  ids = members.map(member => "m{member}")
  if @is_away_anyway(known, members, now) {
    (action, remark) = why_away(mailbox, ids, now).cut_text(", ")
    expect @keeping_away(known, members).any(deed => deed.words() == action)

    // The user can tell from the answer whether replies will stay hidden.
    is_mute_over = action.contains("muted it") and not @is_muted(known, members)
    expect (remark else "")
      == if is_mute_over { "which archived it, though it isn't muted now" } else { "" }
    return
  }

  if @is_silenced(known, members) {
    last = @silences(known, members).map(((_, at)) => at).max()
    expect last is some(at) and why_away(mailbox, ids, now) == @deeds[at].words()
    return
  }

  // What an action missed comes first, and the reasons that name an undo come last.
  given = why_back(mailbox, ids, now)
  reasons = given.filter(reason => not reason.contains("undid"))
  expect given == reasons + @undo_reasons(known, members)
  missed = @missed_reasons(known, members, now)
  expect reasons.first_items(missed.size) == missed
  expect @faults(known, members, now, reasons[missed.size..]) == []
}

// What's false in these reasons, or missing from them.
fn Model.faults(self, known: Knowledge, members: [Int], now: Int, reasons: [Text]) -> List<Text> {
  // With no reasons, the user is told that it was never put away.
  was_moved =
    @with_parents(known, members).any(other => not @latest(known, other, is_move).is_empty())
  if not was_moved and not @outlasts_silence(known, members) { return reasons }
  if reasons.is_empty() and @missed_reasons(known, members, now).is_empty() {
    return ["there's no reason"]
  }

  // Each kind of reason that applies is given.
  truths = @truths(known, members, now)
  var kinds: List<Text> = ["joined", "has come", "to the inbox", "unmuted", "concurrent"]
  for n in members { kinds.push("spread to m{n},") }
  reasons.filter(reason => not truths.has(reason)) + kinds.filter(
    kind => reasons.any(reason => reason.contains(kind))
      != truths.any(truth => truth.contains(kind))
  )
}

test "mailboxes and their explanations agree with the model after every step" (seed: u32) {
  compare(seed, [:archive, :unarchive, :snooze(0), :mute, :mute, :unmute, :read, :unread])
}

// Most actions exempt a conversation, so some runs go without them.
test "they agree when senders are silenced too" (seed: u32) {
  var rng = random.new(seed)
  others: List<Verb> = [:archive, :unarchive, :snooze(0), :mute, :unmute, :read]
  compare(seed, others.filter(_ => rng.chance(0.5)) + [:silence("News"), :silence("Robot")])
}

// The real mailboxes, and beside each one what the model says that it knows.
data Trial {
  rng: random.Rng,
  model: Model,
  mailboxes: List<Mailbox>,
  knowledge: List<Knowledge>,
  was_away: Set<(Int, Text)> = Set(),  // That message has been out of that device's inbox.
}

fn compare(seed: Int, verbs: [Verb]) {
  var trial = Trial.new(seed)
  for now in 0..100 {
    at = trial.rng.below(devices.size)
    trial.take_step(at, verbs, now)
    trial.expect_same_inbox(at, now)
    trial.expect_true_reasons(at, now)
    trial.expect_some_reason(at, now)
  }
}

// Any message may answer any other, even itself or a later one.
fn Trial.new(seed: Int) -> Trial {
  var rng = random.new(seed)
  references =
    List.filled_by(message_count, _ => List.filled_by(rng.below(3), _ => rng.below(message_count)))
  model = Model { references, senders: references.map(_ => senders[rng.below(senders.size)]) }
  Trial {
    rng,
    model,
    mailboxes: devices.map(name => Mailbox.new(name)),
    knowledge: List.filled(devices.size, Knowledge {}),
  }
}

// Draws a step, which happens both to the device at this position and to the model of it. A snooze
// is given a random length.
fn Trial.take_step(edit self, at: Int, verbs: [Verb], now: Int) {
  n = @rng.below(message_count)
  match @rng.below(7) {
    0 | 1 => @receive(at, n, now)
    2 | 3 => {
      var verb = verbs[@rng.below(verbs.size)]
      if verb is :snooze(_) { verb = :snooze(now + @rng.below(20)) }
      @act(at, verb, n, now)
    }
    4 => if @rng.choice(@model.counting(@knowledge[at])) is some(deed) { @undo(at, deed, now) }
    else => {
      peer = @rng.below(devices.size)
      @learn_from(at, peer)
    }
  }
}

fn Trial.receive(edit self, at: Int, n: Int, now: Int) {
  mail = message("m{n}", @model.references[n].map(other => "m{other}"))
  @mailboxes[at].receive(Message { ..mail, sender: @model.senders[n] }, now)
  @model.receive(edit @knowledge[at], devices[at], n)
}

fn Trial.act(edit self, at: Int, verb: Verb, n: Int, now: Int) {
  edit known = @knowledge[at]
  if verb is :silence(sender) {
    @mailboxes[at].silence(sender, now)
    @model.note(edit known, devices[at], now, verb, [])
  } else if @mailboxes[at].has("m{n}") {
    @mailboxes[at].act(verb, "m{n}", now)
    @model.note(edit known, devices[at], now, verb, @model.conversation(known, n))
  }
}

fn Trial.undo(edit self, at: Int, deed: Int, now: Int) {
  author = @model.deeds[deed].device
  number = @model.deeds[..=deed].count(other => other.device == author)
  undo(edit @mailboxes[at], author, number, now)
  @model.note_undo(edit @knowledge[at], devices[at], now, deed)
}

fn Trial.learn_from(edit self, at: Int, peer: Int) {
  for action in copy @mailboxes[peer].history.log { @mailboxes[at].learn(action) }
  for news in copy @knowledge[peer].heard { @model.hear(edit @knowledge[at], news) }
}

fn Trial.expect_same_inbox(self, at: Int, now: Int) {
  expected = @model.summary(@knowledge[at], now)
  expect summary(@mailboxes[at], now) == expected
  expect inbox_of(@mailboxes[at], now).unread_count == expected.count("*")
}

// This asks about each conversation once, by its newest message.
fn Trial.expect_true_reasons(self, at: Int, now: Int) {
  known = @knowledge[at]
  for n in known.mail {
    if @model.conversation(known, n)[0] != n { continue }
    @model.expect_true_reasons(known, @mailboxes[at], n, now)
  }
}

// Whatever is out of this device's inbox has a reason to be, and once it's back, a reason for that.
fn Trial.expect_some_reason(edit self, at: Int, now: Int) {
  mailbox = @mailboxes[at]
  shown = @model.summary(@knowledge[at], now)
  for id, _ in mailbox.threads.mail {
    members = mailbox.threads.conversation(id).keys()
    if not shown.contains(id) {
      expect not why_away(mailbox, members, now).is_empty()
      @was_away.add((at, id))
    } else if @was_away.has((at, id)) {
      expect not why_back(mailbox, members, now).is_empty()
    }
  }
}
