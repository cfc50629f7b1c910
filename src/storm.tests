// Watches every device at every minute of a bad day, while packets are in flight and devices crash.
// It judges their inboxes by its own diary of what the user did, and not by their records of it.
import random
import ./actions { Action, Device, Minute, Verb }
import ./clock { clock }
import ./inbox { inbox_of }
import ./listing { history_lines }
import ./mailbox { Mailbox }
import ./network { Faults }
import ./samples { message, news }
import ./threads { Id, Message }
import ./undo { Choice }
import ./world { World, bring_all_back }

const devices: List<Device> = ["laptop", "phone", "tablet"]

// `seen` is the conversation as the device had it.
data Deed {
  device: Device,
  number: Int,
  verb: Verb,
  seen: Set<Id>,
  undos: List<(Minute, Device)> = [],
  void_on: Set<Device> = Set(),   // These devices must have heard that it's undone.
  heard_on: Set<Device> = Set(),  // These have listed it in their history.
}

data Diary {
  posted: List<Message> = [],
  deeds: List<Deed> = [],
  apart: Set<(Device, Id)> = Set(),  // The device had this message, and nothing that it answers.
  held: Set<(Device, Id)> = Set(),
  last_held: Map<(Device, Id), Minute> = Map(),
  last_look: Map<Device, Mailbox> = Map(),
  numbered: Map<(Device, Int), Action> = Map(),
}

// The received messages that references link to this one.
fn Diary.conversation(self, mailbox: Mailbox, id: Id) -> Set<Id> {
  received = @posted.filter(mail => mailbox.has(mail.id))
  var reached = Set.of([id]), size = 0
  while size < reached.size {
    size = reached.size
    for mail in received {
      if reached.has(mail.id) or mail.references.any(other => reached.has(other)) {
        reached.add(mail.id)
        reached.extend(mail.references)
      }
    }
  }

  reached.filter(other => mailbox.has(other))
}

fn Diary.user_did(self, device: Device, id: Id, is_wanted: fn(Verb) -> Bool) -> Bool {
  @deeds.any(deed => deed.seen.has(id) and is_wanted(deed.verb) and not deed.void_on.has(device))
}

fn Diary.began(self, mail: Message) -> Bool { devices.any(device => @apart.has((device, mail.id))) }

// The user muted it, or something that it answers, or another reply to something that it answers
// that was missing then. Or they silenced its sender, and it answers nothing.
fn Diary.user_muted(self, device: Device, mail: Message) -> Bool {
  (mail.references + [mail.id]).any(id => @user_did(device, id, verb => verb is :mute))
    or (mail.references.is_empty()
      and @deeds.any(deed => deed.verb == :silence(mail.sender) and not deed.void_on.has(device)))
    or @deeds.any(
      deed => deed.verb is :mute
        and not deed.void_on.has(device)
        and @posted.any(
          other => deed.seen.has(other.id) and other.references.any(id => mail.references.has(id))
        )
    )
}

// It began a conversation on this device that the user never muted.
fn Diary.is_never_muted_side(self, device: Device, mail: Message) -> Bool {
  @apart.has((device, mail.id)) and not @user_muted(device, mail)
}

fn Diary.expect_nothing_hidden(self, mailbox: Mailbox, now: Minute) {
  inbox = inbox_of(mailbox, now)
  rows = inbox.conversations.flat_map(conversation => conversation)
  expect inbox.unread_count == rows.count(row => row.is_unread)
  for row in rows {
    expect row.is_unread or @user_did(mailbox.device, row.message.id, verb => verb is :read)
  }

  for mail in @posted {
    times_shown = rows.count(row => row.message == mail)
    expect times_shown <= if mailbox.has(mail.id) { 1 } else { 0 }
    if times_shown == 1 or not mailbox.has(mail.id) { continue }

    // Only a mute hides a reply that the user hadn't seen, and only if it was on every side.
    is_put_away = @user_did(
      mailbox.device,
      mail.id,
      verb => verb is :archive | :mute or (verb is :snooze(until) and now < until),
    )
    if is_put_away { continue }
    members = @conversation(mailbox, mail.id)
    sides = @posted.filter(other => members.has(other.id))
    expect sides.any(side => @user_muted(mailbox.device, side))
    expect not sides.any(side => @is_never_muted_side(mailbox.device, side))
  }
}

// Once a device has listed a silence, it shows nothing that only that sender began and that the
// user left alone, until the silence is undone.
fn Diary.expect_silences_hold(edit self, mailbox: Mailbox, now: Minute) {
  if not @deeds.any(deed => deed.verb is :silence(_)) { return }
  lines = history_lines(mailbox.history)
  for edit deed in @deeds {
    if lines.any(line => line.starts_with("{deed.device} {deed.number} at ")) {
      deed.heard_on.add(mailbox.device)
    }
  }

  for rows in inbox_of(mailbox, now).conversations {
    ids = rows.flat_map(row => row.message.references + [row.message.id])
    if ids.any(
      id => @user_did(mailbox.device, id, verb => verb is :unmute | :unarchive | :snooze(_))
    ) {
      continue
    }

    expect rows.any(
      row => @began(row.message)
        and not (row.message.references.is_empty()
          and @holds_silence(mailbox.device, row.message.sender))
    )
  }
}

fn Diary.holds_silence(self, device: Device, sender: Text) -> Bool {
  @deeds.any(
    deed => deed.verb == :silence(sender) and deed.heard_on.has(device) and deed.undos.is_empty()
  )
}

fn Diary.expect_nothing_lost(edit self, mailbox: Mailbox) {
  if @last_look.get(mailbox.device) is some(before) {
    expect before.threads.mail.all((id, mail) => mailbox.threads.mail.get(id) == mail)
    expect mailbox.history.log.first_items(before.history.log.size) == before.history.log
  }

  // A number means the same action on every device, for good.
  for action in mailbox.history.log {
    expect @numbered.get_or_insert((action.device, action.number), action.value) == action.value
  }

  @last_look[mailbox.device] = mailbox
}

// The messages that it answers and that reached the server first.
fn Diary.earlier_parents(self, mail: Message) -> List<Id> {
  @posted[..mail.number].map(other => other.id).filter(id => mail.references.has(id))
}

// A reply comes first only if its parent was held at some time since the reply can have set out.
fn Diary.expect_no_overtaking(self, world: World, device: Device) {
  var arrived = Set<Id>()
  for entry in world.hosts[device].node.journal {
    :mail(mail, at) = entry else continue
    for parent in @earlier_parents(mail) {
      expect arrived.has(parent)
        or (@last_held.get((device, parent)) is some(held)
          and held >= at - world.network.faults.delay)
    }

    arrived.add(mail.id)
  }
}

// The journal has the order of arrival, even within a minute.
fn Diary.note_beginnings(edit self, world: World, device: Device) {
  var arrived = Set<Id>()
  for entry in world.hosts[device].node.journal {
    :mail(mail, _) = entry else continue
    if not mail.references.any(id => arrived.has(id)) { @apart.add((device, mail.id)) }
    arrived.add(mail.id)
  }
}

fn Diary.watch(edit self, world: World) {
  for hold in @held { @last_held[hold] = world.now }
  for device in devices { @note_beginnings(world, device) }
  for device in devices {
    mailbox = world.hosts[device].node.mailbox
    @expect_nothing_hidden(mailbox, world.now)
    @expect_silences_hold(mailbox, world.now)
    @expect_nothing_lost(mailbox)
    @expect_no_overtaking(world, device)
  }
}

// Replies are to recent mail, or to the next message, so that conversations are often joined. Some
// mail is held from the start, so that its replies come first.
fn Diary.post(edit self, edit world: World, edit rng: random.Rng) {
  number = @posted.size
  references = List.filled_by(rng.below(3), _ => "m{max(number + 1 - rng.below(6), 0)}")
  id = "m{number}"
  @posted.push(if number % 3 == 0 { message(id, references) } else { news(id, references) })
  world.post(@posted[number])
  if rng.below(4) == 0 { @set_held(edit world, devices[rng.below(3)], id, true) }
}

fn Diary.act(edit self, edit world: World, device: Device, verb: Verb, id: Id) {
  if world.refusal_about(device, id) is not none { return }
  number = @deeds.count(deed => deed.device == device) + 1
  @deeds.push(Deed {
    device,
    number,
    verb,
    seen: @conversation(world.hosts[device].node.mailbox, id),
  })

  world.act(device, verb, id)
}

fn Diary.silence(edit self, edit world: World, device: Device, sender: Str) {
  world.silence(device, sender) catch _ { return }
  number = @deeds.count(deed => deed.device == device) + 1
  @deeds.push(Deed {
    device,
    number,
    verb: :silence(sender),
    seen: Set(),
    heard_on: Set.of([device]),
  })
}

fn Diary.undo(edit self, edit world: World, device: Device, choice: Choice) {
  action = world.undo(device, choice) catch _ { return }
  edit deed = @deeds.first_where(
    deed => deed.device == action.device and action.listing?.number == deed.number
  ) else panic("only the user's actions can be undone")
  expect deed.verb == action.verb and deed.seen == action.covers and not deed.void_on.has(device)
  expect match choice {
    :latest => deed.device == device
    :named(author, number) => deed.device == author and number == "{deed.number}"
  }

  deed.undos.push((world.now, device))
  deed.void_on.add(device)
}

// The history has each deed once, with its earliest undo.
fn Diary.expect_whole_history(self, mailbox: Mailbox) {
  lines = history_lines(mailbox.history)
  expect lines.size == @deeds.size
  for deed in @deeds {
    line = lines.first_where(listed => listed.starts_with("{deed.device} {deed.number} at "))
    expected = deed.undos.min().map(((at, device)) => "{device} at {clock(at)}")
    expect line is some(found) and found.cut_text(", undone by ").1 == expected
  }
}

fn Diary.set_held(edit self, edit world: World, device: Device, id: Id, is_held: Bool) {
  if is_held { @held.add((device, id)) } else { @held.swap_remove((device, id)) }
  world.set_held(device, id, is_held)
}

type Event = post | connect | crash | hold | silence | mute | act | undo_own | undo_named | wait

// A day draws its events from a deck, which has more of the common ones.
fn deck_with(extra: Event) -> List<Event> {
  troubles: List<Event> = [:connect, :crash, :hold]
  undos: List<Event> = [:undo_own, :undo_named]
  List.filled(3, Event.post)
    + troubles
    + [extra]
    + List.filled(2, Event.mute)
    + List.filled(5, Event.act)
    + undos
    + List.filled(6, Event.wait)
}

const plain_deck = deck_with(:mute)
const silencing_deck = deck_with(:silence)

// This is an average. A larger deck makes a longer day, so a new kind of event crowds out no other.
const draws_per_card = 6

fn watch_bad_day(seed: Int, deck: [Event]) -> Diary {
  var rng = random.new(seed), diary = Diary {}
  faults = Faults { delay: 1 + rng.below(8), lose: rng.below(50), repeat: rng.below(50) }
  var world = World.new(devices, faults, rng.below(50), seed)
  for _ in 0..draws_per_card * deck.size {
    diary.draw_event(edit world, edit rng, deck)
    diary.watch(world)
  }

  diary.reconnect(edit world)
  diary.release_all(edit world)
  diary.expect_agreement(world)
  diary
}

fn Diary.draw_event(edit self, edit world: World, edit rng: random.Rng, deck: [Event]) {
  device = devices[rng.below(3)]
  id = "m{max(@posted.size - 1 - rng.below(6), 0)}"
  match deck[rng.below(deck.size)] {
    :post => @post(edit world, edit rng)
    :connect => world.set_online(device, rng.below(3) > 0)
    :crash => if rng.below(3) == 0 { world.crash(device) } else { world.restart(device) }
    :hold => @set_held(edit world, device, id, rng.below(2) == 0)
    :silence => @silence(edit world, device, if rng.chance(0.8) { "News" } else { "Dana" })
    :mute => @act(edit world, device, :mute, id)
    :act => {
      snooze = Verb.snooze(world.now + rng.below(30))
      verbs: List<Verb> = [:archive, :archive, :unarchive, snooze, :unmute, :read, :unread]
      @act(edit world, device, verbs[rng.below(verbs.size)], id)
    }
    :undo_own => @undo(edit world, device, :latest)
    :undo_named => @undo_recent_deed(edit world, edit rng)
    :wait => for _ in 0..rng.below(5) {
      world.wait(1)
      @watch(world)
    }
  }
}

// Often several devices undo it in the same minute.
fn Diary.undo_recent_deed(edit self, edit world: World, edit rng: random.Rng) {
  deed = rng.choice(@deeds.last_items(4)) else return
  choice = Choice.named(deed.device, "{deed.number}")
  for undoer in devices {
    if rng.chance(0.5) { @undo(edit world, undoer, choice) }
  }
}

// Afterwards every device has heard of every undo. Only what's held is left waiting, and not the
// replies to it.
fn Diary.reconnect(edit self, edit world: World) {
  bring_all_back(edit world)
  world.sync()
  for edit deed in @deeds {
    if not deed.undos.is_empty() { deed.void_on.extend(devices) }
  }

  @watch(world)
  for device in devices {
    for mail in @posted {
      expect world.hosts[device].node.mailbox.has(mail.id) or @held.has((device, mail.id))
    }
  }
}

fn Diary.release_all(edit self, edit world: World) {
  for (device, id) in @held.keys() { @set_held(edit world, device, id, false) }
  world.sync()
  @watch(world)
}

fn Diary.expect_agreement(self, world: World) {
  laptop = world.hosts["laptop"].node.mailbox
  for device in devices {
    mailbox = world.hosts[device].node.mailbox
    expect mailbox.threads.mail.size == @posted.size
    expect mailbox.history.log.size == @numbered.size
    expect inbox_of(mailbox, world.now) == inbox_of(laptop, world.now)
    expect history_lines(mailbox.history) == history_lines(laptop.history)
    @expect_whole_history(mailbox)
  }
}

test "no unseen reply is hidden, no mute spreads and nothing is lost, at any minute" (seed: u32) {
  _ = watch_bad_day(seed, plain_deck)
}

test "a silence holds wherever it's heard of, and hides nothing else, at any minute" (seed: u32) {
  _ = watch_bad_day(seed, silencing_deck)
}

// The network alone never puts a reply first, and the tests above have to meet such replies.
test "bad days have replies that come before their parents, through holds and late mail" {
  var days_with_held = 0, days_with_late = 0
  for seed in 0..20 {
    diary = watch_bad_day(seed, plain_deck)
    apart = diary.posted.filter(mail => diary.began(mail))
    if apart.any(mail => not diary.earlier_parents(mail).is_empty()) { days_with_held += 1 }
    if apart.any(
      mail => diary.posted[mail.number + 1..].any(later => mail.references.has(later.id))
    ) {
      days_with_late += 1
    }
  }

  expect days_with_held >= 10 and days_with_late >= 10
}

test "bad days have actions that two devices undo without hearing of each other" {
  days = List.filled_by(20, seed => watch_bad_day(seed, plain_deck))
  expect days.count(diary => diary.deeds.any(deed => deed.undos.size > 1)) >= 5
}
