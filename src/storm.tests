// Watches every device at every minute of a bad day, while packets are in flight and devices crash.
// It judges their inboxes by its own diary of what the user did, and not by their records of it.
import random
import ./actions { Action, Device, Minute, Verb }
import ./inbox { inbox_of }
import ./mailbox { Mailbox }
import ./network { Faults }
import ./samples { message }
import ./threads { Id, Message }
import ./world { World }

const devices: List<Device> = ["laptop", "phone", "tablet"]

// `seen` is the conversation as the device had it.
data Deed { verb: Verb, seen: Set<Id> }

data Diary {
  posted: List<Message> = [],
  deeds: List<Deed> = [],
  apart: Set<(Device, Id)> = Set(),  // The device had this message, and nothing that it answers.
  held: Set<(Device, Id)> = Set(),
  last_held: Map<(Device, Id), Minute> = Map(),
  last_look: Map<Device, Mailbox> = Map(),
  numbered: Map<(Device, Int), Action> = Map(),
}

// The received messages that references link to this one.
fn Diary.conversation(self, mailbox: Mailbox, id: Id) -> Set<Id> {
  received = @posted.filter(mail => mailbox.has(mail.id))
  var reached = Set.of([id]), size = 0
  while size < reached.size {
    size = reached.size
    for mail in received {
      if reached.has(mail.id) or mail.references.any(other => reached.has(other)) {
        reached.add(mail.id)
        reached.extend(mail.references)
      }
    }
  }

  reached.filter(other => mailbox.has(other))
}

fn Diary.user_did(self, id: Id, is_wanted: fn(Verb) -> Bool) -> Bool {
  @deeds.any(deed => deed.seen.has(id) and is_wanted(deed.verb))
}

// The user muted it, or something that it answers, or another reply to something that it answers
// that was missing then.
fn Diary.user_muted(self, mail: Message) -> Bool {
  (mail.references + [mail.id]).any(id => @user_did(id, verb => verb is :mute))
    or @deeds.any(
      deed => deed.verb is :mute
        and @posted.any(
          other => deed.seen.has(other.id) and other.references.any(id => mail.references.has(id))
        )
    )
}

// It began a conversation on this device that the user never muted.
fn Diary.is_never_muted_side(self, device: Device, mail: Message) -> Bool {
  @apart.has((device, mail.id)) and not @user_muted(mail)
}

fn Diary.expect_nothing_hidden(self, mailbox: Mailbox, now: Minute) {
  inbox = inbox_of(mailbox, now)
  rows = inbox.conversations.flat_map(conversation => conversation)
  expect inbox.unread_count == rows.count(row => row.is_unread)
  for row in rows {
    expect row.is_unread or @user_did(row.message.id, verb => verb is :read)
  }

  for mail in @posted {
    times_shown = rows.count(row => row.message == mail)
    expect times_shown <= if mailbox.has(mail.id) { 1 } else { 0 }
    if times_shown == 1 or not mailbox.has(mail.id) { continue }

    // Only a mute hides a reply that the user hadn't seen, and only if it was on every side.
    is_put_away = @user_did(
      mail.id,
      verb => verb is :archive | :mute or (verb is :snooze(until) and now < until),
    )
    if is_put_away { continue }
    members = @conversation(mailbox, mail.id)
    sides = @posted.filter(other => members.has(other.id))
    expect sides.any(side => @user_muted(side))
    expect not sides.any(side => @is_never_muted_side(mailbox.device, side))
  }
}

fn Diary.expect_nothing_lost(edit self, mailbox: Mailbox) {
  if @last_look.get(mailbox.device) is some(before) {
    expect before.threads.mail.all((id, mail) => mailbox.threads.mail.get(id) == mail)
    expect mailbox.history.log.first_items(before.history.log.size) == before.history.log
  }

  // A number means the same action on every device, for good.
  for action in mailbox.history.log {
    expect @numbered.get_or_insert((action.device, action.number), action.value) == action.value
  }

  @last_look[mailbox.device] = mailbox
}

// The messages that it answers and that reached the server first.
fn Diary.earlier_parents(self, mail: Message) -> List<Id> {
  @posted[..mail.number].map(other => other.id).filter(id => mail.references.has(id))
}

// A reply comes first only if its parent was held at some time since the reply can have set out.
fn Diary.expect_no_overtaking(self, world: World, device: Device) {
  var arrived = Set<Id>()
  for entry in world.hosts[device].node.journal {
    :mail(mail, at) = entry else continue
    for parent in @earlier_parents(mail) {
      expect arrived.has(parent)
        or (@last_held.get((device, parent)) is some(held)
          and held >= at - world.network.faults.delay)
    }

    arrived.add(mail.id)
  }
}

fn Diary.watch(edit self, world: World) {
  for hold in @held { @last_held[hold] = world.now }
  for device in devices {
    mailbox = world.hosts[device].node.mailbox
    for mail in @posted {
      if mailbox.has(mail.id) and not mail.references.any(id => mailbox.has(id)) {
        @apart.add((device, mail.id))
      }
    }

    @expect_nothing_hidden(mailbox, world.now)
    @expect_nothing_lost(mailbox)
    @expect_no_overtaking(world, device)
  }
}

// Replies are to recent mail, or to the next message, so that conversations are often joined. Some
// mail is held from the start, so that its replies come first.
fn Diary.post(edit self, edit world: World, edit rng: random.Rng) {
  number = @posted.size
  references = List.filled_by(rng.below(3), _ => "m{max(number + 1 - rng.below(6), 0)}")
  @posted.push(message("m{number}", references))
  world.post(@posted[number])
  if rng.below(4) == 0 {
    @set_held(edit world, devices[rng.below(3)], "m{number}", true)
  }
}

fn Diary.act(edit self, edit world: World, device: Device, verb: Verb, id: Id) {
  if world.refusal(device, id) is not none { return }
  @deeds.push(Deed { verb, seen: @conversation(world.hosts[device].node.mailbox, id) })
  world.act(device, verb, id)
}

fn Diary.set_held(edit self, edit world: World, device: Device, id: Id, is_held: Bool) {
  if is_held { @held.add((device, id)) } else { @held.swap_remove((device, id)) }
  world.set_held(device, id, is_held)
}

fn watch_bad_day(seed: Int) -> Diary {
  var rng = random.new(seed), diary = Diary {}
  faults = Faults { delay: 1 + rng.below(8), lose: rng.below(50), repeat: rng.below(50) }
  var world = World.new(devices, faults, rng.below(50), seed)
  for _ in 0..120 {
    device = devices[rng.below(3)]
    id = "m{max(diary.posted.size - 1 - rng.below(6), 0)}"
    match rng.below(20) {
      0..=2 => diary.post(edit world, edit rng)
      3 => world.set_online(device, rng.below(3) > 0)
      4 => if rng.below(3) == 0 { world.crash(device) } else { world.restart(device) }
      5 => diary.set_held(edit world, device, id, rng.below(2) == 0)
      6..=8 => diary.act(edit world, device, :mute, id)
      9..=13 => {
        snooze = Verb.snooze(world.now + rng.below(30))
        verbs: List<Verb> = [:archive, :archive, :unarchive, snooze, :unmute, :read, :unread]
        diary.act(edit world, device, verbs[rng.below(verbs.size)], id)
      }
      else => for _ in 0..rng.below(5) {
        world.wait(1)
        diary.watch(world)
      }
    }

    diary.watch(world)
  }

  for device in devices {
    world.restart(device)
    world.set_online(device, true)
  }

  // Only what's held is left waiting, and not the replies to it.
  world.sync()
  diary.watch(world)
  for device in devices {
    for mail in copy diary.posted {
      expect world.hosts[device].node.mailbox.has(mail.id) or diary.held.has((device, mail.id))
      diary.set_held(edit world, device, mail.id, false)
    }
  }

  world.sync()
  diary.watch(world)
  for device in devices {
    mailbox = world.hosts[device].node.mailbox
    expect mailbox.threads.mail.size == diary.posted.size
    expect mailbox.history.log.size == diary.numbered.size
    expect inbox_of(mailbox, world.now) == inbox_of(world.hosts["laptop"].node.mailbox, world.now)
  }

  diary
}

test "no unseen reply is hidden, no mute spreads and nothing is lost, at any minute" (seed: u32) {
  _ = watch_bad_day(seed)
}

// The network alone never puts a reply first, and the test above has to meet such replies.
test "bad days have replies that come before their parents, through holds and late mail" {
  var days_with_held = 0, days_with_late = 0
  for seed in 0..20 {
    diary = watch_bad_day(seed)
    apart = diary.posted.filter(mail => devices.any(device => diary.apart.has((device, mail.id))))
    if apart.any(mail => not diary.earlier_parents(mail).is_empty()) { days_with_held += 1 }
    if apart.any(
      mail => diary.posted[mail.number + 1..].any(later => mail.references.has(later.id))
    ) {
      days_with_late += 1
    }
  }

  expect days_with_held >= 10 and days_with_late >= 10
}
