// Watches every device at every minute of a bad day, while packets are in flight and devices crash.
// It judges their inboxes by its own diary of what the user did, and not by their records of it.
import random
import ./actions { Action, Device, Minute, Verb }
import ./inbox { inbox_of }
import ./mailbox { Mailbox }
import ./network { Faults }
import ./samples { message }
import ./threads { Id, Message }
import ./world { World }

const devices: List<Device> = ["laptop", "phone", "tablet"]

// `seen` is the conversation as the device had it.
data Deed { verb: Verb, seen: Set<Id> }

data Diary {
  posted: List<Message> = [],
  deeds: List<Deed> = [],
  apart: Set<(Device, Id)> = Set(),  // The device had this message, and nothing that it answers.
  last_look: Map<Device, Mailbox> = Map(),
  numbered: Map<(Device, Int), Action> = Map(),
}

// The received messages that references link to this one.
fn Diary.conversation(self, mailbox: Mailbox, id: Id) -> Set<Id> {
  received = @posted.filter(mail => mailbox.has(mail.id))
  var reached = Set.of([id]), size = 0
  while size < reached.size {
    size = reached.size
    for mail in received {
      if reached.has(mail.id) or mail.references.any(other => reached.has(other)) {
        reached.add(mail.id)
        reached.extend(mail.references)
      }
    }
  }

  reached.filter(other => mailbox.has(other))
}

fn Diary.user_did(self, id: Id, is_wanted: fn(Verb) -> Bool) -> Bool {
  @deeds.any(deed => deed.seen.has(id) and is_wanted(deed.verb))
}

// The user muted it, or something that it answers, or another reply to something that it answers
// that was missing then.
fn Diary.user_muted(self, mail: Message) -> Bool {
  (mail.references + [mail.id]).any(id => @user_did(id, verb => verb is :mute))
    or @deeds.any(
      deed => deed.verb is :mute
        and @posted.any(
          other => deed.seen.has(other.id) and other.references.any(id => mail.references.has(id))
        )
    )
}

// It began a conversation on this device that the user never muted.
fn Diary.is_never_muted_side(self, device: Device, mail: Message) -> Bool {
  @apart.has((device, mail.id)) and not @user_muted(mail)
}

fn Diary.expect_nothing_hidden(self, mailbox: Mailbox, now: Minute) {
  inbox = inbox_of(mailbox, now)
  rows = inbox.conversations.flat_map(conversation => conversation)
  expect inbox.unread_count == rows.count(row => row.is_unread)
  for row in rows {
    expect row.is_unread or @user_did(row.message.id, verb => verb is :read)
  }

  for mail in @posted {
    times_shown = rows.count(row => row.message == mail)
    expect times_shown <= if mailbox.has(mail.id) { 1 } else { 0 }
    if times_shown == 1 or not mailbox.has(mail.id) { continue }

    // Only a mute hides a reply that the user hadn't seen, and only if it was on every side.
    is_put_away = @user_did(
      mail.id,
      verb => verb is :archive | :mute or (verb is :snooze(until) and now < until),
    )
    if is_put_away { continue }
    members = @conversation(mailbox, mail.id)
    sides = @posted.filter(other => members.has(other.id))
    expect sides.any(side => @user_muted(side))
    expect not sides.any(side => @is_never_muted_side(mailbox.device, side))
  }
}

fn Diary.expect_nothing_lost(edit self, mailbox: Mailbox) {
  if @last_look.get(mailbox.device) is some(before) {
    expect before.threads.mail.all((id, mail) => mailbox.threads.mail.get(id) == mail)
    expect mailbox.history.log.first_items(before.history.log.size) == before.history.log
  }

  // A number means the same action on every device, for good.
  for action in mailbox.history.log {
    expect @numbered.get_or_insert((action.device, action.number), action.value) == action.value
  }

  @last_look[mailbox.device] = mailbox
}

fn Diary.watch(edit self, world: World) {
  for device in devices {
    mailbox = world.hosts[device].node.mailbox
    for mail in @posted {
      if mailbox.has(mail.id) and not mail.references.any(id => mailbox.has(id)) {
        @apart.add((device, mail.id))
      }
    }

    @expect_nothing_hidden(mailbox, world.now)
    @expect_nothing_lost(mailbox)
  }
}

// Replies are to recent mail, or to the next message, so that conversations are often joined.
fn Diary.post(edit self, edit world: World, edit rng: random.Rng) {
  number = @posted.size
  references = List.filled_by(rng.below(3), _ => "m{max(number + 1 - rng.below(6), 0)}")
  @posted.push(message("m{number}", references))
  world.post(@posted[number])
}

fn Diary.act(edit self, edit world: World, device: Device, verb: Verb, id: Id) {
  if world.refusal(device, id) is not none { return }
  @deeds.push(Deed { verb, seen: @conversation(world.hosts[device].node.mailbox, id) })
  world.act(device, verb, id)
}

test "no unseen reply is hidden, no mute spreads and nothing is lost, at any minute" (seed: u32) {
  var rng = random.new(seed), diary = Diary {}
  faults = Faults { delay: 1 + rng.below(8), lose: rng.below(50), repeat: rng.below(50) }
  var world = World.new(devices, faults, rng.below(50), seed)
  for _ in 0..120 {
    device = devices[rng.below(3)]
    id = "m{max(diary.posted.size - 1 - rng.below(6), 0)}"
    match rng.below(20) {
      0..=2 => diary.post(edit world, edit rng)
      3 => world.set_online(device, rng.below(3) > 0)
      4 => if rng.below(3) == 0 { world.crash(device) } else { world.restart(device) }
      5 => world.set_held(device, id, rng.below(2) == 0)
      6..=8 => diary.act(edit world, device, :mute, id)
      9..=13 => {
        snooze = Verb.snooze(world.now + rng.below(30))
        verbs: List<Verb> = [:archive, :archive, :unarchive, snooze, :unmute, :read, :unread]
        diary.act(edit world, device, verbs[rng.below(verbs.size)], id)
      }
      else => for _ in 0..rng.below(5) {
        world.wait(1)
        diary.watch(world)
      }
    }

    diary.watch(world)
  }

  for device in devices {
    world.restart(device)
    world.set_online(device, true)
    for mail in diary.posted { world.set_held(device, mail.id, false) }
  }

  world.sync()
  diary.watch(world)
  for device in devices {
    mailbox = world.hosts[device].node.mailbox
    expect mailbox.threads.mail.size == diary.posted.size
    expect mailbox.history.log.size == diary.numbered.size
    expect inbox_of(mailbox, world.now) == inbox_of(world.hosts["laptop"].node.mailbox, world.now)
  }
}
