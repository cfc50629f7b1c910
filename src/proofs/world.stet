// Devices only gain mail and actions, so what was true of them stays true.
part of world

spec fn is_fresh(host: Host, device: Device) -> Bool {
  host.node.mailbox.device == device
    and host.node.mailbox.threads.mail.is_empty()
    and host.node.mailbox.history.log.is_empty()
    and host.undelivered.is_empty()
    and host.held.is_empty()
    and every peer: Device, other: Device { host.node.progress_of(peer).count(other) == 0 }
}

proof fn follow_on(first: Map<Device, Host>, second: Map<Device, Host>, third: Map<Device, Host>) {
  require all_follow(second, first), all_follow(third, second)

  claim all_follow(third, first)
}

proof fn still_true(
  before: Map<Device, Host>,
  after: Map<Device, Host>,
  posted: [Message],
  posted_after: [Message],
) {
  require all_follow(after, before)
  require posted.size <= posted_after.size, identical(posted_after[..posted.size], posted)

  claim every packet: Packet {
    if is_genuine(packet, before, posted) { is_genuine(packet, after, posted_after) }
  }

  claim every node: Node {
    if has_only_real(node, before, posted) { has_only_real(node, after, posted_after) }
  }

  claim every node: Node {
    if expects_no_more(node, before) { expects_no_more(node, after) }
  }

  prove every message in posted { posted_after.has(message) }

  later_mail_is_not_awaited(posted, posted_after)
  prove every to: Device, request: Request {
    if request is :mail(_) and is_genuine_request(to, request, before, posted) {
      is_genuine_request(to, request, after, posted_after)
    }
  }

  prove every action: Frozen<Action> {
    if is_saved_by_author(action, before) { is_saved_by_author(action, after) }
  }

  prove every device: Device, progress: Progress {
    if has_reached(device, progress, before) { has_reached(device, progress, after) }
  }
}

proof fn later_mail_is_not_awaited(posted: [Message], posted_after: [Message]) {
  require posted.size <= posted_after.size, identical(posted_after[..posted.size], posted)

  claim if is_well_numbered(posted_after) {
    is_well_numbered(posted) and every reply in posted, parent in posted_after {
      if must_follow(reply, parent) { posted.has(parent) }
    }
  }
}

proof fn one_host_changed(
  before: Map<Device, Host>,
  after: Map<Device, Host>,
  device: Device,
  posted: [Message],
) {
  require are_sound(before, posted), before.has(device), after.has(device)
  require every other: Device {
    other == device or identical(after.get(other), before.get(other))
  }

  require after[device].node.follows(before[device].node), is_sound(after[device], before, posted)
  require every id in before[device].ever_held { after[device].ever_held.has(id) }

  claim are_sound(after, posted) and all_follow(after, before)
  claim every packet: Packet {
    if is_genuine(packet, before, posted) { is_genuine(packet, after, posted) }
  }

  still_true(before, after, posted, posted)
}

// What a peer says of itself is safe to believe.
proof fn may_note(
  before: Node,
  after: Node,
  peer: Device,
  progress: Progress,
  hosts: Map<Device, Host>,
) {
  require expects_no_more(before, hosts), has_reached(peer, progress, hosts)
  require after.noted(before, peer, progress)

  claim expects_no_more(after, hosts)
}

proof fn part_is_real(cut: Node, whole: Node, hosts: Map<Device, Host>, posted: [Message]) {
  require whole.follows(cut), has_only_real(whole, hosts, posted)

  claim has_only_real(cut, hosts, posted)
}

proof fn still_loses_no_mail(before: Host, after: Host, posted: [Message]) {
  require loses_no_mail(before, posted), after.node.follows(before.node)
  require identical(after.undelivered, before.undelivered)

  claim loses_no_mail(after, posted)
}

proof fn queued_mail_is_kept(before: Host, after: Host, posted: [Message], message: Message) {
  require loses_no_mail(before, posted), identical(after.node, before.node)
  require every id: Id {
    after.undelivered.get(id)
      == if id == message.id { some(message) } else { before.undelivered.get(id) }
  }

  claim loses_no_mail(after, posted + [message])
}

proof fn more_holds_do_no_harm(
  mail: Map<Id, Message>,
  before: [Id],
  after: [Id],
  posted: [Message],
) {
  require has_no_early_reply(mail, before, posted), every id in before { after.has(id) }

  claim has_no_early_reply(mail, after, posted)
}

proof fn still_has_no_early_reply(before: Host, after: Host, request: Request, posted: [Message]) {
  require has_no_early_reply(before.node.mailbox.threads.mail, before.ever_held, posted)
  require after.node.mailbox.has_all_of(before.node.mailbox)
  require match request {
    :mail(batch) => is_complete(batch, before, posted)
      and took_in_order(after.node.mailbox, before.node.mailbox, batch)
    :offer(_, _) => every id, message in after.node.mailbox.threads.mail {
      before.node.mailbox.threads.mail.get(id) == message
    }
  }

  claim has_no_early_reply(after.node.mailbox.threads.mail, before.ever_held, posted)

  spec had = before.node.mailbox.threads.mail
  spec has = after.node.mailbox.threads.mail
  prove every id: Id {
    if had.has(id) { has.has(id) }
  }

  if is_well_numbered(posted) {
    prove every id, reply in has {
      every parent in posted {
        if must_follow(reply, parent) { has.has(parent.id) or before.ever_held.has(parent.id) }
      }
    } by {
      if had.get(id) != reply and request is :mail(batch) {
        prove if batch.has(parent) { has.has(parent.id) }
      }
    }
  }
}

// What the server sends has all that the device lacks, apart from what's held.
proof fn unheld_mail_is_whole(host: Host, mail: [Message], posted: [Message]) {
  require loses_no_mail(host, posted), every id in host.held { host.ever_held.has(id) }
  require every message in mail { posted.has(message) }
  require every id, message in host.undelivered { host.held.has(id) or mail.has(message) }

  claim if is_well_numbered(posted) {
    have_distinct_ids(mail) and every parent in posted {
      mail.has(parent) or host.node.mailbox.has(parent.id) or host.ever_held.has(parent.id)
    }
  }
}

// A batch needn't bring what's held.
proof fn still_complete(batch: [Message], rest: [Message], host: Host, posted: [Message]) {
  require is_complete(batch, host, posted), every id in host.held { host.ever_held.has(id) }
  require every message: Message {
    rest.has(message) == (batch.has(message) and not host.held.has(message.id))
  }

  claim is_complete(rest, host, posted)
}

// A number is never used twice, even after a crash: on any two devices, it names the same action.
pub proof fn numbers_are_never_reused(
  world: World,
  first: Device,
  second: Device,
  a: Frozen<Action>,
  b: Frozen<Action>,
) {
  require world.hosts.has(first), world.mailbox_of(first).history.knows(a)
  require world.hosts.has(second), world.mailbox_of(second).history.knows(b)
  require a.device == b.device, a.number == b.number

  claim identical(a, b)

  prove is_saved_by_author(a, world.hosts) and is_saved_by_author(b, world.hosts)

  // Both are in their author's log, where a number names just one action.
  numbers_are_unique(world.mailbox_of(a.device).history, a, b)
}

spec fn World.mailbox_of(self, device: Device) -> Mailbox {
  require @hosts.has(device)

  @hosts[device].node.mailbox
}

// After a sync, a connected device has every action that another connected one has.
pub proof fn actions_get_through(world: World, from: Device, to: Device) {
  require world.is_settled(), world.hosts.has(from), world.hosts.has(to)
  require world.hosts[from].is_connected(), world.hosts[to].is_connected()

  claim world.mailbox_of(to).history.knows_all_of(world.mailbox_of(from).history)

  spec sender = world.mailbox_of(from).history
  spec receiver = world.mailbox_of(to).history
  prove has_reached(to, world.hosts[from].node.progress_of(to), world.hosts)
  prove receiver.progress.covers(sender.progress)
  prove every action in sender.log, own in receiver.log {
    if own.device == action.device and own.number == action.number { identical(own, action) }
  } by {
    numbers_are_never_reused(world, to, from, own, action)
  }

  prove every action in sender.log {
    any own in receiver.log { own.device == action.device and own.number == action.number }
  }
}

// After a sync, a connected device has every message that isn't held for it.
pub proof fn mail_gets_through(world: World, device: Device) {
  require world.is_settled(), world.hosts.has(device), world.hosts[device].is_connected()

  claim every message in world.posted {
    world.hosts[device].held.has(message.id) or world.mailbox_of(device).has(message.id)
  }
}

// At any time, a device that has a reply has each message that it answers, if that reached the
// server first and was never held for the device.
pub proof fn no_reply_overtakes(world: World, device: Device, first: Int, second: Int) {
  require world.hosts.has(device), is_well_numbered(world.posted)
  require 0 <= first < second < world.posted.size
  require world.posted[second].references.has(world.posted[first].id)
  require world.mailbox_of(device).has(world.posted[second].id)
  require not world.hosts[device].ever_held.has(world.posted[first].id)

  claim world.mailbox_of(device).has(world.posted[first].id)

  spec reply = world.posted[second]
  spec mail = world.mailbox_of(device).threads.mail
  prove world.posted.has(mail[reply.id]) and mail[reply.id].id == reply.id

  // Every step of the world keeps this true of each device.
  prove has_no_early_reply(mail, world.hosts[device].ever_held, world.posted)
}

spec fn World.has_distinct_ids(self) -> Bool { have_distinct_ids(@posted) }

// After a sync, connected devices for which nothing is held show the same messages, read marks and
// count. That two messages never have the same id is up to the script.
pub proof fn devices_agree(world: World, a: Device, b: Device) {
  require world.is_settled(), world.hosts.has(a), world.hosts.has(b)
  require world.hosts[a].is_connected(), world.hosts[a].held.is_empty()
  require world.hosts[b].is_connected(), world.hosts[b].held.is_empty()
  require world.has_distinct_ids()

  claim world.mailbox_of(a).is_level_with(world.mailbox_of(b))
  claim inbox_of(world.mailbox_of(a), world.now)
    .has_rows_of(inbox_of(world.mailbox_of(b), world.now))
  claim inbox_of(world.mailbox_of(a), world.now).unread_count
    == inbox_of(world.mailbox_of(b), world.now).unread_count

  actions_get_through(world, a, b)
  actions_get_through(world, b, a)
  same_mail(world, a, b)
  same_mail(world, b, a)
  same_inbox(world.mailbox_of(a), world.mailbox_of(b), world.now)
}

proof fn same_mail(world: World, a: Device, b: Device) {
  require world.is_settled(), world.hosts.has(a), world.hosts.has(b)
  require world.hosts[b].is_connected(), world.hosts[b].held.is_empty(), world.has_distinct_ids()

  claim every id, message in world.mailbox_of(a).threads.mail {
    world.mailbox_of(b).threads.mail.get(id) == message
  } by {
    mail_gets_through(world, b)
    prove message.id == id and world.posted.has(message)
    prove world.posted.has(world.mailbox_of(b).threads.mail[id])
  }
}
