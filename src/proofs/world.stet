// Devices only gain mail and actions, so what was true of them stays true.
part of world

spec fn is_fresh(host: Host, device: Device) -> Bool {
  host.node.mailbox.device == device
    and host.node.mailbox.threads.mail.is_empty()
    and host.node.mailbox.history.log.is_empty()
    and host.undelivered.is_empty()
    and every peer: Device, other: Device { host.node.progress_of(peer).count(other) == 0 }
}

proof fn follow_on(first: Map<Device, Host>, second: Map<Device, Host>, third: Map<Device, Host>) {
  require all_follow(second, first), all_follow(third, second)

  claim all_follow(third, first)
}

proof fn still_true(
  before: Map<Device, Host>,
  after: Map<Device, Host>,
  posted: [Message],
  posted_after: [Message],
) {
  require all_follow(after, before), every message in posted { posted_after.has(message) }

  claim every packet: Packet {
    if is_genuine(packet, before, posted) { is_genuine(packet, after, posted_after) }
  }

  claim every node: Node {
    if has_only_real(node, before, posted) { has_only_real(node, after, posted_after) }
  }

  claim every node: Node {
    if expects_no_more(node, before) { expects_no_more(node, after) }
  }

  prove every action: Frozen<Action> {
    if is_saved_by_author(action, before) { is_saved_by_author(action, after) }
  }

  prove every device: Device, progress: Progress {
    if has_reached(device, progress, before) { has_reached(device, progress, after) }
  }
}

proof fn one_host_changed(
  before: Map<Device, Host>,
  after: Map<Device, Host>,
  device: Device,
  posted: [Message],
) {
  require are_sound(before, posted), before.has(device), after.has(device)
  require every other: Device {
    other == device or identical(after.get(other), before.get(other))
  }

  require after[device].node.follows(before[device].node), is_sound(after[device], before, posted)

  claim are_sound(after, posted) and all_follow(after, before)
  claim every packet: Packet {
    if is_genuine(packet, before, posted) { is_genuine(packet, after, posted) }
  }

  still_true(before, after, posted, posted)
}

// What a peer says of itself is safe to believe.
proof fn may_note(
  before: Node,
  after: Node,
  peer: Device,
  progress: Progress,
  hosts: Map<Device, Host>,
) {
  require expects_no_more(before, hosts), has_reached(peer, progress, hosts)
  require after.noted(before, peer, progress)

  claim expects_no_more(after, hosts)
}

proof fn part_is_real(cut: Node, whole: Node, hosts: Map<Device, Host>, posted: [Message]) {
  require whole.follows(cut), has_only_real(whole, hosts, posted)

  claim has_only_real(cut, hosts, posted)
}

proof fn still_loses_no_mail(before: Host, after: Host, posted: [Message]) {
  require loses_no_mail(before, posted), after.node.follows(before.node)
  require identical(after.undelivered, before.undelivered)

  claim loses_no_mail(after, posted)
}
