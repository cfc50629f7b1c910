// A mail server and a user's devices, on a simulated network and clock.
//
// Packets go out in rounds. Each round sends all that hasn't been acknowledged, from the server to
// each device and from each device to each other one, if both ends are connected. Mail goes in
// batches, so that no reply overtakes its parent.
part proofs/world

import random
import ./actions { Action, Device, Minute, Progress, Verb }
import ./batches { batches_of, have_distinct_ids, is_oldest_first, must_follow }
import ./history { numbers_are_unique }
import ./inbox { inbox_of, same_inbox }
import ./mailbox { Mailbox }
import ./network { Faults, Network, Percent }
import ./node { Intent, Node, Offer, cut_lies_between, is_carried_out, took_in_order }
import ./refusals { Refusal }
import ./threads { Id, Message }
import ./undo { Choice, find_choice, is_chosen }

pub type Host {
  pub readonly node: Node,
  pub readonly is_running: Bool = true,
  pub readonly is_online: Bool = true,
  // These two belong to the mail server, which never crashes.
  undelivered: Map<Id, Message> = Map(),
  held: Set<Id> = Set(),
  ever_held: ProofOnly<List<Id>> = proof_only([]),  // A release takes nothing out of this.
}

fn Host.is_connected(self) -> Bool { @is_running and @is_online }

fn Host.without_held(self, mail: [Message]) -> List<Message> {
  claim every message: Message {
    result.has(message) == (mail.has(message) and not @held.has(message.id))
  }

  claim if is_oldest_first(mail) { is_oldest_first(result) }

  mail.filter(message => not @held.has(message.id))
}

// Loses all but the first entries of the journal.
fn Host.reboot(edit self, saved: Size) {
  proved require @node.checkpoint_size <= saved <= @node.journal.size

  claim identical(self, Host { ..old self, node: @node })
  claim @node.mailbox.device == old @node.mailbox.device
  claim identical(@node.journal, (old @node.journal)[..saved])
  claim every peer: Device, device: Device { @node.progress_of(peer).count(device) == 0 }

  @node.restart(saved)
}

// A device saves what a request brings, and then answers with a receipt.
type Request = mail(batch: List<Message>) | offer(from: Device, Frozen<Offer>)

type Packet =
  | request(to: Device, Request)
  | mail_receipt(from: Device, List<Id>)
  | offer_receipt(from: Device, to: Device, Progress)

pub type World {
  pub readonly hosts: Map<Device, Host>,
  pub readonly network: Network<Packet>,
  pub readonly now: Minute = 0,
  pub readonly crash_count: Int = 0,
  next_round: Minute = 0,
  crash_chance: Percent,
  rng: random.Rng,
  posted: ProofOnly<List<Message>> = proof_only([]),
}
  claim are_sound(@hosts, @posted)
  claim every packet in @network.packets() { is_genuine(packet, @hosts, @posted) }
  // No step takes mail or an action from a device, even if it crashes.
  claim every method { all_follow(@hosts, old @hosts) }

spec fn are_sound(hosts: Map<Device, Host>, posted: [Message]) -> Bool {
  every device, host in hosts {
    host.node.mailbox.device == device and is_sound(host, hosts, posted)
  }
}

spec fn is_sound(host: Host, hosts: Map<Device, Host>, posted: [Message]) -> Bool {
  has_only_real(host.node, hosts, posted)
    and expects_no_more(host.node, hosts)
    and loses_no_mail(host, posted)
    and (every id in host.held { host.ever_held.has(id) })
    and has_no_early_reply(host.node.mailbox.threads.mail, host.ever_held, posted)
}

// Each of its messages was posted, and each action is saved on the device that numbered it.
spec fn has_only_real(node: Node, hosts: Map<Device, Host>, posted: [Message]) -> Bool {
  (every _, message in node.mailbox.threads.mail { posted.has(message) })
    and every action in node.mailbox.history.log {
      action.device == node.mailbox.device or is_saved_by_author(action, hosts)
    }
}

spec fn is_saved_by_author(action: Frozen<Action>, hosts: Map<Device, Host>) -> Bool {
  hosts.get(action.device) is some(author) and author.node.mailbox.history.knows(action)
}

// It never takes a peer to have an action that the peer lacks.
spec fn expects_no_more(node: Node, hosts: Map<Device, Host>) -> Bool {
  every peer, _ in hosts { has_reached(peer, node.progress_of(peer), hosts) }
}

spec fn has_reached(device: Device, progress: Progress, hosts: Map<Device, Host>) -> Bool {
  hosts.get(device) is some(host) and host.node.mailbox.history.progress.covers(progress)
}

// The server keeps each message until this device has saved it.
spec fn loses_no_mail(host: Host, posted: [Message]) -> Bool {
  (every id, message in host.undelivered { message.id == id and posted.has(message) })
    and every message in posted {
      host.undelivered.has(message.id) or host.node.mailbox.has(message.id)
    }
}

// No two have the same id, and their numbers rise. That's up to the script.
spec fn is_well_numbered(posted: [Message]) -> Bool {
  have_distinct_ids(posted)
    and every later in 0..posted.size, at in 0..later { posted[at].number < posted[later].number }
}

// This mail has each message that one of its replies has to follow, unless that has been held.
spec fn has_no_early_reply(mail: Map<Id, Message>, ever_held: [Id], posted: [Message]) -> Bool {
  if is_well_numbered(posted) {
    every _, reply in mail {
      every parent in posted {
        if must_follow(reply, parent) { mail.has(parent.id) or ever_held.has(parent.id) }
      }
    }
  }
}

// The batch brings whatever else its replies have to follow.
spec fn is_complete(batch: [Message], host: Host, posted: [Message]) -> Bool {
  if is_well_numbered(posted) {
    every reply in batch, parent in posted {
      if must_follow(reply, parent) {
        batch.has(parent) or host.node.mailbox.has(parent.id) or host.ever_held.has(parent.id)
      }
    }
  }
}

// What a packet says is true, however late it arrives.
spec fn is_genuine(packet: Packet, hosts: Map<Device, Host>, posted: [Message]) -> Bool {
  match packet {
    :request(to, request) => is_genuine_request(to, request, hosts, posted)
    :mail_receipt(from, ids) => hosts.get(from) is some(host)
      and every id in ids { host.node.mailbox.has(id) }
    :offer_receipt(from, _, progress) => has_reached(from, progress, hosts)
  }
}

spec fn is_genuine_request(
  to: Device,
  request: Request,
  hosts: Map<Device, Host>,
  posted: [Message],
) -> Bool {
  match request {
    :mail(batch) => (every message in batch { posted.has(message) })
      and is_oldest_first(batch)
      and hosts.get(to) is some(host)
      and is_complete(batch, host, posted)
    :offer(from, offer) => has_reached(from, offer.progress, hosts)
      and every action in offer.actions { is_saved_by_author(action, hosts) }
  }
}

spec fn all_follow(after: Map<Device, Host>, before: Map<Device, Host>) -> Bool {
  (every device, _ in after { before.has(device) }) and every device, host in before {
    after.get(device) is some(later)
      and later.node.follows(host.node)
      and every id in host.ever_held { later.ever_held.has(id) }
  }
}

// `crash_chance` is how often a device crashes while it's saving what a packet brought.
pub fn World.new(devices: [Device], faults: Faults, crash_chance: Percent, seed: Int) -> World {
  var hosts = Map<Device, Host>()
  for device in devices {
    invariant every name, host in hosts { is_fresh(host, name) }

    hosts[device] = Host { node: Node.start(device, []) }
  }

  World {
    hosts,
    network: Network.new<Packet>(faults, random.stream(seed, 0)),
    crash_chance,
    rng: random.stream(seed, 1),
  }
}

// A message reaches the mail server.
pub fn World.post(edit self, message: Message) {
  claim @posted == old @posted + [message]

  queue_for_all(edit @hosts, message)
  @posted = proof_only(@posted + [message])
  proof still_true(old @hosts, @hosts, old @posted, @posted)
  prove every device, host in @hosts { loses_no_mail(host, @posted) } by {
    queued_mail_is_kept((old @hosts)[device], host, old @posted, message)
  }
}

fn queue_for_all(edit hosts: Map<Device, Host>, message: Message) {
  claim every device: Device { hosts.has(device) == (old hosts).has(device) }
  claim every device, host in hosts {
    identical(host, Host { ..(old hosts)[device], undelivered: host.undelivered })
      and every id: Id {
        host.undelivered.get(id)
          == if id == message.id { some(message) } else { (old hosts)[device].undelivered.get(id) }
      }
  }

  for _, edit host in hosts { host.undelivered[message.id] = message }
}

// Why the user can't use this device.
pub fn World.refusal(self, device: Device) -> Refusal? {
  if @hosts[device].is_running { none } else { :crashed }
}

// Why the user can't see this message's conversation on the device, or act on it.
pub fn World.refusal_about(self, device: Device, id: Id) -> Refusal? {
  if @refusal(device) is some(refusal) { return refusal }
  if @hosts[device].node.mailbox.has(id) { none } else { :not_received(id) }
}

pub fn World.act(edit self, device: Device, verb: Verb, id: Id) {
  claim fails
    == (not (old @hosts)[device].is_running or not (old @hosts)[device].node.mailbox.has(id))
  claim if succeeds {
    spec log = @hosts[device].node.mailbox.history.log
    log.size > (old @hosts)[device].node.mailbox.history.log.size
      and log.last() is some(action)
      and action.verb == verb
      and action.covers.has(id)
  }

  if @refusal_about(device, id) is some(refusal) { fail refusal }
  @perform(device, :act(verb, id))
}

pub fn World.silence(edit self, device: Device, sender: Str) {
  claim fails == not (old @hosts)[device].is_running
  claim if succeeds {
    @hosts[device].node.mailbox.history.has_silenced(sender)
  } else {
    identical(self, old self)
  }

  if @refusal(device) is some(refusal) { fail refusal }
  @perform(device, :silence(sender))
}

// Returns the action that was taken back.
pub fn World.undo(edit self, device: Device, choice: Choice) -> ignorable Frozen<Action> {
  claim if fails { identical(self, old self) }
  claim if succeeds {
    spec before = (old @hosts)[device].node.mailbox
    any at, action in before.history.log {
      identical(result, action)
        and is_chosen(before, choice, at)
        and @hosts[device].node.mailbox.history.has_undone_just(at, before.history)
    }
  }

  if @refusal(device) is some(refusal) { fail refusal }
  at = find_choice(@hosts[device].node.mailbox, choice)
  @perform(device, :undo(at))
  @hosts[device].node.mailbox.history.log[at]
}

fn World.perform(edit self, device: Device, intent: Intent) {
  claim is_carried_out(
    intent,
    (old @hosts)[device].node.mailbox.history,
    @hosts[device].node.mailbox.history,
  )

  @hosts[device].node.perform(intent, @now)
  proof one_host_changed(old @hosts, @hosts, device, @posted)
}

pub fn World.set_online(edit self, device: Device, is_online: Bool) {
  @hosts[device].is_online = is_online
  proof one_host_changed(old @hosts, @hosts, device, @posted)
}

// A held message is delayed for that device until it's released.
pub fn World.set_held(edit self, device: Device, id: Id, is_held: Bool) {
  edit host = @hosts[device]
  if is_held {
    host.held.add(id)
    host.ever_held = proof_only(host.ever_held + [id])
  } else {
    host.held.swap_remove(id)
  }

  prove every other in host.held { host.ever_held.has(other) }
  proof more_holds_do_no_harm(
    host.node.mailbox.threads.mail,
    (old @hosts)[device].ever_held,
    host.ever_held,
    @posted,
  )
  proof one_host_changed(old @hosts, @hosts, device, @posted)
}

pub fn World.crash(edit self, device: Device) {
  edit host = @hosts[device]
  if not host.is_running { return }
  host.reboot(host.node.journal.size)
  proof cut_lies_between((old @hosts)[device].node, host.node, (old @hosts)[device].node)
  prove identical(host.node.journal, (old @hosts)[device].node.journal)
  prove identical(host.node.mailbox, (old @hosts)[device].node.mailbox)
  prove expects_no_more(host.node, old @hosts)
  host.is_running = false
  @crash_count += 1
  proof one_host_changed(old @hosts, @hosts, device, @posted)
}

pub fn World.restart(edit self, device: Device) {
  @hosts[device].is_running = true
  proof one_host_changed(old @hosts, @hosts, device, @posted)
}

pub fn World.wait(edit self, minutes: Size) {
  end = @now + minutes
  while @next_event() is some(at) and at <= end {
    spec before = @hosts
    @run_minute(at)
    proof follow_on(old @hosts, before, @hosts)
  }

  @now = end
}

// Waits until the connected devices have all that they can get.
pub fn World.sync(edit self) {
  claim @is_settled()

  while @next_event() is some(at) {
    spec before = @hosts
    @run_minute(at)
    proof follow_on(old @hosts, before, @hosts)
  }
}

// There's no mail to send to a connected device, and none of them has news for another.
spec fn World.is_settled(self) -> Bool { @has_sent_all_mail() and @has_shared_all_news() }

spec fn World.has_sent_all_mail(self) -> Bool {
  every _, host in @hosts {
    if host.is_connected() {
      every id, _ in host.undelivered { host.held.has(id) }
    }
  }
}

spec fn World.has_shared_all_news(self) -> Bool {
  every from, sender in @hosts {
    every to, host in @hosts {
      if from != to and sender.is_connected() and host.is_connected() {
        not sender.node.has_news_for(to)
      }
    }
  }
}

// When the next packet is sent or arrives, so that quiet times cost nothing.
fn World.next_event(self) -> Minute? {
  claim if result is none { @is_settled() }

  arrival = @network.next_arrival()
  if not @has_mail_to_send() and @offers_to_send().is_empty() { return arrival }
  round = max(@next_round, @now)
  if arrival is some(at) { min(at, round) } else { round }
}

fn World.has_mail_to_send(self) -> Bool {
  claim result == not @has_sent_all_mail()

  @hosts.any(
    (_, host) => host.is_connected() and host.undelivered.any((id, _) => not host.held.has(id))
  )
}

fn World.mail_to_send(self) -> List<Packet> {
  claim every packet in result { is_genuine(packet, @hosts, @posted) }

  var packets = List<Packet>()
  for device, host in @hosts {
    if not host.is_connected() { continue }
    for batch in take @batches_for(device) { packets.push(:request(device, :mail(batch))) }
  }

  packets
}

fn World.batches_for(self, device: Device) -> List<List<Message>> {
  claim every batch in result { is_genuine_request(device, :mail(batch), @hosts, @posted) }

  host = @hosts[device]
  mail = host.without_held(host.undelivered.values())
  prove every message in mail { @posted.has(message) }
  proof unheld_mail_is_whole(host, mail, @posted)
  batches_of(mail)
}

// Each sender, and the peer that it has news for.
fn World.offers_to_send(self) -> List<(Device, Device)> {
  claim if result.is_empty() { @has_shared_all_news() }

  connected = @hosts.keys().filter(device => @hosts[device].is_connected())
  prove every device, host in @hosts {
    if host.is_connected() { connected.has(device) }
  }

  pairs = connected.flat_map(
    from => connected
      .filter(to => to != from and @hosts[from].node.has_news_for(to))
      .map(to => (from, to))
  )
  prove every from in connected, to in connected {
    if to != from and @hosts[from].node.has_news_for(to) { not pairs.is_empty() }
  } by {
    prove connected.filter(peer => peer != from and @hosts[from].node.has_news_for(peer)).has(to)
  }

  pairs
}

fn World.run_minute(edit self, at: Minute) {
  @now = at
  while @network.take_arrival(at) is some(packet) {
    spec before = @hosts
    @deliver(packet)
    proof follow_on(old @hosts, before, @hosts)
  }

  if at < @next_round { return }

  packets = @round()
  for packet in packets { @network.send(packet, at) }
  if not packets.is_empty() { @next_round = at + @network.faults.delay }
}

fn World.round(self) -> List<Packet> {
  claim every packet in result { is_genuine(packet, @hosts, @posted) }

  var packets = @mail_to_send()
  for (from, to) in @offers_to_send() {
    packets.push(:request(to, :offer(from, Frozen.of(@hosts[from].node.offer_for(to)))))
  }

  packets
}

// A packet for a device that isn't connected is dropped. A message that has been held since it set
// out is left out of its batch, and its replies go on without it.
fn World.deliver(edit self, packet: Packet) {
  proved require is_genuine(packet, @hosts, @posted)

  match packet {
    :request(to, :mail(batch)) => {
      rest = @hosts[to].without_held(batch)
      proof still_complete(batch, rest, @hosts[to], @posted)
      if not rest.is_empty() { @handle(to, :mail(rest)) }
    }
    :request(to, request) => @handle(to, request)
    :mail_receipt(from, ids) => {
      for id in ids { _ = @hosts[from].undelivered.swap_remove(id) }
      proof one_host_changed(old @hosts, @hosts, from, @posted)
    }
    :offer_receipt(from, to, progress) => if @hosts[to].is_connected() {
      @hosts[to].node.note_progress(from, progress)
      proof may_note((old @hosts)[to].node, @hosts[to].node, from, progress, old @hosts)
      proof one_host_changed(old @hosts, @hosts, to, @posted)
    }
  }
}

// Sends the device's reply, unless it crashes first. Then none, some or all of what it was saving
// has reached its journal, and it starts again at once.
fn World.handle(edit self, device: Device, request: Request) {
  proved require is_genuine_request(device, request, @hosts, @posted)

  edit host = @hosts[device]
  if not host.is_connected() { return }

  size_before = host.node.journal.size
  reply: Packet = match request {
    :mail(batch) => {
      host.node.receive_all(batch, @now)
      :mail_receipt(device, batch.map(message => message.id))
    }
    :offer(from, offer) => {
      progress = host.node.accept(from, offer.value)
      proof may_note((old @hosts)[device].node, host.node, from, offer.progress, old @hosts)
      :offer_receipt(device, from, progress)
    }
  }

  spec whole = host.node
  prove whole.follows((old @hosts)[device].node)
  prove has_only_real(whole, old @hosts, @posted) and expects_no_more(whole, old @hosts)
  written = host.node.journal.size - size_before
  if written > 0 and @rng.below(100) < @crash_chance {
    host.reboot(size_before + @rng.below(written + 1))
    proof cut_lies_between((old @hosts)[device].node, host.node, whole)
    proof part_is_real(host.node, whole, old @hosts, @posted)
    prove expects_no_more(host.node, old @hosts)
    proof still_has_no_early_reply((old @hosts)[device], host, request, @posted)
    proof still_loses_no_mail((old @hosts)[device], host, @posted)
    proof one_host_changed(old @hosts, @hosts, device, @posted)
    @crash_count += 1
  } else {
    proof still_has_no_early_reply((old @hosts)[device], host, request, @posted)
    proof one_host_changed(old @hosts, @hosts, device, @posted)

    // The receipt is true only here, where all that it vouches for has been saved.
    prove is_genuine(reply, @hosts, @posted)
    @network.send(reply, @now)
  }
}
