// A mail server and a user's devices, on a simulated network and clock.
//
// Packets go out in rounds. Each round sends all that hasn't been acknowledged, from the server to
// each device and from each device to each other one, if both ends are connected.
import random
import ./actions { Device, Minute, Progress, Verb }
import ./network { Faults, Network, Percent }
import ./node { Node, Offer, cut_journal_replays }
import ./threads { Id, Message }

pub type Host {
  pub readonly node: Node,
  pub readonly is_running: Bool = true,
  pub readonly is_online: Bool = true,
  // These two belong to the mail server, which never crashes.
  undelivered: Map<Id, Message> = Map(),
  held: Set<Id> = Set(),
}

fn Host.is_connected(self) -> Bool { @is_running and @is_online }

// Loses all but the first entries of the journal.
fn Host.reboot(edit self, saved: Size) {
  proved require saved <= @node.journal.size

  proof cut_journal_replays(@node.mailbox.device, @node.journal, saved)
  @node = Node.start(@node.mailbox.device, copy @node.journal[..saved])
}

type Packet =
  | mail(to: Device, Message)
  | mail_receipt(from: Device, Id)
  | offer(from: Device, to: Device, Frozen<Offer>)
  | offer_receipt(from: Device, to: Device, Progress)

pub type World {
  pub readonly hosts: Map<Device, Host>,
  pub readonly network: Network<Packet>,
  pub readonly now: Minute = 0,
  pub readonly crash_count: Int = 0,
  next_round: Minute = 0,
  crash_chance: Percent,
  rng: random.Rng,
}

// `crash_chance` is how often a device crashes while it's saving what a packet brought.
pub fn World.new(devices: [Device], faults: Faults, crash_chance: Percent, seed: Int) -> World {
  World {
    hosts: Map.of(devices, device => (device, Host { node: Node.start(device, []) })),
    network: Network.new<Packet>(faults, random.stream(seed, 0)),
    crash_chance,
    rng: random.stream(seed, 1),
  }
}

// A message reaches the mail server.
pub fn World.post(edit self, message: Message) {
  for _, edit host in @hosts { host.undelivered[message.id] = message }
}

// Why a user can't see a conversation on a device, or act on it.
pub type Refusal = crashed | not_received

pub fn World.refusal(self, device: Device, id: Id) -> Refusal? {
  host = @hosts[device]
  if not host.is_running { return :crashed }
  if host.node.mailbox.has(id) { none } else { :not_received }
}

pub fn World.act(edit self, device: Device, verb: Verb, id: Id) {
  if @refusal(device, id) is some(refusal) { fail refusal }
  @hosts[device].node.act(verb, id, @now)
}

pub fn World.set_online(edit self, device: Device, is_online: Bool) {
  @hosts[device].is_online = is_online
}

// A held message is delayed for that device until it's released.
pub fn World.set_held(edit self, device: Device, id: Id, is_held: Bool) {
  edit held = @hosts[device].held
  if is_held { held.add(id) } else { held.swap_remove(id) }
}

pub fn World.crash(edit self, device: Device) {
  edit host = @hosts[device]
  if not host.is_running { return }
  host.reboot(host.node.journal.size)
  host.is_running = false
  @crash_count += 1
}

pub fn World.restart(edit self, device: Device) { @hosts[device].is_running = true }

pub fn World.wait(edit self, minutes: Size) {
  end = @now + minutes
  while @next_event() is some(at) and at <= end { @run_minute(at) }
  @now = end
}

// Waits until the connected devices have all that they can get.
pub fn World.sync(edit self) {
  while @next_event() is some(at) { @run_minute(at) }
}

// When the next packet is sent or arrives, so that quiet times cost nothing.
fn World.next_event(self) -> Minute? {
  arrival = @network.next_arrival()
  if @mail_to_send().is_empty() and @offers_to_send().is_empty() { return arrival }
  round = max(@next_round, @now)
  if arrival is some(at) { min(at, round) } else { round }
}

fn World.mail_to_send(self) -> List<Packet> {
  var packets = List<Packet>()
  for device, host in @hosts {
    if not host.is_connected() { continue }
    for id, message in host.undelivered {
      if not host.held.has(id) { packets.push(:mail(device, message)) }
    }
  }

  packets
}

// Each sender, and the peer that it has news for.
fn World.offers_to_send(self) -> List<(Device, Device)> {
  connected = @hosts.keys().filter(device => @hosts[device].is_connected())
  connected.flat_map(
    from => connected
      .filter(to => to != from and @hosts[from].node.has_news_for(to))
      .map(to => (from, to))
  )
}

fn World.run_minute(edit self, at: Minute) {
  @now = at
  while @network.take_arrival(at) is some(packet) { @deliver(packet) }
  if at < @next_round { return }

  var packets = @mail_to_send()
  for (from, to) in @offers_to_send() {
    packets.push(:offer(from, to, Frozen.of(@hosts[from].node.offer_for(to))))
  }

  for packet in packets { @network.send(packet, at) }
  if not packets.is_empty() { @next_round = at + @network.faults.delay }
}

// A packet for a device that isn't connected is dropped.
fn World.deliver(edit self, packet: Packet) {
  now = @now
  match packet {
    :mail(to, message) => if not @hosts[to].held.has(message.id) {
      @handle(to, node => {
        node.receive(message, now)
        :mail_receipt(to, message.id)
      })
    }
    :offer(from, to, offer) =>
      @handle(to, node => :offer_receipt(to, from, node.accept(from, offer.value)))
    :mail_receipt(from, id) => _ = @hosts[from].undelivered.swap_remove(id)
    :offer_receipt(from, to, progress) => if @hosts[to].is_connected() {
      @hosts[to].node.note_progress(from, progress)
    }
  }
}

// Sends the device's reply, unless it crashes first. Then none, some or all of what it was saving
// has reached its journal, and it starts again at once.
fn World.handle(edit self, device: Device, reply_of: fn(edit Node) -> Packet) {
  edit host = @hosts[device]
  if not host.is_connected() { return }

  size_before = host.node.journal.size
  reply = reply_of(edit host.node)
  written = host.node.journal.size - size_before
  if written > 0 and @rng.below(100) < @crash_chance {
    host.reboot(size_before + @rng.below(written + 1))
    @crash_count += 1
  } else {
    @network.send(reply, @now)
  }
}
