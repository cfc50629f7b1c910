// A simulated network, which delays, reorders, loses and repeats packets.
import random
import ./actions { Minute }

pub type Delay = Int where 1 <= it <= 0xffff_ffff

// At 100, a loss or a crash would stop anything from ever getting through.
pub type Percent = Int where 0 <= it <= 99

pub data Faults {
  delay: Delay = 1,  // Each packet takes from one minute to this many.
  lose: Percent = 0,
  repeat: Percent = 0,
}

pub data Traffic { sent: Int = 0, lost: Int = 0, repeated: Int = 0 }

data InFlight<T> { due: Minute, packet: T }

pub type Network<T> {
  pub readonly faults: Faults,
  pub readonly traffic: Traffic = Traffic {},
  rng: random.Rng,
  in_flight: Heap<InFlight<T>> = Heap(),
}

// The packets that are on their way.
pub spec fn Network.packets(self) -> [T] { @in_flight.items().map(item => item.packet) }

pub spec fn Network.carries(self, packet: T) -> Bool {
  any carried in @packets() { identical(carried, packet) }
}

pub fn Network.new<T>(faults: Faults, take rng: random.Rng) -> Network<T> {
  claim result.packets().is_empty()

  Network { faults, rng }
}

pub fn Network.send<T: Copy>(edit self, packet: T, now: Minute) {
  from packet

  // It may lose or repeat a packet, but it never changes one or makes one up.
  claim every carried in @packets() { identical(carried, packet) or (old self).carries(carried) }

  @traffic.sent += 1
  if @rng.below(100) < @faults.lose {
    @traffic.lost += 1
    return
  }

  @launch(packet, now)
  if @rng.below(100) < @faults.repeat {
    @traffic.repeated += 1
    @launch(packet, now)
  }
}

fn Network.launch(edit self, take packet: T, now: Minute) {
  due = now + 1 + @rng.below(@faults.delay)
  @in_flight.push(InFlight { due, packet }, (a, b) => a.due < b.due)
}

pub fn Network.next_arrival(self) -> Minute? { @in_flight.peek()?.due }

// Takes one of the packets that have arrived by now.
pub fn Network.take_arrival(edit self, now: Minute) -> T? {
  claim if result is some(packet) { (old self).carries(packet) }
  claim every carried in @packets() { (old self).carries(carried) }

  if (try @next_arrival()) > now { return none }
  (try @in_flight.pop((a, b) => a.due < b.due)).packet
}
