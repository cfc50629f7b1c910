import ./inbox { inbox_of }
import ./mailbox { Mailbox }
import ./samples { message, summary }

const devices: List<Device> = ["laptop", "phone", "tablet"]

fn stormy_world(seed: Int) -> World {
  World.new(devices, Faults { delay: 10, lose: 30, repeat: 30 }, 20, seed)
}

// Restarts and reconnects every device.
pub fn bring_all_back(edit world: World) {
  for device in world.hosts.keys() {
    world.restart(device)
    world.set_online(device, true)
  }
}

fn World.mailbox(self, device: Str) -> read Mailbox { @hosts[device].node.mailbox }

fn World.summaries(self) -> List<Text> { devices.map(device => summary(@mailbox(device), @now)) }

test "a reply that arrives during a flight brings the conversation back" (seed: u32) {
  var world = stormy_world(seed)
  world.post(message("m1"))
  world.sync()
  world.set_online("laptop", false)
  world.post(message("m2", ["m1"]))
  world.sync()
  expect world.act("laptop", :archive, "m2") fails :not_received("m2")

  world.act("laptop", :read, "m1")
  world.act("laptop", :archive, "m1")
  world.crash("laptop")
  expect world.act("laptop", :unread, "m1") fails :crashed

  world.restart("laptop")
  world.wait(600)
  expect world.summaries() == ["", "m2* m1*", "m2* m1*"]

  world.set_online("laptop", true)
  world.sync()
  expect world.summaries() == ["m2* m1", "m2* m1", "m2* m1"]
}

test "a held message waits until it's released" (seed: u32) {
  var world = stormy_world(seed)
  world.post(message("m1"))
  world.wait(0)  // It's already on its way.
  world.set_held("phone", "m1", true)
  world.sync()
  expect world.summaries() == ["m1*", "", "m1*"]

  world.set_held("phone", "m1", false)
  world.sync()
  expect world.summaries() == ["m1*", "m1*", "m1*"]
}

fn World.arrivals(self, device: Str) -> List<Id> { @mailbox(device).threads.mail.keys() }

// Posts the messages with these numbers, each of which answers the one before.
fn World.post_replies(edit self, first: Int, last: Int) {
  for number in first..=last { @post(message("m{number}", ["m{number - 1}"])) }
}

test "a reply comes after each message that it answers" (seed: u32) {
  var world = stormy_world(seed)
  world.post(message("m1"))
  world.wait(each(0, 4))
  world.post(message("m2"))
  world.wait(each(0, 4))
  world.post(message("m3", ["m1", "m2"]))
  world.post_replies(4, 5)
  world.sync()
  for device in devices { expect world.arrivals(device)[2..] == ["m3", "m4", "m5"] }
}

test "replies that were waiting for a message arrive without it, once it's held" (seed: u32) {
  var world = stormy_world(seed)
  world.post_replies(1, 3)
  world.wait(0)  // They're already on their way.
  world.set_held("phone", "m1", true)
  world.sync()
  expect world.arrivals("phone") == ["m2", "m3"]

  world.set_held("phone", "m1", false)
  world.sync()
  expect world.arrivals("phone") == ["m2", "m3", "m1"]
}

test "a reply that sets out after its parent's release comes after it" (seed: u32) {
  var world = stormy_world(seed)
  world.set_online("phone", false)
  world.post_replies(1, 3)
  world.set_held("phone", "m1", true)
  world.sync()
  world.set_held("phone", "m1", false)
  world.set_online("phone", true)
  world.sync()
  expect world.arrivals("phone") == ["m1", "m2", "m3"]
}

test "other conversations and actions still overtake mail" {
  var orders = Set<List<Id>>(), did_action_overtake = false
  for seed in 0..50 {
    var world = stormy_world(seed)
    world.post(message("m1"))
    world.post(message("m2"))
    while not world.mailbox("laptop").has("m1") { world.wait(1) }
    world.act("laptop", :read, "m1")
    while not world.mailbox("phone").has("m1") {
      if world.mailbox("phone").history.is_read("m1") { did_action_overtake = true }
      world.wait(1)
    }

    world.sync()
    orders.add(world.arrivals("phone"))
  }

  expect orders.size == 2 and did_action_overtake
}

test "a mute holds at every minute, however the replies are delayed" (seed: u32) {
  var world = stormy_world(seed), rng = random.new(seed), posted = 1
  world.post(message("m0"))
  world.sync()
  world.act("laptop", :mute, "m0")
  world.sync()
  for _ in 0..100 {
    device = devices[rng.below(3)]
    match rng.below(8) {
      0 | 1 => {
        parents = List.filled_by(1 + rng.below(2), _ => "m{max(posted - 1 - rng.below(3), 0)}")
        world.post(message("m{posted}", parents))
        posted += 1
      }
      2 => world.set_online(device, rng.below(3) > 0)
      3 => if rng.below(3) == 0 { world.crash(device) } else { world.restart(device) }
      else => world.wait(1)
    }

    expect world.summaries() == ["", "", ""]
  }

  bring_all_back(edit world)
  world.sync()
  expect world.summaries() == ["", "", ""]
  for device in devices { expect world.arrivals(device).size == posted }
}

test "a phone that missed 200 replies has them within two hours" (seed: u32) {
  var world = World.new(["phone"], Faults { delay: 5, lose: 10, repeat: 10 }, 2, seed)
  world.set_online("phone", false)
  world.post_replies(1, 200)
  world.wait(240)
  world.set_online("phone", true)
  world.wait(120)
  expect world.arrivals("phone") == List.filled_by(200, at => "m{at + 1}")
}

test "everything gets through the worst network that's allowed" {
  var world = World.new(devices, Faults { delay: 3, lose: 99, repeat: 99 }, 99, 1)
  world.post(message("m1"))
  world.sync()
  world.act("phone", :read, "m1")
  world.sync()
  expect world.summaries() == ["m1", "m1", "m1"] and world.crash_count > 0
}

test "devices that act at the same time end up alike, with nothing lost" (seed: u32) {
  var world = stormy_world(seed), rng = random.new(seed), posted = 0
  var done = List<(Device, Minute, Verb, Set<Id>)>()
  for _ in 0..100 {
    device = devices[rng.below(3)]
    match rng.below(10) {
      0 | 1 => {
        // A reply comes before its parent if that is held, or is posted later.
        world.post(
          message("m{posted}", List.filled_by(rng.below(3), _ => "m{rng.below(posted + 3)}"))
        )
        world.set_held(device, "m{posted}", rng.below(3) == 0)
        posted += 1
      }
      2 | 3 => world.wait(rng.below(15))
      4 => world.set_online(device, rng.below(3) > 0)
      5 => if rng.below(3) == 0 { world.crash(device) } else { world.restart(device) }
      else => {
        verbs: List<Verb> = [
          :archive,
          :unarchive,
          :snooze(world.now + 500),
          :mute,
          :unmute,
          :read,
          :unread,
        ]
        verb = verbs[rng.below(verbs.size)]
        id = "m{rng.below(posted + 1)}"
        if world.refusal_about(device, id) is not none { continue }
        done.push((device, world.now, verb, world.mailbox(device).threads.conversation(id)))
        world.act(device, verb, id)
      }
    }
  }

  bring_all_back(edit world)
  for device in devices {
    for number in 0..posted { world.set_held(device, "m{number}", false) }
  }

  world.sync()
  for device in devices {
    mailbox = world.mailbox(device)
    expect inbox_of(mailbox, world.now) == inbox_of(world.mailbox("laptop"), world.now)
    expect mailbox.threads.mail.size == posted
    expect Node.start(device, world.hosts[device].node.journal).mailbox == mailbox

    known = mailbox.history.log
      .filter(action => action.verb is not :stand_apart)
      .map(action => (action.device, action.at, action.verb, action.covers))
    expect known.sorted_by(deed => deed.0[..]) == done.sorted_by(deed => deed.0[..])
  }
}
