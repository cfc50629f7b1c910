import ./inbox { inbox_of }
import ./mailbox { Mailbox }
import ./samples { message, summary }

const devices: List<Device> = ["laptop", "phone", "tablet"]

fn stormy_world(seed: Int) -> World {
  World.new(devices, Faults { delay: 10, lose: 30, repeat: 30 }, 20, seed)
}

fn World.mailbox(self, device: Str) -> read Mailbox { @hosts[device].node.mailbox }

fn World.summaries(self) -> List<Text> { devices.map(device => summary(@mailbox(device), @now)) }

test "a reply that arrives during a flight brings the conversation back" (seed: u32) {
  var world = stormy_world(seed)
  world.post(message("m1"))
  world.sync()
  world.set_online("laptop", false)
  world.post(message("m2", ["m1"]))
  world.sync()
  expect world.act("laptop", :archive, "m2") fails :not_received

  world.act("laptop", :read, "m1")
  world.act("laptop", :archive, "m1")
  world.crash("laptop")
  expect world.act("laptop", :unread, "m1") fails :crashed

  world.restart("laptop")
  world.wait(600)
  expect world.summaries() == ["", "m2* m1*", "m2* m1*"]

  world.set_online("laptop", true)
  world.sync()
  expect world.summaries() == ["m2* m1", "m2* m1", "m2* m1"]
}

test "a held message waits until it's released" (seed: u32) {
  var world = stormy_world(seed)
  world.post(message("m1"))
  world.wait(0)  // It's already on its way.
  world.set_held("phone", "m1", true)
  world.sync()
  expect world.summaries() == ["m1*", "", "m1*"]

  world.set_held("phone", "m1", false)
  world.sync()
  expect world.summaries() == ["m1*", "m1*", "m1*"]
}

test "everything gets through the worst network that's allowed" {
  var world = World.new(devices, Faults { delay: 3, lose: 99, repeat: 99 }, 99, 1)
  world.post(message("m1"))
  world.sync()
  world.act("phone", :read, "m1")
  world.sync()
  expect world.summaries() == ["m1", "m1", "m1"] and world.crash_count > 0
}

test "devices that act at the same time end up alike, with nothing lost" (seed: u32) {
  var world = stormy_world(seed), rng = random.new(seed), posted = 0
  var done = List<(Device, Minute, Verb, Set<Id>)>()
  for _ in 0..100 {
    device = devices[rng.below(3)]
    match rng.below(10) {
      0 | 1 => {
        world.post(
          message("m{posted}", List.filled_by(rng.below(3), _ => "m{rng.below(posted + 1)}"))
        )
        posted += 1
      }
      2 | 3 => world.wait(rng.below(15))
      4 => world.set_online(device, rng.below(3) > 0)
      5 => if rng.below(3) == 0 { world.crash(device) } else { world.restart(device) }
      else => {
        verbs: List<Verb> = [
          :archive,
          :unarchive,
          :snooze(world.now + 500),
          :mute,
          :unmute,
          :read,
          :unread,
        ]
        verb = verbs[rng.below(verbs.size)]
        id = "m{rng.below(posted + 1)}"
        if world.refusal(device, id) is not none { continue }
        done.push((device, world.now, verb, world.mailbox(device).threads.conversation(id)))
        world.act(device, verb, id)
      }
    }
  }

  for device in devices {
    world.restart(device)
    world.set_online(device, true)
  }

  world.sync()
  for device in devices {
    mailbox = world.mailbox(device)
    expect inbox_of(mailbox, world.now) == inbox_of(world.mailbox("laptop"), world.now)
    expect mailbox.threads.mail.size == posted
    expect Node.start(device, world.hosts[device].node.journal).mailbox == mailbox

    known = mailbox.history.log
      .filter(action => action.verb is not :stand_apart)
      .map(action => (action.device, action.at, action.verb, action.covers))
    expect known.sorted_by(deed => deed.0[..]) == done.sorted_by(deed => deed.0[..])
  }
}
