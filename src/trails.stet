// An index of the log, which finds each device's actions on one aspect of a message.
import ./actions { Action, Aspect, Device, sets }
import ./threads { Id }

// For each message, the positions in the log at which one device set one aspect, oldest first.
pub type Trail = Map<Id, List<Size>>
pub type Trails = Map<(Device, Aspect), Trail>

// Whether the action sets this aspect of this message.
pub spec fn touches(action: Action, id: Id, aspect: Aspect) -> Bool {
  action.covers.has(id) and sets(action.verb, aspect)
}

pub spec fn positions_in(trails: Trails, device: Device, aspect: Aspect, id: Id) -> [Size] {
  trail = trails.get((device, aspect)) else return []
  trail.get(id) else []
}

spec fn never_falls(positions: [Size]) -> Bool {
  every later in 0..positions.size, at in 0..later { positions[at] <= positions[later] }
}

// They have just the actions that touch each message, so none marks one that it didn't cover.
pub spec fn are_trails_of(trails: Trails, log: [Frozen<Action>]) -> Bool {
  every device: Device, aspect: Aspect, id: Id {
    never_falls(positions_in(trails, device, aspect, id)) and every at: Size {
      positions_in(trails, device, aspect, id).has(at)
        == (at < log.size and log[at].device == device and touches(log[at].value, id, aspect))
    }
  }
}

// Adds the last action in the log.
pub fn add_latest(edit trails: Trails, log: [Frozen<Action>]) {
  position = log.size - 1
  action = log[position]
  for aspect in Aspect.all {
    if not sets(action.verb, aspect) { continue }
    edit trail = trails.get_or_insert((action.device, aspect), Map())
    for id in action.covers { trail.get_or_insert(id, []).push(position) }
  }
}
