// An index of the log, which finds each device's actions on one aspect of a message.
import ./actions { Action, Aspect, Device, sets }
import ./threads { Id }

// For each message, the positions in the log at which one device set one aspect, oldest first.
type Trail = Map<Id, List<Size>>
pub type Trails = Map<(Device, Aspect), Trail>

// Whether the action sets this aspect of this message.
pub spec fn touches(action: Action, id: Id, aspect: Aspect) -> Bool {
  action.covers.has(id) and sets(action.verb, aspect)
}

spec fn positions_of(trail: Trail, id: Id) -> [Size] { trail.get(id) else [] }

pub spec fn positions_in(trails: Trails, device: Device, aspect: Aspect, id: Id) -> [Size] {
  trail = trails.get((device, aspect)) else return []
  positions_of(trail, id)
}

pub spec fn never_falls(positions: [Size]) -> Bool {
  every later in 0..positions.size, at in 0..later { positions[at] <= positions[later] }
}

// They have just the actions that touch each message, so none marks one that it didn't cover.
pub spec fn are_trails_of(trails: Trails, log: [Frozen<Action>]) -> Bool {
  every device: Device, aspect: Aspect, id: Id {
    never_falls(positions_in(trails, device, aspect, id)) and every at: Size {
      positions_in(trails, device, aspect, id).has(at)
        == (at < log.size and log[at].device == device and touches(log[at].value, id, aspect))
    }
  }
}

// Adds the last action in the log.
pub fn add_latest(edit trails: Trails, log: [Frozen<Action>]) {
  proved require log.size > 0, are_trails_of(trails, log[..log.size - 1])

  claim are_trails_of(trails, log)

  position = log.size - 1
  action = log[position]
  for done, aspect in Aspect.all {
    invariant every device: Device, other: Aspect, id: Id {
      positions_in(trails, device, other, id)
        == if device == action.device and Int(other) < done and touches(action.value, id, other) {
          positions_in(old trails, device, other, id) + [position]
        } else {
          positions_in(old trails, device, other, id)
        }
    }

    if not sets(action.verb, aspect) { continue }
    extend(edit trails.get_or_insert((action.device, aspect), Map()), action.covers, position)
  }
}

fn extend(edit trail: Trail, ids: Set<Id>, position: Size) {
  claim every id: Id {
    positions_of(trail, id)
      == if ids.has(id) {
        positions_of(old trail, id) + [position]
      } else {
        positions_of(old trail, id)
      }
  }

  for id in ids {
    invariant every other: Id {
      positions_of(trail, other)
        == if ids.has(other) and not _rest.has(other) {
          positions_of(old trail, other) + [position]
        } else {
          positions_of(old trail, other)
        }
    }

    trail.get_or_insert(id, []).push(position)
  }
}
