// The actions that one device knows of, merged message by message.
//
// An action replaces the ones that its device knew of, but only on the messages that it covers.
// Actions that didn't know of each other all stay in force, and the one that hides least wins.
import ./actions { Action, Aspect, Device, Minute, Progress, sets }
import ./threads { Id }

// Says that the action at this position in the log is still in force for one aspect of a message.
data Mark { aspect: Aspect, position: Size }

pub type History {
  pub readonly log: List<Frozen<Action>> = [],  // Each action comes after those that it knew of.
  pub readonly progress: Progress = Progress.new(),
  pub readonly stood_apart: Map<Id, Device> = Map(),  // This names a device on which each one did.
  marks: Map<Id, List<Mark>> = Map(),
}
  // An action never marks a message that it didn't cover.
  claim every id, marks in @marks {
    every mark in marks {
      mark.position < @log.size and @log[mark.position].covers.has(id)
    }
  }

pub fn History.new() -> History { History {} }

// This is false for a repeat, and for an action that has overtaken one that it knew of.
pub fn History.is_next(self, action: Action) -> Bool {
  action.number == @progress.count(action.device) + 1 and @progress.includes_all(action.knew)
}

pub fn History.add(edit self, action: Frozen<Action>) {
  require @is_next(action.value)

  claim identical(@log, old @log + [action])
  claim every id: Id {
    @stood_apart.has(id)
      == ((old @stood_apart).has(id) or (action.verb is :stand_apart and action.covers.has(id)))
  }

  claim if action.verb is :stand_apart {
    every id: Id { @muting(id) == (old self).muting(id) }
  }

  @log.push(action)
  @progress.advance(action.device, action.number)
  if action.verb is :stand_apart {
    for id in action.covers { @stood_apart[id] = action.device }
    return
  }

  for id in action.covers {
    invariant every marked, marks in @marks {
      every mark in marks {
        mark.position < @log.size and @log[mark.position].covers.has(marked)
      }
    }

    apply_latest(edit @marks.get_or_insert(id, []), @log)
  }
}

// Applies the last action in the log to one message's marks.
fn apply_latest(edit marks: List<Mark>, log: [Frozen<Action>]) {
  claim every mark in marks { (old marks).has(mark) or mark.position == log.size - 1 }

  position = log.size - 1
  action = log[position]
  for aspect in Aspect.all {
    if not sets(action.verb, aspect) { continue }
    marks.retain(
      mark => mark.aspect != aspect or not action.knew.includes(log[mark.position].value)
    )
    marks.push(Mark { aspect, position })
  }
}

// The actions that decide this aspect of a message. There are several if they were concurrent.
pub fn History.in_force(self, id: Id, aspect: Aspect) -> List<Frozen<Action>> {
  claim every action in result {
    action.covers.has(id) and any logged in @log { identical(logged, action) }
  }

  marks = @marks.get(id) else return []
  marks.filter(mark => mark.aspect == aspect).map(mark => @log[mark.position])
}

pub fn History.is_put_away(self, id: Id, now: Minute) -> Bool {
  claim if result {
    any action in @log { action.covers.has(id) and action.verb.hides(now) }
  }

  actions = @in_force(id, :place)
  not actions.is_empty() and actions.all(action => action.verb.hides(now))
}

pub fn History.is_read(self, id: Id) -> Bool {
  claim if result {
    any action in @log { action.covers.has(id) and action.verb is :read }
  }

  actions = @in_force(id, :read_mark)
  not actions.is_empty() and actions.all(action => action.verb is :read)
}

pub type Muting = unset | muted | unmuted

pub fn History.muting(self, id: Id) -> Muting {
  claim if result is :muted {
    any action in @log { action.covers.has(id) and action.verb is :mute }
  }

  actions = @in_force(id, :muting)
  if actions.is_empty() { return :unset }
  if actions.all(action => action.verb is :mute) { :muted } else { :unmuted }
}
