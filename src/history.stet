// The actions that one device knows of, merged message by message.
//
// An action replaces the ones that its device knew of, but only on the messages that it covers.
// Actions that didn't know of each other all stay in force, and the one that hides least wins.
// An undone action stays in the log and its indexes, and is passed over wherever they're read.
import ./actions { Action, Aspect, Device, Minute, Progress, sets }
import ./threads { Id }
import ./trails { Trail, Trails, add_latest, are_trails_of, touches }

pub type History {
  pub readonly log: List<Frozen<Action>> = [],  // Each action comes after those that it knew of.
  pub readonly undos: List<List<Frozen<Action>>> = [],  // These undid the action at each position.
  pub readonly progress: Progress = Progress.new(),
  pub readonly stood_apart: Map<Id, Device> = Map(),  // This names a device on which each one did.
  // A mute can't cover a missing message, so a reply that it did cover stands in for that one.
  // For each missing message, this has those replies, and the positions of the mutes that say so.
  stand_ins: Map<Id, Trail> = Map(),
  trails: Trails = Map(),
}
  // The progress counts every action here, and all that they knew of.
  claim every action in @log {
    action.number >= 1 and @progress.includes(action.value) and @progress.covers(action.knew)
  }

  // None is missing below a device's count.
  claim every device: Device, number: Int {
    if 1 <= number <= @progress.count(device) {
      any action in @log { action.device == device and action.number == number }
    }
  }

  // No two actions of a device have the same number.
  claim every at, action in @log {
    every earlier in 0..at {
      action.device != @log[earlier].device or action.number > @log[earlier].number
    }
  }

  // No action knew of itself or of a later one, so they can't all replace each other.
  claim every at, action in @log {
    every earlier in 0..=at { not @log[earlier].knew.includes(action.value) }
  }

  // A device forgets nothing, so its later action replaces all that an earlier one would.
  claim every at, action in @log {
    every earlier in 0..at {
      if action.device == @log[earlier].device { action.remembers(@log[earlier].value) }
    }
  }

  claim every id: Id {
    @stood_apart.has(id)
      == any action in @log { action.verb is :stand_apart and action.covers.has(id) }
  }

  claim @undos.size == @log.size
    and every at, action in @log { @undos[at].is_empty() == counts(action.value, @log) }

  claim every missing: Id, reply: Id, at: Size {
    has_mute(@stand_ins, missing, reply, at)
      == (at < @log.size and names_gap(@log[at].value, missing, reply))
  }

  claim are_trails_of(@trails, @log)

pub spec fn names_gap(action: Action, missing: Id, reply: Id) -> Bool {
  action.verb is :mute and action.gaps.get(missing) == reply
}

// An action counts until it's undone.
pub spec fn counts(action: Action, log: [Frozen<Action>]) -> Bool {
  every other in log { not other.undoes(action) }
}

// An action that counts stands until another one that knew of it sets the same aspect of the same
// message. This depends on which actions the log has, and not on their order.
pub spec fn stands(action: Action, log: [Frozen<Action>], id: Id, aspect: Aspect) -> Bool {
  touches(action, id, aspect) and counts(action, log) and every other in log {
    not (touches(other.value, id, aspect)
      and counts(other.value, log)
      and other.knew.includes(action))
  }
}

pub spec fn History.is_set(self, id: Id, aspect: Aspect) -> Bool {
  any action in @log {
    touches(action.value, id, aspect) and counts(action.value, @log)
  }
}

pub fn History.new() -> History { History {} }

// This is false for a repeat, and for an action that has overtaken one that it knew of. It's false
// too for one that has forgotten its device's previous action, which no device ever sends.
pub fn History.is_next(self, action: Action) -> Bool {
  action.number == @progress.count(action.device) + 1
    and @progress.includes_all(action.knew)
    and (@log.last_where(logged => logged.device == action.device) is not some(previous)
      or action.remembers(previous.value))
}

pub fn History.add(edit self, action: Frozen<Action>) {
  require @is_next(action.value)

  claim identical(@log, old @log + [action])
  claim @knows_all_of(old self) and @progress.covers(old @progress)
  claim every id: Id {
    @stood_apart.has(id)
      == ((old @stood_apart).has(id) or (action.verb is :stand_apart and action.covers.has(id)))
  }

  claim if not sets(action.verb, :muting) and action.verb is not :undo(_, _) {
    @has_stand_ins_of(old self) and every id: Id { @muting(id) == (old self).muting(id) }
  }

  if action.verb is :undo(_, _) {
    target = @log.find_last_where(earlier => action.undoes(earlier.value))
    @undos[target else panic("an undo comes after the action that it takes back")].push(action)
  }

  @log.push(action)
  @undos.push([])
  @progress.advance(action.device, action.number)
  if action.verb is :stand_apart { put_apart(edit @stood_apart, action.value) }
  if action.verb is :mute { add_stand_ins(edit @stand_ins, action.gaps, @log.size - 1) }
  add_latest(edit @trails, @log)
}

fn put_apart(edit stood_apart: Map<Id, Device>, action: Action) {
  claim every id: Id {
    stood_apart.get(id)
      == if action.covers.has(id) { some(action.device) } else { (old stood_apart).get(id) }
  }

  for id in action.covers { stood_apart[id] = action.device }
}

fn add_stand_ins(edit stand_ins: Map<Id, Trail>, gaps: Map<Id, Id>, mute: Size) {
  claim every missing: Id, reply: Id, at: Size {
    has_mute(stand_ins, missing, reply, at)
      == (has_mute(old stand_ins, missing, reply, at)
        or (at == mute and gaps.get(missing) == reply))
  }

  for missing, reply in gaps {
    invariant every key: Id, value: Id, at: Size {
      has_mute(stand_ins, key, value, at)
        == (has_mute(old stand_ins, key, value, at)
          or (at == mute and gaps.get(key) == value and not _rest.has(key)))
    }

    stand_ins.get_or_insert(missing, Map()).get_or_insert(reply, []).push(mute)
  }
}

spec fn has_mute(stand_ins: Map<Id, Trail>, missing: Id, reply: Id, at: Size) -> Bool {
  stand_ins.get(missing) is some(replies) and replies.get(reply) is some(mutes) and mutes.has(at)
}

pub fn History.is_undone(self, at: Size) -> Bool { not @undos[at].is_empty() }

// The earliest undo of the action at this position.
pub fn History.first_undo(self, at: Size) -> read Frozen<Action>? {
  @undos[at].min_by(undo => undo.order())
}

// The positions of the undone actions that had moved one of these messages.
pub fn History.undone_moves(self, ids: [Id]) -> Set<Size> {
  var found = Set<Size>()
  for key, trail in @trails {
    if key.1 is not :place { continue }
    for id in ids {
      if trail.get(id) is some(positions) { @add_undone(edit found, positions) }
    }
  }

  found
}

// The positions of the undone mutes of conversations that lacked one of these messages.
pub fn History.undone_mutes_lacking(self, ids: [Id]) -> Set<Size> {
  var found = Set<Size>()
  for id in ids {
    replies = @stand_ins.get(id) else continue
    for _, mutes in replies { @add_undone(edit found, mutes) }
  }

  found
}

fn History.add_undone(self, edit found: Set<Size>, positions: [Size]) {
  for at in positions {
    if @is_undone(at) { found.add(at) }
  }
}

// The actions that decide this aspect of a message. There are several if they were concurrent.
pub fn History.in_force(self, id: Id, aspect: Aspect) -> List<Frozen<Action>> {
  claim every action in result {
    action.covers.has(id) and any logged in @log { identical(logged, action) }
  }

  claim every action in result { stands(action.value, @log, id, aspect) }
  claim every action in @log {
    if stands(action.value, @log, id, aspect) {
      any found in result { identical(found, action) }
    }
  }

  claim result.is_empty() == not @is_set(id, aspect)

  // Each device's latest that counts has replaced its earlier ones, and all that those replaced.
  latest = @trails.filter_map((key, trail) => if key.1 == aspect {
    @last_that_counts(try trail.get(id))
  } else {
    none
  })

  latest
    .filter(at => not latest.any(other => other > at and @log[other].knew.includes(@log[at].value)))
    .map(at => @log[at])
}

fn History.last_that_counts(self, positions: [Size]) -> Size? {
  positions.last_where(at => not @is_undone(at))
}

pub fn History.is_put_away(self, id: Id, now: Minute) -> Bool {
  claim if result {
    any action in @log { action.covers.has(id) and action.verb.hides(now) }
  }

  claim result
    == (@is_set(id, :place) and every action in @log {
      if stands(action.value, @log, id, :place) { action.verb.hides(now) }
    })

  actions = @in_force(id, :place)
  not actions.is_empty() and actions.all(action => action.verb.hides(now))
}

pub fn History.is_read(self, id: Id) -> Bool {
  claim if result {
    any action in @log { action.covers.has(id) and action.verb is :read }
  }

  claim result
    == (@is_set(id, :read_mark) and every action in @log {
      if stands(action.value, @log, id, :read_mark) { action.verb is :read }
    })

  actions = @in_force(id, :read_mark)
  not actions.is_empty() and actions.all(action => action.verb is :read)
}

pub type Muting = unset | muted | unmuted

pub fn History.muting(self, id: Id) -> Muting {
  claim if result is :muted {
    any action in @log { action.covers.has(id) and action.verb is :mute }
  }

  claim (result is :unset) == not @is_set(id, :muting)
  claim (result is :unmuted) == any action in @log {
    stands(action.value, @log, id, :muting) and action.verb is not :mute
  }

  actions = @in_force(id, :muting)
  if actions.is_empty() { return :unset }
  if actions.all(action => action.verb is :mute) { :muted } else { :unmuted }
}

pub spec fn History.stands_in(self, reply: Id, missing: Id) -> Bool {
  any action in @log {
    names_gap(action.value, missing, reply) and counts(action.value, @log)
  }
}

pub spec fn History.has_stand_ins_of(self, other: History) -> Bool {
  every reply: Id, missing: Id {
    @stands_in(reply, missing) == other.stands_in(reply, missing)
  }
}

pub fn History.stand_ins_for(self, missing: Id) -> List<Id> {
  claim every reply: Id { result.has(reply) == @stands_in(reply, missing) }

  replies = @stand_ins.get(missing) else return []
  replies.keys().filter(reply => @last_that_counts(replies[reply]) is not none)
}

pub fn History.has_muted_stand_in(self, missing: Id) -> Bool {
  claim result == any reply: Id { @stands_in(reply, missing) and @muting(reply) is :muted }

  @stand_ins_for(missing).any(reply => @muting(reply) is :muted)
}

pub proof fn same_muted_stand_ins(a: History, b: History) {
  require every id: Id { a.muting(id) == b.muting(id) }
  require a.has_stand_ins_of(b)

  claim every id: Id { a.has_muted_stand_in(id) == b.has_muted_stand_in(id) }
}

// What the user did to see a message is heeded, whatever they did on devices that hadn't heard of
// it.
pub proof fn hiding_less_wins(history: History, action: Frozen<Action>, id: Id, now: Minute) {
  require history.log.has(action), action.covers.has(id), counts(action.value, history.log)
  require every other in history.log {
    not (other.covers.has(id)
      and counts(other.value, history.log)
      and other.knew.includes(action.value))
  }

  claim if action.verb is :unarchive or (action.verb is :snooze(until) and until <= now) {
    not history.is_put_away(id, now)
  }

  claim if action.verb is :unarchive | :snooze(_) | :unmute { history.muting(id) is :unmuted }
  claim if action.verb is :unread { not history.is_read(id) }
}

pub spec fn History.knows(self, action: Frozen<Action>) -> Bool {
  any logged in @log { identical(logged, action) }
}

// A device and a number name just one action.
pub proof fn numbers_are_unique(history: History, a: Frozen<Action>, b: Frozen<Action>) {
  require history.knows(a), history.knows(b), a.device == b.device, a.number == b.number

  claim identical(a, b)
}

pub spec fn History.knows_all_of(self, other: History) -> Bool {
  every action in other.log { @knows(action) }
}

// The order in which actions are learned doesn't change what they decide.
pub proof fn same_decisions(a: History, b: History, now: Minute) {
  require a.knows_all_of(b), b.knows_all_of(a)

  claim every id: Id { a.is_put_away(id, now) == b.is_put_away(id, now) }
  claim every id: Id { a.is_read(id) == b.is_read(id) }
  claim every id: Id { a.muting(id) == b.muting(id) }
  claim every id: Id { a.stood_apart.has(id) == b.stood_apart.has(id) }
  claim a.has_stand_ins_of(b)

  prove every id: Id, aspect: Aspect { a.is_set(id, aspect) == b.is_set(id, aspect) }
  prove every action: Action, id: Id, aspect: Aspect {
    stands(action, a.log, id, aspect) == stands(action, b.log, id, aspect)
  }
}
