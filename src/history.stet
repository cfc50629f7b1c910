// The actions that one device knows of, merged message by message.
//
// An action replaces the ones that its device knew of, but only on the messages that it covers.
// Actions that didn't know of each other all stay in force, and the one that hides least wins.
// An undone action stays in the log and its indexes, and is passed over wherever they're read.
part lookups, proofs/history

import ./actions { Action, Aspect, Device, Minute, Progress, sets }
import ./impossible { impossible }
import ./stand_ins { StandIns, add_stand_ins, has_mute }
import ./threads { Id }
import ./trails { Trails, add_latest, are_trails_of, never_falls, positions_in, touches }

pub type History {
  pub readonly log: List<Frozen<Action>> = [],  // Each action comes after those that it knew of.
  pub readonly undos: List<List<Size>> = [],    // The undos at these positions undid each action.
  pub readonly progress: Progress = Progress.new(),
  pub readonly stood_apart: Map<Id, Device> = Map(),  // This names a device on which each one did.
  stand_ins: StandIns = Map(),
  trails: Trails = Map(),
  silences: Map<Text, List<Size>> = Map(),  // This has the positions of each sender's silences.
}
  // The progress counts every action here, and all that they knew of.
  claim every action in @log {
    action.number >= 1 and @progress.includes(action.value) and @progress.covers(action.knew)
  }

  // None is missing below a device's count.
  claim every device: Device, number: Int {
    if 1 <= number <= @progress.count(device) {
      any action in @log { action.device == device and action.number == number }
    }
  }

  // No two actions of a device have the same number.
  claim every at, action in @log {
    every earlier in 0..at {
      action.device != @log[earlier].device or action.number > @log[earlier].number
    }
  }

  // No action knew of itself or of a later one, so they can't all replace each other.
  claim every at, action in @log {
    every earlier in 0..=at { not @log[earlier].knew.includes(action.value) }
  }

  // A device forgets nothing, so its later action replaces all that an earlier one would.
  claim every at, action in @log {
    every earlier in 0..at {
      if action.device == @log[earlier].device { action.remembers(@log[earlier].value) }
    }
  }

  claim every id: Id {
    @stood_apart.has(id)
      == any action in @log { action.verb is :stand_apart and action.covers.has(id) }
  }

  claim @undos.size == @log.size
    and every at, action in @log { @undos[at].is_empty() == counts(action.value, @log) }

  claim every at in 0..min(@undos.size, @log.size) {
    every undo in @undos[at] { undo < @log.size and @log[undo].undoes(@log[at].value) }
  }

  claim every missing: Id, reply: Id, at: Size {
    has_mute(@stand_ins, missing, reply, at)
      == (at < @log.size and names_gap(@log[at].value, missing, reply))
  }

  claim are_trails_of(@trails, @log)

  claim every sender: Text, at: Size {
    has_silence(@silences, sender, at) == (at < @log.size and @log[at].is_silence_of(sender))
  }

pub spec fn names_gap(action: Action, missing: Id, reply: Id) -> Bool {
  action.verb is :mute and action.gaps.get(missing) == reply
}

// An action counts until it's undone.
pub spec fn counts(action: Action, log: [Frozen<Action>]) -> Bool {
  opaque

  every other in log { not other.undoes(action) }
}

// An action that counts stands until another one that knew of it sets the same aspect of the same
// message. This depends on which actions the log has, and not on their order.
pub spec fn stands(action: Action, log: [Frozen<Action>], id: Id, aspect: Aspect) -> Bool {
  touches(action, id, aspect) and counts(action, log) and every other in log {
    not (touches(other.value, id, aspect)
      and counts(other.value, log)
      and other.knew.includes(action))
  }
}

pub spec fn History.is_set(self, id: Id, aspect: Aspect) -> Bool {
  any action in @log {
    touches(action.value, id, aspect) and counts(action.value, @log)
  }
}

pub fn History.new() -> History { History {} }

// This is false for a repeat, and for an action that has overtaken one that it knew of. It's false
// too for two kinds that no device ever sends: an undo of an action that it didn't know of, and an
// action that has forgotten its device's previous one.
pub fn History.is_next(self, action: Action) -> Bool {
  action.number == @progress.count(action.device) + 1
    and @progress.includes_all(action.knew)
    and (action.verb is not :undo(device, number) or 1 <= number <= action.knew.count(device))
    and (@log.last_where(logged => logged.device == action.device) is not some(previous)
      or action.remembers(previous.value))
}

pub fn History.add(edit self, action: Frozen<Action>) {
  proved require @is_next(action.value)

  claim identical(@log, old @log + [action])
  claim @knows_all_of(old self) and @progress.covers(old @progress)
  claim every id: Id {
    @stood_apart.has(id)
      == ((old @stood_apart).has(id) or (action.verb is :stand_apart and action.covers.has(id)))
  }

  claim every at, earlier in old @log {
    @is_undone(at) == ((old self).is_undone(at) or action.undoes(earlier.value))
  }

  claim counts(action.value, @log)
  claim if action.verb is not :undo(_, _) {
    every other: Action { counts(other, @log) == counts(other, old @log) }
  }

  claim if not sets(action.verb, :muting) and action.verb is not :undo(_, _) {
    @has_stand_ins_of(old self) and every id: Id { @muting(id) == (old self).muting(id) }
  }

  proof remembers_all_its_own(self, action.value)
  if action.verb is :undo(device, number) {
    prove 1 <= number <= @progress.count(device)
    prove any earlier in @log { earlier.device == device and earlier.number == number }
    prove any earlier in @log { action.undoes(earlier.value) }
    target = @log.find_last_where(earlier => action.undoes(earlier.value))
    @undos[target else impossible("an undo comes after the action that it takes back")].push(
      @log.size
    )
  }

  @log.push(action)
  @undos.push([])
  @progress.advance(action.device, action.number)
  if action.verb is :stand_apart { put_apart(edit @stood_apart, action.value) }
  if action.verb is :mute { add_stand_ins(edit @stand_ins, action.gaps, @log.size - 1) }
  if action.verb is :silence(sender) { add_silence(edit @silences, sender, @log.size - 1) }
  add_latest(edit @trails, @log)
  proof counts_after(old @log, action, @log)
  proof others_are_untouched(old self, action, self)
}

fn put_apart(edit stood_apart: Map<Id, Device>, action: Action) {
  claim every id: Id {
    stood_apart.get(id)
      == if action.covers.has(id) { some(action.device) } else { (old stood_apart).get(id) }
  }

  for id in action.covers { stood_apart[id] = action.device }
}

fn add_silence(edit silences: Map<Text, List<Size>>, sender: Text, position: Size) {
  claim every other: Text, at: Size {
    has_silence(silences, other, at)
      == (has_silence(old silences, other, at) or (other == sender and at == position))
  }

  silences.get_or_insert(sender, []).push(position)
}

spec fn has_silence(silences: Map<Text, List<Size>>, sender: Text, at: Size) -> Bool {
  silences.get(sender) is some(positions) and positions.has(at)
}

pub fn History.is_undone(self, at: Size) -> Bool { not @undos[at].is_empty() }

// Of the actions that the other had, it has undone just this one more.
pub spec fn History.has_undone_just(self, at: Int, before: History) -> Bool {
  before.log.size <= @log.size and every other in 0..before.log.size {
    identical(@log[other], before.log[other])
      and @is_undone(other) == (other == at or before.is_undone(other))
  }
}

// The earliest undo of the action at this position.
pub fn History.first_undo(self, at: Size) -> read Frozen<Action>? {
  claim (result is not none) == @is_undone(at)

  first = try @undos[at].min_by(undo => @log[undo].order())
  @log[first]
}

pub fn History.is_put_away(self, id: Id, now: Minute) -> Bool {
  claim if result {
    any action in @log { action.covers.has(id) and action.verb.hides(now) }
  }

  claim result
    == (@is_set(id, :place) and every action in @log {
      if stands(action.value, @log, id, :place) { action.verb.hides(now) }
    })

  actions = @in_force(id, :place)
  not actions.is_empty() and actions.all(action => action.verb.hides(now))
}

pub fn History.is_read(self, id: Id) -> Bool {
  claim if result {
    any action in @log { action.covers.has(id) and action.verb is :read }
  }

  claim result
    == (@is_set(id, :read_mark) and every action in @log {
      if stands(action.value, @log, id, :read_mark) { action.verb is :read }
    })

  actions = @in_force(id, :read_mark)
  not actions.is_empty() and actions.all(action => action.verb is :read)
}

pub type Muting = unset | muted | unmuted

pub fn History.muting(self, id: Id) -> Muting {
  claim if result is :muted {
    any action in @log { action.covers.has(id) and action.verb is :mute }
  }

  claim (result is :unset) == not @is_set(id, :muting)
  claim (result is :unmuted) == any action in @log {
    stands(action.value, @log, id, :muting) and action.verb is not :mute
  }

  actions = @in_force(id, :muting)
  if actions.is_empty() { return :unset }
  if actions.all(action => action.verb is :mute) { :muted } else { :unmuted }
}

pub spec fn History.stands_in(self, reply: Id, missing: Id) -> Bool {
  any action in @log {
    names_gap(action.value, missing, reply) and counts(action.value, @log)
  }
}

pub spec fn History.has_stand_ins_of(self, other: History) -> Bool {
  every reply: Id, missing: Id {
    @stands_in(reply, missing) == other.stands_in(reply, missing)
  }
}

pub spec fn History.has_silences_of(self, other: History) -> Bool {
  every sender: Text { @has_silenced(sender) == other.has_silenced(sender) }
}

pub spec fn History.has_exemptions_of(self, other: History) -> Bool {
  every id: Id { @is_exempt(id) == other.is_exempt(id) }
}

pub fn History.has_muted_stand_in(self, missing: Id) -> Bool {
  claim result == any reply: Id { @stands_in(reply, missing) and @muting(reply) is :muted }

  @stand_ins_for(missing).any(reply => @muting(reply) is :muted)
}

pub fn History.has_silenced(self, sender: Text) -> Bool {
  claim never panics
  claim result == any action in @log { action.is_silence_of(sender) and counts(action.value, @log) }

  @silences_of(sender).any(at => not @is_undone(at))
}

pub fn History.is_exempt(self, id: Id) -> Bool {
  claim never panics
  claim result == any action in @log {
    action.verb.exempts() and action.covers.has(id) and counts(action.value, @log)
  }

  not @exemptions(id).is_empty()
}

pub spec fn History.knows(self, action: Frozen<Action>) -> Bool {
  any logged in @log { identical(logged, action) }
}

pub spec fn History.extends(self, before: History) -> Bool {
  before.log.size <= @log.size and every at, action in before.log { identical(@log[at], action) }
}

pub spec fn History.knows_all_of(self, other: History) -> Bool {
  every action in other.log { @knows(action) }
}

// Each of the user's actions that counts in the other is here too, and counts here.
pub spec fn History.heeds_all_of(self, other: History) -> Bool {
  every action in other.log {
    if action.verb.is_listed() and counts(action.value, other.log) {
      @knows(action) and counts(action.value, @log)
    }
  }
}

// They differ only in their order, their undos and their undone actions.
pub spec fn History.is_like(self, other: History) -> Bool {
  @heeds_all_of(other)
    and other.heeds_all_of(self)
    and every id: Id { @stood_apart.has(id) == other.stood_apart.has(id) }
}
