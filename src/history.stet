// The actions that one device knows of, merged message by message.
//
// An action replaces the ones that its device knew of, but only on the messages that it covers.
// Actions that didn't know of each other all stay in force, and the one that hides least wins.
// An undone action stays in the log and its indexes, and is passed over wherever they're read.
import ./actions { Action, Aspect, Device, Minute, Progress, sets }
import ./impossible { impossible }
import ./threads { Id }
import ./trails { Trail, Trails, add_latest, are_trails_of, never_falls, positions_in, touches }

pub type History {
  pub readonly log: List<Frozen<Action>> = [],  // Each action comes after those that it knew of.
  pub readonly undos: List<List<Size>> = [],    // The undos at these positions undid each action.
  pub readonly progress: Progress = Progress.new(),
  pub readonly stood_apart: Map<Id, Device> = Map(),  // This names a device on which each one did.
  // A mute can't cover a missing message, so a reply that it did cover stands in for that one.
  // For each missing message, this has those replies, and the positions of the mutes that say so.
  stand_ins: Map<Id, Trail> = Map(),
  trails: Trails = Map(),
  silences: Map<Text, List<Size>> = Map(),  // This has the positions of each sender's silences.
}
  // The progress counts every action here, and all that they knew of.
  claim every action in @log {
    action.number >= 1 and @progress.includes(action.value) and @progress.covers(action.knew)
  }

  // None is missing below a device's count.
  claim every device: Device, number: Int {
    if 1 <= number <= @progress.count(device) {
      any action in @log { action.device == device and action.number == number }
    }
  }

  // No two actions of a device have the same number.
  claim every at, action in @log {
    every earlier in 0..at {
      action.device != @log[earlier].device or action.number > @log[earlier].number
    }
  }

  // No action knew of itself or of a later one, so they can't all replace each other.
  claim every at, action in @log {
    every earlier in 0..=at { not @log[earlier].knew.includes(action.value) }
  }

  // A device forgets nothing, so its later action replaces all that an earlier one would.
  claim every at, action in @log {
    every earlier in 0..at {
      if action.device == @log[earlier].device { action.remembers(@log[earlier].value) }
    }
  }

  claim every id: Id {
    @stood_apart.has(id)
      == any action in @log { action.verb is :stand_apart and action.covers.has(id) }
  }

  claim @undos.size == @log.size
    and every at, action in @log { @undos[at].is_empty() == counts(action.value, @log) }

  claim every at in 0..min(@undos.size, @log.size) {
    every undo in @undos[at] { undo < @log.size and @log[undo].undoes(@log[at].value) }
  }

  claim every missing: Id, reply: Id, at: Size {
    has_mute(@stand_ins, missing, reply, at)
      == (at < @log.size and names_gap(@log[at].value, missing, reply))
  }

  claim are_trails_of(@trails, @log)

  claim every sender: Text, at: Size {
    has_silence(@silences, sender, at) == (at < @log.size and @log[at].is_silence_of(sender))
  }

pub spec fn names_gap(action: Action, missing: Id, reply: Id) -> Bool {
  action.verb is :mute and action.gaps.get(missing) == reply
}

// An action counts until it's undone.
pub spec fn counts(action: Action, log: [Frozen<Action>]) -> Bool {
  opaque

  every other in log { not other.undoes(action) }
}

// An action that counts stands until another one that knew of it sets the same aspect of the same
// message. This depends on which actions the log has, and not on their order.
pub spec fn stands(action: Action, log: [Frozen<Action>], id: Id, aspect: Aspect) -> Bool {
  touches(action, id, aspect) and counts(action, log) and every other in log {
    not (touches(other.value, id, aspect)
      and counts(other.value, log)
      and other.knew.includes(action))
  }
}

pub spec fn History.is_set(self, id: Id, aspect: Aspect) -> Bool {
  any action in @log {
    touches(action.value, id, aspect) and counts(action.value, @log)
  }
}

pub fn History.new() -> History { History {} }

// This is false for a repeat, and for an action that has overtaken one that it knew of. It's false
// too for two kinds that no device ever sends: an undo of an action that it didn't know of, and an
// action that has forgotten its device's previous one.
pub fn History.is_next(self, action: Action) -> Bool {
  action.number == @progress.count(action.device) + 1
    and @progress.includes_all(action.knew)
    and (action.verb is not :undo(device, number) or 1 <= number <= action.knew.count(device))
    and (@log.last_where(logged => logged.device == action.device) is not some(previous)
      or action.remembers(previous.value))
}

pub fn History.add(edit self, action: Frozen<Action>) {
  proved require @is_next(action.value)

  claim identical(@log, old @log + [action])
  claim @knows_all_of(old self) and @progress.covers(old @progress)
  claim every id: Id {
    @stood_apart.has(id)
      == ((old @stood_apart).has(id) or (action.verb is :stand_apart and action.covers.has(id)))
  }

  claim every at, earlier in old @log {
    @is_undone(at) == ((old self).is_undone(at) or action.undoes(earlier.value))
  }

  claim counts(action.value, @log)
  claim if action.verb is not :undo(_, _) {
    every other: Action { counts(other, @log) == counts(other, old @log) }
  }

  claim if not sets(action.verb, :muting) and action.verb is not :undo(_, _) {
    @has_stand_ins_of(old self) and every id: Id { @muting(id) == (old self).muting(id) }
  }

  proof remembers_all_its_own(self, action.value)
  if action.verb is :undo(device, number) {
    prove 1 <= number <= @progress.count(device)
    prove any earlier in @log { earlier.device == device and earlier.number == number }
    prove any earlier in @log { action.undoes(earlier.value) }
    target = @log.find_last_where(earlier => action.undoes(earlier.value))
    @undos[target else impossible("an undo comes after the action that it takes back")].push(
      @log.size
    )
  }

  @log.push(action)
  @undos.push([])
  @progress.advance(action.device, action.number)
  if action.verb is :stand_apart { put_apart(edit @stood_apart, action.value) }
  if action.verb is :mute { add_stand_ins(edit @stand_ins, action.gaps, @log.size - 1) }
  if action.verb is :silence(sender) { add_silence(edit @silences, sender, @log.size - 1) }
  add_latest(edit @trails, @log)
  proof counts_after(old @log, action, @log)
  proof others_are_untouched(old self, action, self)
}

proof fn remembers_all_its_own(history: History, action: Action) {
  require history.is_next(action)

  claim every earlier in history.log {
    if earlier.device == action.device { action.remembers(earlier.value) }
  }
}

pub proof fn counts_after(
  before: [Frozen<Action>],
  action: Frozen<Action>,
  after: [Frozen<Action>],
) {
  require identical(after, before + [action])

  claim every other: Action {
    counts(other, after) == (counts(other, before) and not action.undoes(other))
  }

  claim if every other in after { not other.knew.includes(action.value) } {
    counts(action.value, after)
  }
}

// An action that isn't an undo changes only the aspects that it sets, of the messages that it
// covers.
pub proof fn others_are_untouched(before: History, action: Frozen<Action>, after: History) {
  require identical(after.log, before.log + [action])

  claim every id: Id, aspect: Aspect {
    if action.verb is not :undo(_, _) and not touches(action.value, id, aspect) {
      after.is_set(id, aspect) == before.is_set(id, aspect) and every other: Action {
        stands(other, after.log, id, aspect) == stands(other, before.log, id, aspect)
      }
    }
  }

  counts_after(before.log, action, after.log)
}

// An action that isn't an undo adds its own silence or exemptions, and ends none.
pub proof fn silences_after(before: History, action: Frozen<Action>, after: History) {
  require identical(after.log, before.log + [action]), action.verb is not :undo(_, _)

  claim every sender: Text {
    after.has_silenced(sender) == (before.has_silenced(sender) or action.is_silence_of(sender))
  }

  claim every id: Id {
    after.is_exempt(id)
      == (before.is_exempt(id) or (action.verb.exempts() and action.covers.has(id)))
  }

  counts_after(before.log, action, after.log)
}

fn put_apart(edit stood_apart: Map<Id, Device>, action: Action) {
  claim every id: Id {
    stood_apart.get(id)
      == if action.covers.has(id) { some(action.device) } else { (old stood_apart).get(id) }
  }

  for id in action.covers { stood_apart[id] = action.device }
}

fn add_stand_ins(edit stand_ins: Map<Id, Trail>, gaps: Map<Id, Id>, mute: Size) {
  claim every missing: Id, reply: Id, at: Size {
    has_mute(stand_ins, missing, reply, at)
      == (has_mute(old stand_ins, missing, reply, at)
        or (at == mute and gaps.get(missing) == reply))
  }

  for missing, reply in gaps {
    invariant every key: Id, value: Id, at: Size {
      has_mute(stand_ins, key, value, at)
        == (has_mute(old stand_ins, key, value, at)
          or (at == mute and gaps.get(key) == value and not _rest.has(key)))
    }

    stand_ins.get_or_insert(missing, Map()).get_or_insert(reply, []).push(mute)
  }
}

spec fn has_mute(stand_ins: Map<Id, Trail>, missing: Id, reply: Id, at: Size) -> Bool {
  stand_ins.get(missing) is some(replies) and replies.get(reply) is some(mutes) and mutes.has(at)
}

fn add_silence(edit silences: Map<Text, List<Size>>, sender: Text, position: Size) {
  claim every other: Text, at: Size {
    has_silence(silences, other, at)
      == (has_silence(old silences, other, at) or (other == sender and at == position))
  }

  silences.get_or_insert(sender, []).push(position)
}

spec fn has_silence(silences: Map<Text, List<Size>>, sender: Text, at: Size) -> Bool {
  silences.get(sender) is some(positions) and positions.has(at)
}

pub fn History.is_undone(self, at: Size) -> Bool { not @undos[at].is_empty() }

// Of the actions that the other had, it has undone just this one more.
pub spec fn History.has_undone_just(self, at: Int, before: History) -> Bool {
  before.log.size <= @log.size and every other in 0..before.log.size {
    identical(@log[other], before.log[other])
      and @is_undone(other) == (other == at or before.is_undone(other))
  }
}

// The earliest undo of the action at this position.
pub fn History.first_undo(self, at: Size) -> read Frozen<Action>? {
  claim (result is not none) == @is_undone(at)

  first = try @undos[at].min_by(undo => @log[undo].order())
  @log[first]
}

// The positions of the undone actions that had moved one of these messages.
pub fn History.undone_moves(self, ids: [Id]) -> Set<Size> {
  claim every at in result { at < @log.size and @is_undone(at) }
  claim every id in ids, at in 0..@log.size {
    if touches(@log[at].value, id, :place) and @is_undone(at) { result.has(at) }
  }

  prove every id in ids, at in 0..@log.size {
    if touches(@log[at].value, id, :place) {
      positions_in(@trails, @log[at].device, :place, id).has(at)
    }
  }

  var found = Set<Size>()
  for key, trail in @trails {
    invariant every at in found { at < @log.size and @is_undone(at) }
    invariant every id in ids, at in 0..@log.size {
      if touches(@log[at].value, id, :place)
          and @is_undone(at)
          and not _rest.has((@log[at].device, :place)) {
        found.has(at)
      }
    }

    if key.1 is :place { found.add_all(@undone_in(trail, ids)) }
  }

  found
}

// The positions of the undone mutes of conversations that lacked one of these messages.
pub fn History.undone_mutes_lacking(self, ids: [Id]) -> Set<Size> {
  claim every at in result { at < @log.size and @is_undone(at) }
  claim every id in ids, at in 0..@log.size, reply: Id {
    if names_gap(@log[at].value, id, reply) and @is_undone(at) { result.has(at) }
  }

  var found = Set<Size>()
  for done, id in ids {
    invariant every at in found { at < @log.size and @is_undone(at) }
    invariant every earlier in ids[..done], at in 0..@log.size, reply: Id {
      if has_mute(@stand_ins, earlier, reply, at) and @is_undone(at) { found.has(at) }
    }

    if @stand_ins.get(id) is some(replies) { found.add_all(@undone_in(replies, replies.keys())) }
  }

  found
}

fn History.undone_in(self, trail: Trail, ids: [Id]) -> Set<Size> {
  claim every at in result { at < @log.size and @is_undone(at) }
  claim every id in ids, at in 0..@log.size {
    if trail.get(id) is some(positions) and positions.has(at) and @is_undone(at) { result.has(at) }
  }

  var found = Set<Size>()
  for id in ids {
    if trail.get(id) is some(positions) { found.extend(positions.filter(at => @is_undone(at))) }
  }

  found
}

// The actions that decide this aspect of a message. There are several if they were concurrent.
pub fn History.in_force(self, id: Id, aspect: Aspect) -> List<Frozen<Action>> {
  claim never panics
  claim every action in result {
    action.covers.has(id) and any logged in @log { identical(logged, action) }
  }

  claim every action in result { stands(action.value, @log, id, aspect) }
  claim every action in @log {
    if stands(action.value, @log, id, aspect) {
      any found in result { identical(found, action) }
    }
  }

  claim result.is_empty() == not @is_set(id, aspect)

  // The last action that counts and touches it stands.
  prove if @log.find_last_where(
    action => touches(action.value, id, aspect) and counts(action.value, @log)
  ) is some(last) {
    stands(@log[last].value, @log, id, aspect)
  }

  latest = @latest_by_device(id, aspect)
  proof latest_decide(self, latest, id, aspect)
  standing = latest.filter(at => not latest.any(other => @replaces(other, at)))
  prove every at in 0..@log.size { standing.has(at) == stands(@log[at].value, @log, id, aspect) }
  prove every at in standing { at < @log.size }
  standing.map(at => @log[at])
}

fn History.replaces(self, later: Size, at: Size) -> Bool {
  later > at and @log[later].knew.includes(@log[at].value)
}

spec fn History.is_live(self, at: Int, id: Id, aspect: Aspect) -> Bool {
  0 <= at < @log.size and touches(@log[at].value, id, aspect) and counts(@log[at].value, @log)
}

spec fn History.are_latest(self, latest: [Size], id: Id, aspect: Aspect) -> Bool {
  (every at in latest { @is_live(at, id, aspect) }) and every at in 0..@log.size {
    if @is_live(at, id, aspect) {
      any later in latest { later >= at and @log[later].device == @log[at].device }
    }
  }
}

// The position of each device's latest action that counts and sets this aspect of this message.
fn History.latest_by_device(self, id: Id, aspect: Aspect) -> List<Size> {
  claim never panics
  claim @are_latest(result, id, aspect)

  var latest = List<Size>()
  for key, trail in @trails {
    invariant latest.size + _rest.size() <= @trails.size
    invariant every at in latest { @is_live(at, id, aspect) }
    invariant every at in 0..@log.size {
      if @is_live(at, id, aspect) and not _rest.has((@log[at].device, aspect)) {
        any later in latest { later >= at and @log[later].device == @log[at].device }
      }
    }

    if key.1 != aspect { continue }
    prove positions_in(@trails, key.0, aspect, id) == (trail.get(id) else [])
    positions = trail.get(id) else continue
    prove every at in positions { at < @log.size }
    if @last_that_counts(positions) is some(at) { latest.push(at) }
  }

  latest
}

fn History.last_that_counts(self, positions: [Size]) -> Size? {
  proved require every at in positions { at < @log.size }

  claim never panics
  claim if result is some(last) { positions.has(last) and not @is_undone(last) }
  claim every at in positions {
    @is_undone(at) or (result is some(last) and if never_falls(positions) { at <= last })
  }

  positions.last_where(at => not @is_undone(at))
}

// Each device's latest action has replaced its earlier ones, and all that those replaced.
proof fn latest_decide(history: History, latest: [Size], id: Id, aspect: Aspect) {
  require history.are_latest(latest, id, aspect)

  claim every at in 0..history.log.size {
    stands(history.log[at].value, history.log, id, aspect)
      == (latest.has(at) and not latest.any(other => history.replaces(other, at)))
  }

  spec log = history.log
  prove every at in 0..log.size, other in 0..log.size {
    if history.is_live(other, id, aspect) and log[other].knew.includes(log[at].value) {
      any later in latest { history.replaces(later, at) }
    }
  }

  prove every at in 0..log.size {
    if stands(log[at].value, log, id, aspect) { latest.has(at) }
  }
}

pub fn History.is_put_away(self, id: Id, now: Minute) -> Bool {
  claim if result {
    any action in @log { action.covers.has(id) and action.verb.hides(now) }
  }

  claim result
    == (@is_set(id, :place) and every action in @log {
      if stands(action.value, @log, id, :place) { action.verb.hides(now) }
    })

  actions = @in_force(id, :place)
  not actions.is_empty() and actions.all(action => action.verb.hides(now))
}

pub fn History.is_read(self, id: Id) -> Bool {
  claim if result {
    any action in @log { action.covers.has(id) and action.verb is :read }
  }

  claim result
    == (@is_set(id, :read_mark) and every action in @log {
      if stands(action.value, @log, id, :read_mark) { action.verb is :read }
    })

  actions = @in_force(id, :read_mark)
  not actions.is_empty() and actions.all(action => action.verb is :read)
}

pub type Muting = unset | muted | unmuted

pub fn History.muting(self, id: Id) -> Muting {
  claim if result is :muted {
    any action in @log { action.covers.has(id) and action.verb is :mute }
  }

  claim (result is :unset) == not @is_set(id, :muting)
  claim (result is :unmuted) == any action in @log {
    stands(action.value, @log, id, :muting) and action.verb is not :mute
  }

  actions = @in_force(id, :muting)
  if actions.is_empty() { return :unset }
  if actions.all(action => action.verb is :mute) { :muted } else { :unmuted }
}

pub spec fn History.stands_in(self, reply: Id, missing: Id) -> Bool {
  any action in @log {
    names_gap(action.value, missing, reply) and counts(action.value, @log)
  }
}

pub spec fn History.has_stand_ins_of(self, other: History) -> Bool {
  every reply: Id, missing: Id {
    @stands_in(reply, missing) == other.stands_in(reply, missing)
  }
}

pub spec fn History.has_silences_of(self, other: History) -> Bool {
  every sender: Text { @has_silenced(sender) == other.has_silenced(sender) }
}

pub spec fn History.has_exemptions_of(self, other: History) -> Bool {
  every id: Id { @is_exempt(id) == other.is_exempt(id) }
}

pub fn History.stand_ins_for(self, missing: Id) -> List<Id> {
  claim never panics
  claim every reply: Id { result.has(reply) == @stands_in(reply, missing) }

  prove every reply: Id {
    @stands_in(reply, missing) == any at in 0..@log.size {
      has_mute(@stand_ins, missing, reply, at) and not @is_undone(at)
    }
  }

  replies = @stand_ins.get(missing) else return []
  prove every reply, mutes in replies {
    every at in mutes { has_mute(@stand_ins, missing, reply, at) and at < @log.size }
  }

  replies.keys().filter(reply => @last_that_counts(replies[reply]) is not none)
}

pub fn History.has_muted_stand_in(self, missing: Id) -> Bool {
  claim result == any reply: Id { @stands_in(reply, missing) and @muting(reply) is :muted }

  @stand_ins_for(missing).any(reply => @muting(reply) is :muted)
}

pub proof fn same_muted_stand_ins(a: History, b: History) {
  require every id: Id { a.muting(id) == b.muting(id) }
  require a.has_stand_ins_of(b)

  claim every id: Id { a.has_muted_stand_in(id) == b.has_muted_stand_in(id) }
}

// The positions of this sender's silences, whether or not they're undone.
pub fn History.silences_of(self, sender: Text) -> [Size] {
  claim never panics
  claim every at: Size {
    result.has(at) == (at < @log.size and @log[at].is_silence_of(sender))
  }

  @silences.get(sender) else []
}

pub fn History.has_silenced(self, sender: Text) -> Bool {
  claim never panics
  claim result == any action in @log { action.is_silence_of(sender) and counts(action.value, @log) }

  @silences_of(sender).any(at => not @is_undone(at))
}

pub spec fn History.is_exemption(self, at: Int, id: Id) -> Bool {
  0 <= at < @log.size and @log[at].verb.exempts() and @log[at].covers.has(id) and not @is_undone(at)
}

// The position of each device's first unmute, unarchive or snooze of this message that counts.
pub fn History.exemptions(self, id: Id) -> List<Size> {
  claim never panics
  claim every at in result { @is_exemption(at, id) }
  claim every at in 0..@log.size {
    if @is_exemption(at, id) { not result.is_empty() }
  }

  var found = List<Size>()
  for key, trail in @trails {
    invariant found.size + _rest.size() <= @trails.size
    invariant every at in found { @is_exemption(at, id) }
    invariant every at in 0..@log.size {
      if @is_exemption(at, id) and not _rest.has((@log[at].device, :muting)) {
        not found.is_empty()
      }
    }

    if key.1 is not :muting { continue }
    prove positions_in(@trails, key.0, :muting, id) == (trail.get(id) else [])
    positions = trail.get(id) else continue
    prove every at in positions { at < @log.size }
    first = positions.first_where(at => @log[at].verb.exempts() and not @is_undone(at))
    if first is some(at) { found.push(at) }
  }

  found
}

pub fn History.is_exempt(self, id: Id) -> Bool {
  claim never panics
  claim result == any action in @log {
    action.verb.exempts() and action.covers.has(id) and counts(action.value, @log)
  }

  not @exemptions(id).is_empty()
}

// What the user did to see a message is heeded, whatever they did on devices that hadn't heard of
// it.
pub proof fn hiding_less_wins(history: History, action: Frozen<Action>, id: Id, now: Minute) {
  require history.log.has(action), action.covers.has(id), counts(action.value, history.log)
  require every other in history.log {
    not (other.covers.has(id)
      and counts(other.value, history.log)
      and other.knew.includes(action.value))
  }

  claim if action.verb is :unarchive or (action.verb is :snooze(until) and until <= now) {
    not history.is_put_away(id, now)
  }

  claim if action.verb is :unarchive | :snooze(_) | :unmute { history.muting(id) is :unmuted }
  claim if action.verb is :unread { not history.is_read(id) }
}

pub spec fn History.knows(self, action: Frozen<Action>) -> Bool {
  any logged in @log { identical(logged, action) }
}

// A device and a number name just one action.
pub proof fn numbers_are_unique(history: History, a: Frozen<Action>, b: Frozen<Action>) {
  require history.knows(a), history.knows(b), a.device == b.device, a.number == b.number

  claim identical(a, b)
}

pub spec fn History.extends(self, before: History) -> Bool {
  before.log.size <= @log.size and every at, action in before.log { identical(@log[at], action) }
}

pub spec fn History.knows_all_of(self, other: History) -> Bool {
  every action in other.log { @knows(action) }
}

// Each of the user's actions that counts in the other is here too, and counts here.
pub spec fn History.heeds_all_of(self, other: History) -> Bool {
  every action in other.log {
    if action.verb.is_listed() and counts(action.value, other.log) {
      @knows(action) and counts(action.value, @log)
    }
  }
}

// They differ only in their order, their undos and their undone actions.
pub spec fn History.is_like(self, other: History) -> Bool {
  @heeds_all_of(other)
    and other.heeds_all_of(self)
    and every id: Id { @stood_apart.has(id) == other.stood_apart.has(id) }
}

// The order in which actions are learned doesn't change which of them count.
pub proof fn same_actions_count(a: History, b: History) {
  require a.knows_all_of(b), b.knows_all_of(a)

  claim a.is_like(b)

  prove every action: Action { counts(action, a.log) == counts(action, b.log) }
}

// Only the actions that count decide anything, whatever their order.
pub proof fn same_decisions(a: History, b: History, now: Minute) {
  require a.is_like(b)

  claim every id: Id { a.is_put_away(id, now) == b.is_put_away(id, now) }
  claim every id: Id { a.is_read(id) == b.is_read(id) }
  claim every id: Id { a.muting(id) == b.muting(id) }
  claim a.has_stand_ins_of(b)
  claim a.has_silences_of(b) and a.has_exemptions_of(b)

  still_stands(a, b)
  still_stands(b, a)
}

proof fn still_stands(a: History, b: History) {
  require a.heeds_all_of(b), b.heeds_all_of(a)

  claim every id: Id, aspect: Aspect {
    if a.is_set(id, aspect) { b.is_set(id, aspect) }
  }

  claim every reply: Id, missing: Id {
    if a.stands_in(reply, missing) { b.stands_in(reply, missing) }
  }

  claim every sender: Text {
    if a.has_silenced(sender) { b.has_silenced(sender) }
  }

  claim every id: Id {
    if a.is_exempt(id) { b.is_exempt(id) }
  }

  claim every action in a.log, id: Id, aspect: Aspect {
    if stands(action.value, a.log, id, aspect) {
      b.knows(action) and stands(action.value, b.log, id, aspect)
    }
  }
}
