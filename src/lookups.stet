// Finds actions through the history's indexes, so that no question has to read the whole log.
part of history

// The actions that decide this aspect of a message. There are several if they were concurrent.
pub fn History.in_force(self, id: Id, aspect: Aspect) -> List<Frozen<Action>> {
  claim never panics
  claim every action in result {
    action.covers.has(id) and any logged in @log { identical(logged, action) }
  }

  claim every action in result { stands(action.value, @log, id, aspect) }
  claim every action in @log {
    if stands(action.value, @log, id, aspect) {
      any found in result { identical(found, action) }
    }
  }

  claim result.is_empty() == not @is_set(id, aspect)

  // The last action that counts and touches it stands.
  prove if @log.find_last_where(
    action => touches(action.value, id, aspect) and counts(action.value, @log)
  ) is some(last) {
    stands(@log[last].value, @log, id, aspect)
  }

  latest = @latest_by_device(id, aspect)
  proof latest_decide(self, latest, id, aspect)
  standing = latest.filter(at => not latest.any(other => @replaces(other, at)))
  prove every at in 0..@log.size { standing.has(at) == stands(@log[at].value, @log, id, aspect) }
  prove every at in standing { at < @log.size }
  standing.map(at => @log[at])
}

fn History.replaces(self, later: Size, at: Size) -> Bool {
  later > at and @log[later].knew.includes(@log[at].value)
}

spec fn History.is_live(self, at: Int, id: Id, aspect: Aspect) -> Bool {
  0 <= at < @log.size and touches(@log[at].value, id, aspect) and counts(@log[at].value, @log)
}

spec fn History.are_latest(self, latest: [Size], id: Id, aspect: Aspect) -> Bool {
  (every at in latest { @is_live(at, id, aspect) }) and every at in 0..@log.size {
    if @is_live(at, id, aspect) {
      any later in latest { later >= at and @log[later].device == @log[at].device }
    }
  }
}

// The position of each device's latest action that counts and sets this aspect of this message.
fn History.latest_by_device(self, id: Id, aspect: Aspect) -> List<Size> {
  claim never panics
  claim @are_latest(result, id, aspect)

  var latest = List<Size>()
  for key, trail in @trails {
    invariant latest.size + _rest.size() <= @trails.size
    invariant every at in latest { @is_live(at, id, aspect) }
    invariant every at in 0..@log.size {
      if @is_live(at, id, aspect) and not _rest.has((@log[at].device, aspect)) {
        any later in latest { later >= at and @log[later].device == @log[at].device }
      }
    }

    if key.1 != aspect { continue }
    prove positions_in(@trails, key.0, aspect, id) == (trail.get(id) else [])
    positions = trail.get(id) else continue
    prove every at in positions { at < @log.size }
    if @last_that_counts(positions) is some(at) { latest.push(at) }
  }

  latest
}

fn History.last_that_counts(self, positions: [Size]) -> Size? {
  proved require every at in positions { at < @log.size }

  claim never panics
  claim if result is some(last) { positions.has(last) and not @is_undone(last) }
  claim every at in positions {
    @is_undone(at) or (result is some(last) and if never_falls(positions) { at <= last })
  }

  positions.last_where(at => not @is_undone(at))
}

pub fn History.stand_ins_for(self, missing: Id) -> List<Id> {
  claim never panics
  claim every reply: Id { result.has(reply) == @stands_in(reply, missing) }

  prove every reply: Id {
    @stands_in(reply, missing) == any at in 0..@log.size {
      has_mute(@stand_ins, missing, reply, at) and not @is_undone(at)
    }
  }

  replies = @stand_ins.get(missing) else return []
  prove every reply, mutes in replies {
    every at in mutes { has_mute(@stand_ins, missing, reply, at) and at < @log.size }
  }

  replies.keys().filter(reply => @last_that_counts(replies[reply]) is not none)
}

// The positions of this sender's silences, whether or not they're undone.
pub fn History.silences_of(self, sender: Text) -> [Size] {
  claim never panics
  claim every at: Size {
    result.has(at) == (at < @log.size and @log[at].is_silence_of(sender))
  }

  @silences.get(sender) else []
}

pub spec fn History.is_exemption(self, at: Int, id: Id) -> Bool {
  0 <= at < @log.size and @log[at].verb.exempts() and @log[at].covers.has(id) and not @is_undone(at)
}

// The position of each device's first unmute, unarchive or snooze of this message that counts.
pub fn History.exemptions(self, id: Id) -> List<Size> {
  claim never panics
  claim every at in result { @is_exemption(at, id) }
  claim every at in 0..@log.size {
    if @is_exemption(at, id) { not result.is_empty() }
  }

  var found = List<Size>()
  for key, trail in @trails {
    invariant found.size + _rest.size() <= @trails.size
    invariant every at in found { @is_exemption(at, id) }
    invariant every at in 0..@log.size {
      if @is_exemption(at, id) and not _rest.has((@log[at].device, :muting)) {
        not found.is_empty()
      }
    }

    if key.1 is not :muting { continue }
    prove positions_in(@trails, key.0, :muting, id) == (trail.get(id) else [])
    positions = trail.get(id) else continue
    prove every at in positions { at < @log.size }
    first = positions.first_where(at => @log[at].verb.exempts() and not @is_undone(at))
    if first is some(at) { found.push(at) }
  }

  found
}

// The positions of the undone actions that had moved one of these messages.
pub fn History.undone_moves(self, ids: [Id]) -> Set<Size> {
  claim every at in result { at < @log.size and @is_undone(at) }
  claim every id in ids, at in 0..@log.size {
    if touches(@log[at].value, id, :place) and @is_undone(at) { result.has(at) }
  }

  prove every id in ids, at in 0..@log.size {
    if touches(@log[at].value, id, :place) {
      positions_in(@trails, @log[at].device, :place, id).has(at)
    }
  }

  var found = Set<Size>()
  for key, trail in @trails {
    invariant every at in found { at < @log.size and @is_undone(at) }
    invariant every id in ids, at in 0..@log.size {
      if touches(@log[at].value, id, :place)
          and @is_undone(at)
          and not _rest.has((@log[at].device, :place)) {
        found.has(at)
      }
    }

    if key.1 is :place { found.add_all(@undone_in(trail, ids)) }
  }

  found
}

// The positions of the undone mutes of conversations that lacked one of these messages.
pub fn History.undone_mutes_lacking(self, ids: [Id]) -> Set<Size> {
  claim every at in result { at < @log.size and @is_undone(at) }
  claim every id in ids, at in 0..@log.size, reply: Id {
    if names_gap(@log[at].value, id, reply) and @is_undone(at) { result.has(at) }
  }

  var found = Set<Size>()
  for done, id in ids {
    invariant every at in found { at < @log.size and @is_undone(at) }
    invariant every earlier in ids[..done], at in 0..@log.size, reply: Id {
      if has_mute(@stand_ins, earlier, reply, at) and @is_undone(at) { found.has(at) }
    }

    if @stand_ins.get(id) is some(replies) { found.add_all(@undone_in(replies, replies.keys())) }
  }

  found
}

// Of the positions that the index has for these messages, those of undone actions.
fn History.undone_in(self, index: Map<Id, List<Size>>, ids: [Id]) -> Set<Size> {
  claim every at in result { at < @log.size and @is_undone(at) }
  claim every id in ids, at in 0..@log.size {
    if index.get(id) is some(positions) and positions.has(at) and @is_undone(at) { result.has(at) }
  }

  var found = Set<Size>()
  for id in ids {
    if index.get(id) is some(positions) { found.extend(positions.filter(at => @is_undone(at))) }
  }

  found
}
