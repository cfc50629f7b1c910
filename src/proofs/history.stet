// What one more action changes, and that the order of the log decides nothing.
part of history

proof fn remembers_all_its_own(history: History, action: Action) {
  require history.is_next(action)

  claim every earlier in history.log {
    if earlier.device == action.device { action.remembers(earlier.value) }
  }
}

pub proof fn counts_after(
  before: [Frozen<Action>],
  action: Frozen<Action>,
  after: [Frozen<Action>],
) {
  require identical(after, before + [action])

  claim every other: Action {
    counts(other, after) == (counts(other, before) and not action.undoes(other))
  }

  claim if every other in after { not other.knew.includes(action.value) } {
    counts(action.value, after)
  }
}

// An action that isn't an undo changes only the aspects that it sets, of the messages that it
// covers.
pub proof fn others_are_untouched(before: History, action: Frozen<Action>, after: History) {
  require identical(after.log, before.log + [action])

  claim every id: Id, aspect: Aspect {
    if action.verb is not :undo(_, _) and not touches(action.value, id, aspect) {
      after.is_set(id, aspect) == before.is_set(id, aspect) and every other: Action {
        stands(other, after.log, id, aspect) == stands(other, before.log, id, aspect)
      }
    }
  }

  counts_after(before.log, action, after.log)
}

// An action that isn't an undo adds its own silence or exemptions, and ends none.
pub proof fn silences_after(before: History, action: Frozen<Action>, after: History) {
  require identical(after.log, before.log + [action]), action.verb is not :undo(_, _)

  claim every sender: Text {
    after.has_silenced(sender) == (before.has_silenced(sender) or action.is_silence_of(sender))
  }

  claim every id: Id {
    after.is_exempt(id)
      == (before.is_exempt(id) or (action.verb.exempts() and action.covers.has(id)))
  }

  counts_after(before.log, action, after.log)
}

// Each device's latest action has replaced its earlier ones, and all that those replaced.
proof fn latest_decide(history: History, latest: [Size], id: Id, aspect: Aspect) {
  require history.are_latest(latest, id, aspect)

  claim every at in 0..history.log.size {
    stands(history.log[at].value, history.log, id, aspect)
      == (latest.has(at) and not latest.any(other => history.replaces(other, at)))
  }

  spec log = history.log
  prove every at in 0..log.size, other in 0..log.size {
    if history.is_live(other, id, aspect) and log[other].knew.includes(log[at].value) {
      any later in latest { history.replaces(later, at) }
    }
  }

  prove every at in 0..log.size {
    if stands(log[at].value, log, id, aspect) { latest.has(at) }
  }
}

pub proof fn same_muted_stand_ins(a: History, b: History) {
  require every id: Id { a.muting(id) == b.muting(id) }
  require a.has_stand_ins_of(b)

  claim every id: Id { a.has_muted_stand_in(id) == b.has_muted_stand_in(id) }
}

// What the user did to see a message is heeded, whatever they did on devices that hadn't heard of
// it.
pub proof fn hiding_less_wins(history: History, action: Frozen<Action>, id: Id, now: Minute) {
  require history.log.has(action), action.covers.has(id), counts(action.value, history.log)
  require every other in history.log {
    not (other.covers.has(id)
      and counts(other.value, history.log)
      and other.knew.includes(action.value))
  }

  claim if action.verb is :unarchive or (action.verb is :snooze(until) and until <= now) {
    not history.is_put_away(id, now)
  }

  claim if action.verb is :unarchive | :snooze(_) | :unmute { history.muting(id) is :unmuted }
  claim if action.verb is :unread { not history.is_read(id) }
}

// A device and a number name just one action.
pub proof fn numbers_are_unique(history: History, a: Frozen<Action>, b: Frozen<Action>) {
  require history.knows(a), history.knows(b), a.device == b.device, a.number == b.number

  claim identical(a, b)
}

// The order in which actions are learned doesn't change which of them count.
pub proof fn same_actions_count(a: History, b: History) {
  require a.knows_all_of(b), b.knows_all_of(a)

  claim a.is_like(b)

  prove every action: Action { counts(action, a.log) == counts(action, b.log) }
}

// Only the actions that count decide anything, whatever their order.
pub proof fn same_decisions(a: History, b: History, now: Minute) {
  require a.is_like(b)

  claim every id: Id { a.is_put_away(id, now) == b.is_put_away(id, now) }
  claim every id: Id { a.is_read(id) == b.is_read(id) }
  claim every id: Id { a.muting(id) == b.muting(id) }
  claim a.has_stand_ins_of(b)
  claim a.has_silences_of(b) and a.has_exemptions_of(b)

  still_stands(a, b)
  still_stands(b, a)
}

proof fn still_stands(a: History, b: History) {
  require a.heeds_all_of(b), b.heeds_all_of(a)

  claim every id: Id, aspect: Aspect {
    if a.is_set(id, aspect) { b.is_set(id, aspect) }
  }

  claim every reply: Id, missing: Id {
    if a.stands_in(reply, missing) { b.stands_in(reply, missing) }
  }

  claim every sender: Text {
    if a.has_silenced(sender) { b.has_silenced(sender) }
  }

  claim every id: Id {
    if a.is_exempt(id) { b.is_exempt(id) }
  }

  claim every action in a.log, id: Id, aspect: Aspect {
    if stands(action.value, a.log, id, aspect) {
      b.knows(action) and stands(action.value, b.log, id, aspect)
    }
  }
}
