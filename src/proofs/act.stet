// An action takes effect at once on its own device, since it knew of all the others.
part of mailbox

proof fn action_takes_effect(before: Mailbox, action: Frozen<Action>, id: Id, after: Mailbox) {
  require identical(after.history.log, before.history.log + [action])
  require identical(after.threads, before.threads), identical(action.knew, before.history.progress)
  require before.has(id), after.is_covered_by(action.value, id)
  require action.verb.is_listed(), action.verb is not :silence(_)

  claim after.shows_effect(action.verb, id, before)
  claim after.marks_and_moves_just(action.value, before)

  spec verb = action.verb
  latest_action_decides(before.history, action, after.history)
  prove every time: Minute {
    if verb is :archive | :unarchive | :snooze(_) | :mute {
      after.is_waiting(id, time) == not verb.hides(time)
    }
  }

  spec beginning = after.threads.labels[id]
  prove after.is_beginning(beginning) and action.covers.has(beginning)
  prove every other: Id { after.is_beginning(other) == before.is_beginning(other) }
  prove if verb.exempts() { after.is_unmuted_beginning(beginning) }

  silences_after(before.history, action, after.history)
  prove if verb.exempts() { after.brings_exemption(id) and after.is_exempt(id) }
  if verb is :archive | :read | :unread {
    same_unmuted_beginnings(before, after)
    same_muted_and_silenced(before, after)
  }
}

// An action that knew of the whole log decides just what it sets.
proof fn latest_action_decides(before: History, action: Frozen<Action>, after: History) {
  require identical(after.log, before.log + [action]), identical(action.knew, before.progress)
  require action.verb.is_listed()

  claim every id: Id {
    after.is_read(id)
      == if touches(action.value, id, :read_mark) {
        action.verb is :read
      } else {
        before.is_read(id)
      }
  }

  claim every id: Id, time: Minute {
    after.is_put_away(id, time)
      == if touches(action.value, id, :place) {
        action.verb.hides(time)
      } else {
        before.is_put_away(id, time)
      }
  }

  claim every id: Id {
    if touches(action.value, id, :muting) {
      if action.verb is :mute { after.muting(id) is :muted } else { after.muting(id) is :unmuted }
    } else {
      after.muting(id) == before.muting(id)
    }
  }

  claim if action.verb is not :mute { after.has_stand_ins_of(before) }

  counts_after(before.log, action, after.log)
  others_are_untouched(before, action, after)

  // It knew of all the others, so wherever it sets something, it alone stands.
  prove every id: Id, aspect: Aspect {
    if touches(action.value, id, aspect) {
      stands(action.value, after.log, id, aspect)
        and every earlier in before.log { not stands(earlier.value, after.log, id, aspect) }
    }
  }
}
