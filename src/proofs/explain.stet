// There's always something to tell the user.
part of explain

// If a message was once out of a device's inbox and is in it now, there's a reason to give.
// `later_mailbox_grew` shows that a device's later mailbox is always such an `after`, and its
// earlier one such a `before`.
pub proof fn every_return_is_explained(
  before: Mailbox,
  after: Mailbox,
  members: [Id],
  id: Id,
  then: Minute,
  now: Minute,
) {
  require before.has_noted_all(), before.has(id), not before.belongs_in_inbox(id, then)
  require after.has_all_of(before),
    after.grew_from(before),
    after.belongs_in_inbox(id, now),
    after.is_conversation(members, id)

  claim if why_back(after, members, now) returns reasons { not reasons.is_empty() }

  spec beginning = before.threads.labels[id]
  more_mail_splits_nothing(before.threads, after.threads)
  prove before.has(beginning) and before.threads.are_together(id, beginning)
  prove after.has(beginning) and after.threads.are_together(id, beginning)
  prove members.has(id) and members.has(beginning) and before.has(beginning)
  if before.is_muted(id) {
    prove before.is_beginning(beginning) and not before.is_unmuted_beginning(beginning)
    reached_beginning_is_near_mute(before, beginning)
    mute_is_remembered(before, after, beginning)
  } else if before.is_silenced(id) {
    silence_is_remembered(before, after, members, id)
    prove is_beyond_silence(after, members)
  } else {
    prove before.history.is_put_away(id, then)
    put_away_is_remembered(before, after, id, then)
  }

  prove before.is_silenced(id) or any member in members {
    was_moved(after, member) or had_put_away_undone(after, member)
  }

  prove any member in members { not after.history.is_put_away(member, now) }
}

proof fn silence_is_remembered(before: Mailbox, after: Mailbox, members: [Id], id: Id) {
  require before.has_noted_all(), after.grew_from(before), before.has(id), before.is_silenced(id)
  require after.is_conversation(members, id)

  claim was_silenced(after, members)

  prove every beginning, _ in before.threads.mail {
    if before.threads.are_together(id, beginning) and before.is_unmuted_beginning(beginning) {
      members.has(beginning) and any at: Size { after.has_hidden(at, beginning) }
    }
  } by {
    prove before.silence_reaches(beginning) and before.is_under_silence(beginning)
    prove any at in 0..before.history.log.size { before.is_hiding(at, beginning) }
    prove any at in 0..before.history.log.size { before.has_hidden(at, beginning) }
  }
}

// Some archive, snooze or mute covered it, which may have been undone since.
spec fn was_ever_put_away(mailbox: Mailbox, id: Id) -> Bool {
  any action in mailbox.history.log {
    action.verb is :archive | :snooze(_) | :mute and action.covers.has(id)
  }
}

// What put a message away either still counts, or has been undone.
proof fn put_away_is_remembered(before: Mailbox, after: Mailbox, id: Id, then: Minute) {
  require after.has_all_of(before), before.history.is_put_away(id, then)

  claim was_moved(after, id) or had_put_away_undone(after, id)

  prove was_ever_put_away(after, id)
}

proof fn mute_is_remembered(before: Mailbox, after: Mailbox, id: Id) {
  require after.has_all_of(before), before.has(id), is_near_mute(before, id)

  claim was_moved(after, id) or had_put_away_undone(after, id)

  prove every other: Id {
    if before.history.muting(other) is :muted { was_ever_put_away(after, other) }
  }

  // A parent is lost only if the mute for which it stood in has been undone.
  prove every parent: Id {
    if before.has_parent(id, parent) {
      after.has_parent(id, parent) or had_put_away_undone(after, id)
    }
  }

  prove every other: Id {
    if was_ever_put_away(after, other) and (other == id or after.has_parent(id, other)) {
      after.history.is_set(other, :place) or had_put_away_undone(after, id)
    }
  }
}

// If a message is waiting, then some placing either missed it or doesn't keep it away.
proof fn placing_missed_or_returned(
  mailbox: Mailbox,
  members: [Id],
  ids: [Id],
  placings: [Frozen<Action>],
  now: Minute,
) {
  require are_with_parents(ids, mailbox, members)
  require every action in placings, id in action.covers { mailbox.history.is_set(id, :place) }
  require every id in ids, action in mailbox.history.log {
    if stands(action.value, mailbox.history.log, id, :place) {
      any kept in placings { identical(kept, action) }
    }
  }

  claim every id in members {
    mailbox.history.is_put_away(id, now)
      or placings.is_empty()
      or any_missed(mailbox, members, placings, now)
      or any action in placings { not action.verb.hides(now) }
  } by {
    prove ids.has(id)

    // If something moved it and it's still waiting, then one of those actions doesn't hide it.
    prove if not mailbox.history.is_put_away(id, now) and mailbox.history.is_set(id, :place) {
      any action in placings { not action.verb.hides(now) }
    }

    // If nothing moved it, then every placing missed it.
    prove if not placings.is_empty() and not mailbox.history.is_set(id, :place) {
      not placings[0].covers.has(id)
    }
  }
}

// An exempt conversation that nothing has moved has an unmute in force.
proof fn exemption_is_an_unmute(mailbox: Mailbox, members: [Id], ids: [Id]) {
  require are_with_parents(ids, mailbox, members)

  claim if (any id in members { mailbox.brings_exemption(id) })
      and not any id in ids { mailbox.history.is_set(id, :place) } {
    any id in ids, action in mailbox.history.log {
      stands(action.value, mailbox.history.log, id, :muting) and action.verb is :unmute
    }
  } by {
    prove every id in members {
      if mailbox.threads.mail.get(id) is some(message) {
        every other in message.references { mailbox.has_parent(id, other) and ids.has(other) }
      }
    }

    prove any id in ids { mailbox.history.is_exempt(id) }
    prove every id in ids {
      if mailbox.history.is_exempt(id) {
        any action in mailbox.history.log {
          stands(action.value, mailbox.history.log, id, :muting) and action.verb is :unmute
        }
      }
    } by {
      prove mailbox.history.is_set(id, :muting)
      prove not mailbox.history.in_force(id, :muting).is_empty()
      prove mailbox.history.in_force(id, :muting)[0].verb is :unmute
    }
  }
}

// What keeps it away is there to be found.
proof fn away_has_cause(mailbox: Mailbox, members: [Id], now: Minute) {
  require is_away(mailbox, members, now)

  claim has_cause(mailbox, members, now)

  prove every id: Id {
    if mailbox.is_conversation(members, id) and not mailbox.belongs_in_inbox(id, now) {
      has_cause(mailbox, members, now)
    }
  } by {
    spec beginning = mailbox.threads.labels[id]
    prove members.has(beginning) and members.has(id)
    prove mailbox.is_muted(id) == not members.any(member => mailbox.is_unmuted_beginning(member))

    prove mailbox.is_muted(id) or mailbox.is_silenced(id) or mailbox.history.is_put_away(id, now)
  }
}

spec fn is_near_mute(mailbox: Mailbox, id: Id) -> Bool {
  mailbox.history.muting(id) is :muted or any parent: Id {
    mailbox.has_parent(id, parent) and mailbox.history.muting(parent) is :muted
  }
}

proof fn reached_beginning_is_near_mute(mailbox: Mailbox, id: Id) {
  require mailbox.is_beginning(id), not mailbox.is_unmuted_beginning(id)

  claim is_near_mute(mailbox, id)
}

spec fn has_cause(mailbox: Mailbox, members: [Id], now: Minute) -> Bool {
  if not members.any(id => mailbox.is_unmuted_beginning(id)) {
    any id in members { is_near_mute(mailbox, id) }
  } else if any id in members { not mailbox.history.is_put_away(id, now) } {
    any id in members { mailbox.is_silenced_beginning(id) }
  } else {
    any id in members { mailbox.history.is_set(id, :place) }
  }
}
