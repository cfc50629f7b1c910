// Finds the actions that bear on a conversation, for its explanation.
part of explain

spec fn are_with_parents(ids: [Id], mailbox: Mailbox, members: [Id]) -> Bool {
  every id in members {
    ids.has(id) and every parent: Id {
      if mailbox.has_parent(id, parent) { ids.has(parent) }
    }
  }
}

// A conversation's messages, and their parents, which actions may cover even if they're missing.
fn with_parents(mailbox: Mailbox, members: [Id]) -> List<Id> {
  claim are_with_parents(result, mailbox, members)

  var ids = Set.of(members)
  for done, id in members {
    invariant every member in members { ids.has(member) }
    invariant every member in members[..done], parent: Id {
      if mailbox.has_parent(member, parent) { ids.has(parent) }
    }

    ids.add_all(mailbox.parents(id))
  }

  ids.into_list()
}

fn in_force(mailbox: Mailbox, ids: [Id], aspect: Aspect) -> List<Frozen<Action>> {
  claim result.is_empty() == not any id in ids { mailbox.history.is_set(id, aspect) }
  claim every action in result, id in action.covers { mailbox.history.is_set(id, aspect) }
  claim every id in ids, action in mailbox.history.log {
    if stands(action.value, mailbox.history.log, id, aspect) {
      any kept in result { identical(kept, action) }
    }
  }

  found = ids.flat_map(id => mailbox.history.in_force(id, aspect))
  prove every action in found { mailbox.history.knows(action) }

  in_order(found)
}

// Each of these actions once, oldest first.
fn in_order(actions: [Frozen<Action>]) -> List<Frozen<Action>> {
  claim every kept in result {
    any action in actions { identical(action, kept) }
  }

  claim every action in actions {
    any kept in result {
      kept.device == action.device and kept.number == action.number
    }
  }

  var ordered = actions.sorted_by(action => action.order())
  ordered.dedup_by(action => (action.device[..], action.number))
  ordered
}

// The mutes that hold on any of these messages.
fn mutes_of(mailbox: Mailbox, ids: [Id]) -> List<Frozen<Action>> {
  claim result.is_empty() == not any id in ids { mailbox.history.muting(id) is :muted }

  in_force(mailbox, ids.filter(id => mailbox.history.muting(id) is :muted), :muting)
}

// The unmuted beginnings that some mute would have had to spread to. If every mute covered one,
// then none had to: it has been unmuted since.
fn beginnings_beyond_mutes(mailbox: Mailbox, members: [Id], ids: [Id]) -> List<Id> {
  mutes = mutes_of(mailbox, ids)
  members.filter(
    id => mailbox.is_unmuted_beginning(id) and mutes.any(mute => not mute.covers.has(id))
  )
}

// The positions of a conversation's undone archives, snoozes and mutes. A mute of another reply to
// a missing message is among them, since it hid this one too.
fn undone_put_aways(mailbox: Mailbox, members: [Id], ids: [Id]) -> List<Size> {
  proved require are_with_parents(ids, mailbox, members)

  spec log = mailbox.history.log
  claim every at in result { at < log.size and mailbox.history.is_undone(at) }
  claim every id in members, at in 0..log.size {
    if mailbox.history.is_undone(at) and bears_on(log[at].value, mailbox, id) { result.has(at) }
  }

  history = mailbox.history
  undone =
    history.undone_moves(ids).union(history.undone_mutes_lacking(answered_by(mailbox, members)))
  prove every id in members, at in 0..log.size {
    if history.is_undone(at) and bears_on(log[at].value, mailbox, id) { undone.has(at) }
  }

  undone.keys().filter(at => history.log[at].verb is not :unarchive)
}

// Each message that one of these answers, which may be missing.
fn answered_by(mailbox: Mailbox, members: [Id]) -> List<Id> {
  claim every id in members {
    mailbox.has(id)
      and every other in mailbox.threads.mail[id].references { other == id or result.has(other) }
  }

  var answered = Set<Id>()
  for done, id in members {
    invariant every member in members[..done] {
      mailbox.has(member) and every other in mailbox.threads.mail[member].references {
        other == member or answered.has(other)
      }
    }

    answered.extend(mailbox.threads.mail[id].references.filter(other => other != id))
  }

  answered.into_list()
}

// Some action has moved this message, or one of its parents.
spec fn was_moved(mailbox: Mailbox, id: Id) -> Bool {
  mailbox.history.is_set(id, :place) or any parent: Id {
    mailbox.has_parent(id, parent) and mailbox.history.is_set(parent, :place)
  }
}

// The action put away this message or one of its parents, or muted another reply to a missing one.
spec fn bears_on(action: Action, mailbox: Mailbox, id: Id) -> Bool {
  action.verb is :archive | :snooze(_) | :mute
    and (action.covers.has(id)
      or (any parent: Id { mailbox.has_parent(id, parent) and action.covers.has(parent) })
      or (mailbox.threads.mail.get(id) is some(message)
        and any missing in message.references, reply: Id {
          missing != id and names_gap(action, missing, reply)
        }))
}

spec fn had_put_away_undone(mailbox: Mailbox, id: Id) -> Bool {
  any at in 0..mailbox.history.log.size {
    mailbox.history.is_undone(at) and bears_on(mailbox.history.log[at].value, mailbox, id)
  }
}

spec fn is_beyond_silence(mailbox: Mailbox, members: [Id]) -> Bool {
  any id in members {
    mailbox.is_open_beginning(id) or mailbox.brings_exemption(id)
  }
}

spec fn any_missed(
  mailbox: Mailbox,
  members: [Id],
  placings: [Frozen<Action>],
  now: Minute,
) -> Bool {
  any action in placings, id in members {
    action.verb.hides(now)
      and not mailbox.history.is_put_away(id, now)
      and not action.covers.has(id)
  }
}
