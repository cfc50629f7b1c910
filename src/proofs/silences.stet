// A silence that hid a conversation is always found again.
part of silences

pub spec fn are_silences(hidings: [Hiding], history: History) -> Bool {
  every hiding in hidings {
    hiding.at < history.log.size
      and history.log[hiding.at].verb is :silence(_)
      and (not hiding.was_lifted or history.is_undone(hiding.at))
  }
}

// The action silenced the sender of this start, which came before any undo and wasn't exempt yet.
spec fn may_have_hidden(mailbox: Mailbox, id: Id, at: Int) -> Bool {
  history = mailbox.history
  0 <= at < history.log.size
    and mailbox.threads.mail.get(id) is some(message)
    and message.references.is_empty()
    and history.log[at].is_silence_of(message.sender)
    and (every undo in history.undos[at] { came_by(mailbox, id, undo) })
    and every earlier in 0..at, other: Id {
      not ((other == id or message.references.has(other)) and history.is_exemption(earlier, other))
    }
}

// The message was here before the action at this position was.
spec fn came_by(mailbox: Mailbox, id: Id, at: Int) -> Bool {
  mailbox.arrivals.get(id) is some(arrival) and arrival <= at
}

spec fn was_start_at(mailbox: Mailbox, id: Id, at: Int) -> Bool {
  came_by(mailbox, id, at)
    and mailbox.threads.mail.get(id) is some(message)
    and (message.references.is_empty() or any earlier, action in mailbox.history.log {
      earlier < at and action.verb is :stand_apart and action.covers.has(id)
    })
}

spec fn is_never_reached(mailbox: Mailbox, id: Id) -> Bool {
  not mailbox.was_ever_muted(id)
    and every at in 0..mailbox.history.log.size { not may_have_hidden(mailbox, id, at) }
}

spec fn was_open_at(mailbox: Mailbox, members: [Id], at: Int) -> Bool {
  (any id in members {
    was_start_at(mailbox, id, at) and is_never_reached(mailbox, id)
  })
    and every id in members {
      if mailbox.threads.joiners.has(id) { came_by(mailbox, id, at) }
    }
}

// Some silence may have hidden the conversation on this device.
pub spec fn was_silenced(mailbox: Mailbox, members: [Id]) -> Bool {
  opaque

  any id in members, at in 0..mailbox.history.log.size {
    may_have_hidden(mailbox, id, at) and not was_open_at(mailbox, members, at)
  }
}

pub proof fn silence_is_remembered(before: Mailbox, after: Mailbox, members: [Id], id: Id) {
  require after.grew_from(before), before.has(id), before.is_silenced(id)
  require after.is_conversation(members, id)

  claim was_silenced(after, members)

  starts_may_have_been_hidden(before, after, id)
  prove every other, _ in before.threads.mail {
    if before.threads.are_together(id, other) { members.has(other) }
  }

  prove any start in members, at in 0..before.history.log.size { may_have_hidden(after, start, at) }
  prove every at in 0..before.history.log.size { not was_open_at(after, members, at) } by {
    was_not_open(before, after, members, id, at)
  }
}

proof fn starts_may_have_been_hidden(before: Mailbox, after: Mailbox, id: Id) {
  require after.grew_from(before), before.is_silenced(id)

  claim every start, _ in before.threads.mail {
    if before.threads.are_together(id, start) and before.is_unmuted_start(start) {
      any at in 0..before.history.log.size { may_have_hidden(after, start, at) }
    }
  } by {
    still_may_have_hidden(before, after, start)
  }
}

// A start that nothing ever reached wasn't in the silenced conversation, so a join has come since.
proof fn was_not_open(before: Mailbox, after: Mailbox, members: [Id], id: Id, at: Int) {
  require after.grew_from(before), before.has(id), before.is_silenced(id)
  require after.is_conversation(members, id), at < before.history.log.size

  claim not was_open_at(after, members, at)

  prove every other in members {
    if was_start_at(after, other, at) and is_never_reached(after, other) {
      before.has(other) and not before.threads.are_together(id, other)
    }
  } by {
    was_unmuted_start(before, after, other, at)
    starts_may_have_been_hidden(before, after, id)
  }

  prove every other in members {
    if before.has(other) and not before.threads.are_together(id, other) {
      any joiner in members {
        after.threads.joiners.has(joiner) and not came_by(after, joiner, at)
      }
    }
  } by {
    join_came_later(before, after, id, other, at)
  }
}

proof fn join_came_later(before: Mailbox, after: Mailbox, id: Id, other: Id, at: Int) {
  require after.grew_from(before), before.has(id), before.has(other), at < before.history.log.size
  require after.threads.are_together(id, other), not before.threads.are_together(id, other)

  claim any joiner in after.threads.joiners {
    after.has(joiner) and after.threads.are_together(id, joiner) and not came_by(after, joiner, at)
  }

  prove after.threads.has_new_joiner(before.threads, id)
}

proof fn still_may_have_hidden(before: Mailbox, after: Mailbox, id: Id) {
  require after.grew_from(before), before.is_start(id)
  require before.is_silenced_start(id), not before.brings_exemption(id)

  claim any at in 0..before.history.log.size { may_have_hidden(after, id, at) }

  spec sender = before.threads.mail[id].sender
  prove after.is_start(id)
  prove every at in 0..before.history.log.size {
    if before.history.is_undone(at) { after.history.is_undone(at) }
  }

  prove every at, action in before.history.log {
    if action.is_silence_of(sender) and not before.history.is_undone(at) {
      may_have_hidden(after, id, at)
    }
  } by {
    prove every undo in after.history.undos[at] { undo >= before.history.log.size }
    prove every earlier in 0..at, other: Id {
      if after.history.is_exemption(earlier, other) { before.history.is_exempt(other) }
    }
  }
}

proof fn was_unmuted_start(before: Mailbox, after: Mailbox, id: Id, at: Int) {
  require after.grew_from(before), at < before.history.log.size
  require was_start_at(after, id, at), not after.was_ever_muted(id)

  claim before.has(id) and before.is_unmuted_start(id)

  prove before.has(id) and before.is_start(id) and not before.was_ever_muted(id)

  reached_only_if_muted(before, id)
}
