// Records which silences have hidden each message on this device, as mail and actions arrive.
// Later joins, mutes and undos would make that hard to work out afterwards.
part of mailbox

// For each message that answers nothing, the positions in the log of some of its sender's silences.
pub type SilenceLists = Map<Id, List<Size>>

spec fn lists(silences: SilenceLists, id: Id, at: Size) -> Bool {
  silences.get(id) is some(positions) and positions.has(at)
}

// The action at this position silenced the sender of this message, which answers nothing.
pub spec fn Mailbox.is_silence_on(self, at: Size, id: Id) -> Bool {
  at < @history.log.size
    and @threads.mail.get(id) is some(message)
    and message.references.is_empty()
    and @history.log[at].is_silence_of(message.sender)
}

// Silences mute its conversation, and no mute does their work for this beginning.
pub spec fn Mailbox.is_under_silence(self, id: Id) -> Bool {
  opaque

  @is_unmuted_beginning(id) and @is_silenced(id)
}

pub spec fn Mailbox.is_hiding(self, at: Size, id: Id) -> Bool {
  @is_silence_on(at, id) and not @history.is_undone(at) and @is_under_silence(id)
}

pub spec fn Mailbox.has_hidden(self, at: Size, id: Id) -> Bool { lists(@hidden_by, id, at) }

// This silence, unless it's undone, is on record as having hidden the message, or is pending and
// isn't hiding it.
spec fn Mailbox.has_noted(self, at: Size, id: Id) -> Bool {
  if @is_silence_on(at, id) and not @history.is_undone(at) {
    @has_hidden(at, id) or (lists(@pending, id, at) and not @is_under_silence(id))
  }
}

pub spec fn Mailbox.has_noted_all(self) -> Bool {
  opaque

  every id: Id, at: Size { @has_noted(at, id) }
}

// The record has lost nothing, and has gained only silences that are hiding something now.
spec fn Mailbox.noted_truly(self, before: Mailbox) -> Bool {
  every id: Id, at: Size {
    if before.has_hidden(at, id) {
      @has_hidden(at, id)
    } else if @has_hidden(at, id) {
      @is_hiding(at, id)
    }
  }
}

// A new reply brings nothing under a silence, so only a message that answers nothing needs a look.
fn Mailbox.note_mail(edit self, id: Id) {
  claim @noted_truly(old self)
  claim if every other: Id, at: Size { other == id or (old self).has_noted(at, other) } {
    @has_noted_all()
  }

  if not @silence_reaches(id) { return }
  @pending[id] = copy @history.silences_of(@threads.mail[id].sender)
  proof same_under_silence(old self, self)
  @note_hidden([id])
}

// This follows each action that's added to the log.
fn Mailbox.note_action(edit self, verb: Verb) {
  proved require @history.log.last() is some(action) and action.verb == verb

  claim @noted_truly(old self)
  claim if (old self).awaits_note(verb) { @has_noted_all() }

  if verb is :silence(sender) {
    add_pending(edit @pending, @threads.first_messages_from(sender), @history.log.size - 1)
  }

  proof same_under_silence(old self, self)
  if may_start_hiding(verb) { @note_hidden(@pending.keys()) }
}

// All is noted, but for the last action and what that may have begun to hide.
spec fn Mailbox.awaits_note(self, verb: Verb) -> Bool {
  every id: Id, at: Size {
    @has_noted(at, id)
      or (may_start_hiding(verb) and (lists(@pending, id, at) or at == @history.log.size - 1))
  }
}

// A mute may reach the last beginning that a silence didn't, and an undo may end a mute or an
// exemption.
fn may_start_hiding(verb: Verb) -> Bool { verb is :silence(_) | :mute | :undo(_, _) }

fn add_pending(edit pending: SilenceLists, ids: [Id], position: Size) {
  claim every id: Id, at: Size {
    lists(pending, id, at) == (lists(old pending, id, at) or (ids.has(id) and at == position))
  }

  for done, id in ids {
    invariant every other: Id, at: Size {
      lists(pending, other, at)
        == (lists(old pending, other, at) or (ids[..done].has(other) and at == position))
    }

    pending.get_or_insert(id, []).push(position)
  }
}

fn Mailbox.note_hidden(edit self, ids: [Id]) {
  claim @noted_truly(old self)
  claim if every id: Id, at: Size {
    (old self).has_noted(at, id) or (ids.has(id) and lists(old @pending, id, at))
  } {
    @has_noted_all()
  }

  hidden = @under_silence(ids)
  move_to_hidden(edit @pending, edit @hidden_by, hidden, @history)
  proof same_under_silence(old self, self)
}

// Each conversation is searched once, however many of these messages it has.
fn Mailbox.under_silence(self, ids: [Id]) -> List<Id> {
  claim every id: Id { result.has(id) == (ids.has(id) and @is_under_silence(id)) }

  beginnings = ids.filter(id => @is_unmuted_beginning(id))
  labels = Set.of(beginnings.map(id => @threads.labels[id]))
  silenced = labels.filter(label => not @is_beyond_silence(label))
  prove every id in beginnings {
    labels.has(@threads.labels[id]) and silenced.has(@threads.labels[id]) == @is_silenced(id)
  } by {
    prove not @is_muted(id)
    prove @is_beyond_silence(@threads.labels[id]) == (@has_open_beginning(id) or @is_exempt(id))
  }

  beginnings.filter(id => silenced.has(@threads.labels[id]))
}

// A pending silence that has been undone is dropped, since it can never hide anything.
fn move_to_hidden(
  edit pending: SilenceLists,
  edit hidden_by: SilenceLists,
  ids: [Id],
  history: History,
) {
  claim every id: Id, at: Size {
    lists(pending, id, at) == (lists(old pending, id, at) and not ids.has(id))
  }

  claim every id: Id, at: Size {
    lists(hidden_by, id, at)
      == (lists(old hidden_by, id, at)
        or (ids.has(id)
          and lists(old pending, id, at)
          and at < history.log.size
          and not history.is_undone(at)))
  }

  for done, id in ids {
    invariant every other: Id, at: Size {
      lists(pending, other, at) == (lists(old pending, other, at) and not ids[..done].has(other))
    }

    invariant every other: Id, at: Size {
      lists(hidden_by, other, at)
        == (lists(old hidden_by, other, at)
          or (ids[..done].has(other)
            and lists(old pending, other, at)
            and at < history.log.size
            and not history.is_undone(at)))
    }

    silences = pending.swap_remove(id) else continue
    hidden_by.get_or_insert(id, []).append(silences.filter(at => not history.is_undone(at)))
  }
}
