// The record misses no silence that hides something, though most arrivals don't look for any.
part of mailbox

proof fn same_under_silence(a: Mailbox, b: Mailbox) {
  require identical(a.threads, b.threads), identical(a.history, b.history)

  claim every id: Id { a.is_under_silence(id) == b.is_under_silence(id) }

  same_muted_and_silenced(a, b)
}

proof fn nothing_more_is_under_silence(before: Mailbox, after: Mailbox) {
  require after.has_only_opened(before)

  claim every id, message in before.threads.mail {
    if message.references.is_empty() and after.is_under_silence(id) { before.is_under_silence(id) }
  } by {
    prove before.has_open_beginning(id)
      or before.is_exempt(id)
      or before.is_under_silence(id)
      or not before.is_unmuted_beginning(id)
    if message.references.is_empty() and after.is_under_silence(id) {
      prove not after.history.is_exempt(id)
      stays_open(before, after)
    }
  }
}

proof fn action_only_opens(before: Mailbox, action: Frozen<Action>, after: Mailbox) {
  require identical(after.history.log, before.history.log + [action])
  require identical(after.threads, before.threads), not may_start_hiding(action.verb)

  claim after.has_only_opened(before)

  spec log = after.history.log
  silences_after(before.history, action, after.history)
  others_are_untouched(before.history, action, after.history)
  counts_after(before.history.log, action, log)
  prove after.history.has_stand_ins_of(before.history)
  prove every id: Id {
    if touches(action.value, id, :muting) {
      stands(action.value, log, id, :muting) and after.history.muting(id) is :unmuted
    }
  }

  prove every id: Id {
    if not touches(action.value, id, :muting) {
      after.history.muting(id) == before.history.muting(id)
    }
  }
}

proof fn action_awaits_note(before: Mailbox, action: Frozen<Action>, after: Mailbox) {
  require identical(after.history.log, before.history.log + [action])
  require identical(after.threads, before.threads)
  require identical(after.hidden_by, before.hidden_by), identical(after.pending, before.pending)

  claim if before.has_noted_all() { after.awaits_note(action.verb) }

  counts_after(before.history.log, action, after.history.log)
  if not may_start_hiding(action.verb) {
    action_only_opens(before, action, after)
    nothing_more_is_under_silence(before, after)
  }

  prove every id: Id, at: Size {
    if before.has_noted(at, id) {
      after.has_noted(at, id)
        or (may_start_hiding(action.verb)
          and (lists(after.pending, id, at) or at == after.history.log.size - 1))
    }
  }
}

proof fn mail_awaits_note(before: Mailbox, id: Id, after: Mailbox) {
  require after.has_only_opened(before)
  require every other, _ in after.threads.mail { other == id or before.has(other) }
  require identical(after.hidden_by, before.hidden_by), identical(after.pending, before.pending)
  require every at, action in after.history.log {
    action.verb is :stand_apart
      or (at < before.history.log.size
        and identical(action, before.history.log[at])
        and after.history.is_undone(at) == before.history.is_undone(at))
  }

  claim if before.has_noted_all() {
    every other: Id, at: Size { other == id or after.has_noted(at, other) }
  }

  nothing_more_is_under_silence(before, after)
  prove every other: Id, at: Size {
    if other != id and before.has_noted(at, other) { after.has_noted(at, other) }
  }
}
