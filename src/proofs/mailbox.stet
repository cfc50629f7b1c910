// How a mailbox compares with its earlier self, and with another that has heard the same.
part of mailbox

pub proof fn grows_on(first: Mailbox, second: Mailbox, third: Mailbox) {
  require second.grew_from(first), third.grew_from(second)

  claim third.grew_from(first)

  joins_add_up(first.threads, second.threads, third.threads)
}

// Its mail, beginnings and exemptions have only grown, and no mute or silence has come or been
// undone.
spec fn Mailbox.has_only_opened(self, before: Mailbox) -> Bool {
  (every id, message in before.threads.mail { @threads.mail.get(id) == message })
    and (every first: Id, second: Id {
      if before.threads.are_together(first, second) { @threads.are_together(first, second) }
    })
    and (every id, _ in before.history.stood_apart { @history.stood_apart.has(id) })
    and @history.has_stand_ins_of(before.history)
    and @history.has_silences_of(before.history)
    and (every id: Id {
      if before.history.is_exempt(id) { @history.is_exempt(id) }
    })
    and every id: Id {
      @history.muting(id) == before.history.muting(id)
        or (@history.muting(id) is :unmuted and @history.is_exempt(id))
    }
}

proof fn stays_open(before: Mailbox, after: Mailbox) {
  require after.has_only_opened(before)

  claim every id: Id {
    if not before.is_muted(id) { not after.is_muted(id) }
  }

  claim every id: Id {
    if before.has_open_beginning(id) { after.has_open_beginning(id) }
  }

  claim every id: Id {
    if before.is_exempt(id) { after.is_exempt(id) }
  }

  prove every id: Id {
    if after.history.has_muted_stand_in(id) { before.history.has_muted_stand_in(id) }
  }

  prove every id, _ in before.threads.mail {
    if after.mute_reaches(id) { before.mute_reaches(id) }
  }

  prove every id, _ in before.threads.mail {
    if before.is_unmuted_beginning(id) { after.has(id) and after.is_unmuted_beginning(id) }
  }

  prove every id, _ in before.threads.mail {
    if before.is_open_beginning(id) { after.has(id) and after.is_open_beginning(id) }
  }

  prove every id, _ in before.threads.mail {
    if before.brings_exemption(id) { after.has(id) and after.brings_exemption(id) }
  }
}

pub proof fn same_places(a: Mailbox, b: Mailbox, now: Minute) {
  require a.is_like(b)

  claim every id, _ in a.threads.mail { a.belongs_in_inbox(id, now) == b.belongs_in_inbox(id, now) }
  claim every id, _ in a.threads.mail { a.is_muted(id) == b.is_muted(id) }
  claim every id, _ in a.threads.mail { a.is_silenced(id) == b.is_silenced(id) }

  same_conversations(a.threads, b.threads)
  same_decisions(a.history, b.history, now)
  same_unmuted_beginnings(a, b)
  prove every id, _ in a.threads.mail { a.is_waiting(id, now) == b.is_waiting(id, now) }
  same_muted_and_silenced(a, b)
}

proof fn same_unmuted_beginnings(a: Mailbox, b: Mailbox) {
  require a.threads.mail == b.threads.mail, a.history.has_stand_ins_of(b.history)
  require every id: Id { a.history.muting(id) == b.history.muting(id) }
  require every id: Id { a.is_beginning(id) == b.is_beginning(id) }

  claim every id: Id { a.is_unmuted_beginning(id) == b.is_unmuted_beginning(id) }

  same_muted_stand_ins(a.history, b.history)
  prove every id: Id { a.mute_reaches(id) == b.mute_reaches(id) }
}

proof fn same_muted_and_silenced(a: Mailbox, b: Mailbox) {
  require a.threads.mail == b.threads.mail
  require a.history.has_silences_of(b.history), a.history.has_exemptions_of(b.history)
  require every id: Id { a.is_unmuted_beginning(id) == b.is_unmuted_beginning(id) }

  claim every id, _ in a.threads.mail {
    a.is_muted(id) == b.is_muted(id) and a.is_silenced(id) == b.is_silenced(id)
  }

  same_conversations(a.threads, b.threads)
  prove every id: Id { a.is_open_beginning(id) == b.is_open_beginning(id) }
  prove every id: Id { a.brings_exemption(id) == b.brings_exemption(id) }
  prove every id, _ in a.threads.mail {
    a.is_muted(id) == b.is_muted(id) and a.is_silenced(id) == b.is_silenced(id)
  } by {
    also_muted_or_silenced(a, b, id)
    also_muted_or_silenced(b, a, id)
  }
}

proof fn also_muted_or_silenced(a: Mailbox, b: Mailbox, id: Id) {
  require every other: Id {
    (a.has(other) and a.threads.are_together(id, other))
      == (b.has(other) and b.threads.are_together(id, other))
  }

  require every other: Id {
    a.is_unmuted_beginning(other) == b.is_unmuted_beginning(other)
  }

  require every other: Id { a.is_open_beginning(other) == b.is_open_beginning(other) }
  require every other: Id { a.brings_exemption(other) == b.brings_exemption(other) }

  claim if a.is_muted(id) { b.is_muted(id) }
  claim if a.is_silenced(id) { b.is_silenced(id) }
}
