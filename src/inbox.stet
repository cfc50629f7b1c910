// What a device shows: the conversations in its inbox, and the unread count.
import ./actions { Minute }
import ./history { same_actions_count, same_decisions }
import ./mailbox { Mailbox, same_places }
import ./threads { Id, Message }

pub data Row { message: Message, is_unread: Bool }

// The conversation with the newest message comes first, and so does the newest message in each.
pub data Inbox { conversations: List<List<Row>>, unread_count: Int }

pub spec fn Inbox.shows(self, id: Id) -> Bool {
  any rows in @conversations {
    any row in rows { row.message.id == id }
  }
}

// It lists just the messages that belong there, as they were received and with their own read
// marks.
spec fn Inbox.is_right_for(self, mailbox: Mailbox, now: Minute) -> Bool {
  (every id, _ in mailbox.threads.mail { @shows(id) == mailbox.belongs_in_inbox(id, now) })
    and every rows in @conversations {
      every row in rows {
        mailbox.threads.mail.get(row.message.id) == row.message
          and row.is_unread == not mailbox.history.is_read(row.message.id)
      }
    }
}

pub fn inbox_of(mailbox: Mailbox, now: Minute) -> Inbox {
  claim result.is_right_for(mailbox, now)

  // Each list is one conversation, and no conversation is split over two.
  claim every at, rows in result.conversations {
    every other_at, others in result.conversations {
      every row in rows, other in others {
        (at == other_at) == mailbox.threads.are_together(row.message.id, other.message.id)
      }
    }
  }

  // Only an action that covered a message can show it as read, or hide it without a mute or a
  // silence.
  claim every id, _ in mailbox.threads.mail {
    result.shows(id)
      or mailbox.is_muted(id)
      or mailbox.is_silenced(id)
      or any action in mailbox.history.log { action.covers.has(id) and action.verb.hides(now) }
  }

  claim every rows in result.conversations {
    every row in rows {
      row.is_unread or any action in mailbox.history.log {
        action.covers.has(row.message.id) and action.verb is :read
      }
    }
  }

  // The count agrees with the rows that are shown, and no message is counted twice or left out.
  claim result.unread_count == result.conversations.sum(rows => rows.count(row => row.is_unread))
  claim result.unread_count == mailbox.threads.mail.values().count(
    message => mailbox.belongs_in_inbox(message.id, now) and not mailbox.history.is_read(message.id)
  )

  rows = rows_in_inbox(mailbox, now)
  Inbox {
    conversations: grouped(rows, mailbox.threads.labels),
    unread_count: rows.count(row => row.is_unread),
  }
}

pub spec fn Inbox.has_rows_of(self, other: Inbox) -> Bool {
  every rows in other.conversations {
    every row in rows {
      any own in @conversations { own.has(row) }
    }
  }
}

// Two devices that have the same mail and actions list the same messages, with the same read marks
// and unread count, in whatever order those reached them.
pub proof fn same_inbox(a: Mailbox, b: Mailbox, now: Minute) {
  require a.is_level_with(b)

  claim inbox_of(a, now).has_rows_of(inbox_of(b, now))
  claim inbox_of(a, now).unread_count == inbox_of(b, now).unread_count

  same_actions_count(a.history, b.history)
  undone_counts_for_nothing(a, b, now)
}

// A device that has heard of an undo shows what it would if it had never had the action.
pub proof fn undone_counts_for_nothing(a: Mailbox, b: Mailbox, now: Minute) {
  require a.is_like(b)

  claim inbox_of(a, now).has_rows_of(inbox_of(b, now))
  claim inbox_of(a, now).unread_count == inbox_of(b, now).unread_count

  same_places(a, b, now)
  same_decisions(a.history, b.history, now)
  same_rows(inbox_of(a, now), inbox_of(b, now), a, b, now)
  permutation_of_equal_maps(a.threads.mail, b.threads.mail)
  count_same(
    a.threads.mail.values(),
    message => a.belongs_in_inbox(message.id, now) and not a.history.is_read(message.id),
    message => b.belongs_in_inbox(message.id, now) and not b.history.is_read(message.id),
  )
}

proof fn same_rows(of_a: Inbox, of_b: Inbox, a: Mailbox, b: Mailbox, now: Minute) {
  require of_a.is_right_for(a, now), of_b.is_right_for(b, now), a.threads.mail == b.threads.mail
  require every id, _ in a.threads.mail {
    a.belongs_in_inbox(id, now) == b.belongs_in_inbox(id, now)
  }

  require every id: Id { a.history.is_read(id) == b.history.is_read(id) }

  claim of_a.has_rows_of(of_b)

  prove every rows in of_b.conversations {
    every row in rows {
      any own in of_a.conversations { own.has(row) }
    }
  } by {
    prove of_b.shows(row.message.id) and b.threads.mail.has(row.message.id)
    prove a.threads.mail.get(row.message.id) == row.message
    prove of_a.shows(row.message.id)
  }
}

fn rows_in_inbox(mailbox: Mailbox, now: Minute) -> List<Row> {
  claim every row in result {
    mailbox.has(row.message.id) and mailbox.belongs_in_inbox(row.message.id, now)
  }

  claim every row in result { mailbox.threads.mail.get(row.message.id) == row.message }
  claim every row in result { row.is_unread == not mailbox.history.is_read(row.message.id) }
  claim every id, _ in mailbox.threads.mail {
    if mailbox.belongs_in_inbox(id, now) {
      any row in result { row.message.id == id }
    }
  }

  claim result.count(row => row.is_unread) == mailbox.threads.mail.values().count(
    message => mailbox.belongs_in_inbox(message.id, now) and not mailbox.history.is_read(message.id)
  )

  labels = labels_in_inbox(mailbox, now)
  mail = mailbox.threads.mail.values()
  shown = mail.filter(message => labels.has(mailbox.threads.labels[message.id]))
  prove every message in mail {
    labels.has(mailbox.threads.labels[message.id]) == mailbox.belongs_in_inbox(message.id, now)
  }

  proof count_same(
    mail,
    message => labels.has(mailbox.threads.labels[message.id])
      and not mailbox.history.is_read(message.id),
    message => mailbox.belongs_in_inbox(message.id, now)
      and not mailbox.history.is_read(message.id),
  )
  prove shown.count(message => not mailbox.history.is_read(message.id)) == mail.count(
    message => labels.has(mailbox.threads.labels[message.id])
      and not mailbox.history.is_read(message.id)
  )
  rows = shown.map(message => Row { message, is_unread: not mailbox.history.is_read(message.id) })
  prove rows.count(row => row.is_unread)
    == shown.count(message => not mailbox.history.is_read(message.id))
  rows.sorted_by(row => -row.message.number)
}

fn labels_in_inbox(mailbox: Mailbox, now: Minute) -> Set<Id> {
  claim every id, _ in mailbox.threads.mail {
    result.has(mailbox.threads.labels[id]) == mailbox.belongs_in_inbox(id, now)
  }

  threads = mailbox.threads
  unmuted = threads.labels_where(id => mailbox.is_unmuted_beginning(id))
  prove every id, _ in threads.mail { unmuted.has(threads.labels[id]) == not mailbox.is_muted(id) }

  var shown = Set<Id>()
  for label in unmuted {
    invariant every id, _ in threads.mail {
      shown.has(threads.labels[id])
        == (mailbox.belongs_in_inbox(id, now) and not _rest.has(threads.labels[id]))
    }

    prove every id, _ in threads.mail {
      if threads.labels[id] == label {
        has_waiting(mailbox, label, now) == mailbox.is_waiting(id, now)
          and mailbox.is_label_silenced(label) == mailbox.is_silenced(id)
      }
    }

    if has_waiting(mailbox, label, now) and not mailbox.is_label_silenced(label) {
      shown.add(label)
    }
  }

  shown
}

fn has_waiting(mailbox: Mailbox, label: Id, now: Minute) -> Bool {
  claim result == any id, _ in mailbox.threads.mail {
    mailbox.threads.labels.get(id) == label and not mailbox.history.is_put_away(id, now)
  }

  mailbox.threads.members_of(label).any(id => not mailbox.history.is_put_away(id, now))
}

fn grouped(rows: [Row], labels: Map<Id, Id>) -> List<List<Row>> {
  claim every row in rows {
    any group in result { group.has(row) }
  }

  claim every group in result {
    every row in group { rows.has(row) }
  }

  claim every at, group in result {
    every other_at, others in result {
      every row in group, other in others {
        (at == other_at) == (labels.get(row.message.id) == labels.get(other.message.id))
      }
    }
  }

  claim result.sum(group => group.count(row => row.is_unread)) == rows.count(row => row.is_unread)

  groups = rows.group_by(row => labels.get(row.message.id))
  proof sum_by_groups(rows, row => labels.get(row.message.id), groups, row => if row.is_unread {
    1
  } else {
    0
  })

  groups.values()
}
