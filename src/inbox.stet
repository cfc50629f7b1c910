// What a device shows: the conversations in its inbox, and the unread count.
import ./actions { Minute }
import ./mailbox { Mailbox }
import ./threads { Id, Message }

pub data Row { message: Message, is_unread: Bool }

// The conversation with the newest message comes first, and so does the newest message in each.
pub data Inbox { conversations: List<List<Row>>, unread_count: Int }

spec fn Inbox.shows(self, id: Id) -> Bool {
  any rows in @conversations {
    any row in rows { row.message.id == id }
  }
}

pub fn inbox_of(mailbox: Mailbox, now: Minute) -> Inbox {
  claim every id, _ in mailbox.threads.mail {
    result.shows(id) == mailbox.belongs_in_inbox(id, now)
  }

  // Only an action that covered a message can show it as read, or hide it without a mute.
  claim every id, _ in mailbox.threads.mail {
    result.shows(id)
      or mailbox.is_muted(id)
      or any action in mailbox.history.log { action.covers.has(id) and action.verb.hides(now) }
  }

  claim every rows in result.conversations {
    every row in rows {
      row.is_unread or any action in mailbox.history.log {
        action.covers.has(row.message.id) and action.verb is :read
      }
    }
  }

  // The count agrees with the rows that are shown, and no message is counted twice or left out.
  claim result.unread_count == result.conversations.sum(rows => rows.count(row => row.is_unread))
  claim result.unread_count == mailbox.threads.mail.values().count(
    message => mailbox.belongs_in_inbox(message.id, now) and not mailbox.history.is_read(message.id)
  )

  rows = rows_in_inbox(mailbox, now)
  Inbox {
    conversations: grouped(rows, mailbox.threads.labels),
    unread_count: rows.count(row => row.is_unread),
  }
}

fn rows_in_inbox(mailbox: Mailbox, now: Minute) -> List<Row> {
  claim every row in result {
    mailbox.has(row.message.id) and mailbox.belongs_in_inbox(row.message.id, now)
  }

  claim every row in result { row.is_unread == not mailbox.history.is_read(row.message.id) }
  claim every id, _ in mailbox.threads.mail {
    if mailbox.belongs_in_inbox(id, now) {
      any row in result { row.message.id == id }
    }
  }

  claim result.count(row => row.is_unread) == mailbox.threads.mail.values().count(
    message => mailbox.belongs_in_inbox(message.id, now) and not mailbox.history.is_read(message.id)
  )

  labels = labels_in_inbox(mailbox, now)
  mail = mailbox.threads.mail.values()
  shown = mail.filter(message => labels.has(mailbox.threads.labels[message.id]))
  prove every message in mail {
    labels.has(mailbox.threads.labels[message.id]) == mailbox.belongs_in_inbox(message.id, now)
  }

  proof count_same(
    mail,
    message => labels.has(mailbox.threads.labels[message.id])
      and not mailbox.history.is_read(message.id),
    message => mailbox.belongs_in_inbox(message.id, now)
      and not mailbox.history.is_read(message.id),
  )
  prove shown.count(message => not mailbox.history.is_read(message.id)) == mail.count(
    message => labels.has(mailbox.threads.labels[message.id])
      and not mailbox.history.is_read(message.id)
  )
  rows = shown.map(message => Row { message, is_unread: not mailbox.history.is_read(message.id) })
  prove rows.count(row => row.is_unread)
    == shown.count(message => not mailbox.history.is_read(message.id))
  rows.sorted_by(row => -row.message.number)
}

fn labels_in_inbox(mailbox: Mailbox, now: Minute) -> Set<Id> {
  claim every id, _ in mailbox.threads.mail {
    result.has(mailbox.threads.labels[id]) == mailbox.belongs_in_inbox(id, now)
  }

  unmuted = mailbox.threads.labels_where(id => mailbox.is_unmuted_start(id))
  waiting = mailbox.threads.labels_where(id => not mailbox.history.is_put_away(id, now))
  unmuted.intersection(waiting)
}

fn grouped(rows: [Row], labels: Map<Id, Id>) -> List<List<Row>> {
  claim every row in rows {
    any group in result { group.has(row) }
  }

  claim every group in result {
    every row in group { rows.has(row) }
  }

  claim result.sum(group => group.count(row => row.is_unread)) == rows.count(row => row.is_unread)

  groups = rows.group_by(row => labels.get(row.message.id))
  proof sum_by_groups(rows, row => labels.get(row.message.id), groups, row => if row.is_unread {
    1
  } else {
    0
  })

  groups.values()
}
