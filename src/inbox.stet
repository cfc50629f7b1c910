// What a device shows: the conversations in its inbox, and the unread count.
import ./mailbox { Mailbox }
import ./threads { Id, Message }

pub data Row { message: Message, is_unread: Bool }

// The conversation with the newest message comes first, and so does the newest message in each.
pub data Inbox { conversations: List<List<Row>>, unread_count: Int }

// A conversation is in the inbox, whole, if any of its messages hasn't been put away.
spec fn belongs_in_inbox(mailbox: Mailbox, id: Id) -> Bool {
  any other, _ in mailbox.threads.mail {
    mailbox.threads.are_together(id, other) and not mailbox.history.is_put_away(other)
  }
}

spec fn Inbox.shows(self, id: Id) -> Bool {
  any rows in @conversations {
    any row in rows { row.message.id == id }
  }
}

pub fn inbox_of(mailbox: Mailbox) -> Inbox {
  claim every id, _ in mailbox.threads.mail { result.shows(id) == belongs_in_inbox(mailbox, id) }

  // The count agrees with the rows that are shown, and no message is counted twice or left out.
  claim result.unread_count == result.conversations.sum(rows => rows.count(row => row.is_unread))
  claim result.unread_count == mailbox.threads.mail.values().count(
    message => belongs_in_inbox(mailbox, message.id) and not mailbox.history.is_read(message.id)
  )

  rows = rows_in_inbox(mailbox)
  Inbox {
    conversations: grouped(rows, mailbox.threads.labels),
    unread_count: rows.count(row => row.is_unread),
  }
}

fn rows_in_inbox(mailbox: Mailbox) -> List<Row> {
  claim every row in result {
    mailbox.has(row.message.id) and belongs_in_inbox(mailbox, row.message.id)
  }

  claim every row in result { row.is_unread == not mailbox.history.is_read(row.message.id) }
  claim every id, _ in mailbox.threads.mail {
    if belongs_in_inbox(mailbox, id) {
      any row in result { row.message.id == id }
    }
  }

  claim result.count(row => row.is_unread) == mailbox.threads.mail.values().count(
    message => belongs_in_inbox(mailbox, message.id) and not mailbox.history.is_read(message.id)
  )

  labels = labels_in_inbox(mailbox)
  mail = mailbox.threads.mail.values()
  shown = mail.filter(message => labels.has(mailbox.threads.labels[message.id]))
  prove every message in mail {
    labels.has(mailbox.threads.labels[message.id]) == belongs_in_inbox(mailbox, message.id)
  }

  proof count_same(
    mail,
    message => labels.has(mailbox.threads.labels[message.id])
      and not mailbox.history.is_read(message.id),
    message => belongs_in_inbox(mailbox, message.id) and not mailbox.history.is_read(message.id),
  )
  prove shown.count(message => not mailbox.history.is_read(message.id)) == mail.count(
    message => labels.has(mailbox.threads.labels[message.id])
      and not mailbox.history.is_read(message.id)
  )
  rows = shown.map(message => Row { message, is_unread: not mailbox.history.is_read(message.id) })
  prove rows.count(row => row.is_unread)
    == shown.count(message => not mailbox.history.is_read(message.id))
  rows.sorted_by(row => -row.message.number)
}

fn labels_in_inbox(mailbox: Mailbox) -> Set<Id> {
  claim every id, _ in mailbox.threads.mail {
    result.has(mailbox.threads.labels[id]) == belongs_in_inbox(mailbox, id)
  }

  mailbox.threads.labels_where(message => not mailbox.history.is_put_away(message.id))
}

fn grouped(rows: [Row], labels: Map<Id, Id>) -> List<List<Row>> {
  claim every row in rows {
    any group in result { group.has(row) }
  }

  claim every group in result {
    every row in group { rows.has(row) }
  }

  claim result.sum(group => group.count(row => row.is_unread)) == rows.count(row => row.is_unread)

  groups = rows.group_by(row => labels.get(row.message.id))
  proof sum_by_groups(rows, row => labels.get(row.message.id), groups, row => if row.is_unread {
    1
  } else {
    0
  })

  groups.values()
}
