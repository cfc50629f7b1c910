// Mail and mailboxes for the tests of several modules.
import ./actions { Action, Minute }
import ./inbox { inbox_of }
import ./mailbox { Mailbox }
import ./threads { Id, Message }

// The message "m3" has the number 3.
pub fn message(id: Str, references: [Id] = []) -> Message {
  number = id[1..].to_int() else panic("a sample's id is a letter and a number")
  Message { id, number, sender: "Dana", subject: "Budget", references }
}

// A plain `message` is from Dana.
pub fn news(id: Str, references: [Id] = []) -> Message {
  Message { ..message(id, references), sender: "News" }
}

pub fn robot(id: Str, references: [Id] = []) -> Message {
  Message { ..message(id, references), sender: "Robot" }
}

pub fn mailbox_with(device: Str, mail: [Message]) -> Mailbox {
  var mailbox = Mailbox.new(device)
  for arrival in mail { mailbox.receive(arrival, 0) }
  mailbox
}

// Undoes that device's action with this number in the history, and returns the undo.
pub fn undo(
  edit mailbox: Mailbox,
  device: Str,
  number: Int,
  now: Minute,
) -> ignorable Frozen<Action> {
  at = mailbox.history.log.find_where(
    action => action.device == device and action.listing?.number == number
  )
  mailbox.undo(at else panic("it has heard of that action"), now)
}

// Each mailbox learns of the other's actions, but gets none of its mail.
pub fn exchange(edit first: Mailbox, edit second: Mailbox) {
  for action in first.history.log { second.learn(action) }
  for action in second.history.log { first.learn(action) }
}

// Such as "m3* | m2* m1", for two conversations in which only m1 has been read.
pub fn summary(mailbox: Mailbox, now: Minute = 0) -> Text {
  inbox_of(mailbox, now).conversations
    .map(
      rows => rows
        .map(row => if row.is_unread { "{row.message.id}*" } else { row.message.id })
        .join(" ")
    )
    .join(" | ")
}
