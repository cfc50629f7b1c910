// Finds the action that an undo takes back, or the reason to refuse it.
import ./actions { Action, Device }
import ./mailbox { Mailbox }

// A whole number from 1, without leading zeros. It may be too large for an Int.
pub type Digits = Text

pub type Choice = latest | named(author: Device, number: Digits)

pub type UndoRefusal =
  | crashed
  | nothing_to_undo
  | not_heard_of(author: Device, number: Digits)
  | already_undone(author: Device, number: Digits)

fn is_listed_by(action: Action, device: Device) -> Bool {
  action.device == device and action.listing is not none
}

// The position in the log of the action to undo.
pub fn find_choice(mailbox: Mailbox, choice: Choice) -> Size {
  history = mailbox.history
  match choice {
    :latest => {
      for at, action in reverse history.log {
        if is_listed_by(action.value, mailbox.device) and not history.is_undone(at) { return at }
      }

      fail UndoRefusal.nothing_to_undo
    }
    :named(author, digits) => {
      number = digits.to_int() else fail UndoRefusal.not_heard_of(author, digits)
      found = history.log.find_where(
        action => action.listing?.number == number and action.device == author
      )
      at = found else fail UndoRefusal.not_heard_of(author, digits)
      if history.is_undone(at) { fail UndoRefusal.already_undone(author, digits) }
      at
    }
  }
}
