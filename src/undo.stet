// Finds the action that an undo takes back, or the reason to refuse it.
import ./actions { Action, Device }
import ./mailbox { Mailbox }
import ./refusals { Refusal }

// A whole number from 1, without leading zeros. It may be too large for an Int.
pub type Digits = Text

pub type Choice = latest | named(author: Device, number: Digits)

fn is_listed_by(action: Action, device: Device) -> Bool {
  action.device == device and action.verb.is_listed()
}

spec fn is_own_to_undo(mailbox: Mailbox, at: Int) -> Bool {
  0 <= at < mailbox.history.log.size
    and mailbox.history.log[at].device == mailbox.device
    and mailbox.history.log[at].verb.is_listed()
    and not mailbox.history.is_undone(at)
}

// The action at this position is the one that the user asked for, and isn't undone yet.
pub spec fn is_chosen(mailbox: Mailbox, choice: Choice, at: Int) -> Bool {
  log = mailbox.history.log
  0 <= at < log.size and not mailbox.history.is_undone(at) and match choice {
    :latest => is_own_to_undo(mailbox, at)
      and every later in at + 1..log.size { not is_own_to_undo(mailbox, later) }
    :named(author, digits) => log[at].device == author
      and log[at].listing is some(listing)
      and digits.to_int() == listing.number
  }
}

// The position in the log of the action to undo.
pub fn find_choice(mailbox: Mailbox, choice: Choice) -> Size {
  claim if succeeds { is_chosen(mailbox, choice, result) }
  claim if fails and choice is :latest {
    every at in 0..mailbox.history.log.size { not is_own_to_undo(mailbox, at) }
  }

  history = mailbox.history
  match choice {
    :latest => {
      for at, action in reverse history.log {
        if is_listed_by(action.value, mailbox.device) and not history.is_undone(at) { return at }
      }

      fail Refusal.nothing_to_undo
    }
    :named(author, digits) => {
      number = digits.to_int() else fail Refusal.not_heard_of(author, digits)
      found = history.log.find_where(
        action => action.listing?.number == number and action.device == author
      )
      at = found else fail Refusal.not_heard_of(author, digits)
      if history.is_undone(at) { fail Refusal.already_undone(author, digits) }
      at
    }
  }
}
