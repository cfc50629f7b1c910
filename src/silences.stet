// Finds the silences that a conversation's explanation has to mention.
import ./mailbox { Mailbox }
import ./threads { Id }

// The position of the last silence in the history that still holds on a sender who began it.
pub fn last_silence(mailbox: Mailbox, members: [Id]) -> Size? {
  claim if any id in members { mailbox.is_start(id) and mailbox.is_from_silenced(id) } {
    result is not none
  }

  history = mailbox.history
  var holding = List<Size>()
  for done, id in members {
    invariant every earlier in members[..done] {
      if mailbox.is_start(earlier) and mailbox.is_from_silenced(earlier) { not holding.is_empty() }
    }

    if not mailbox.is_start(id) { continue }
    silences = history.silences_of(mailbox.threads.mail[id].sender)
    holding.append(silences.filter(at => not history.is_undone(at)))
  }

  holding.max_by(at => history.log[at].order())
}
