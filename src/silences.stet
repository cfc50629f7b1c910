// Finds the silences that a conversation's explanation has to mention.
import ./history { History }
import ./mailbox { Mailbox }
import ./threads { Id }

// The position of the last silence in the history that still holds on a sender who began it.
pub fn last_silence(mailbox: Mailbox, members: [Id]) -> Size? {
  claim if any id in members { mailbox.is_start(id) and mailbox.is_from_silenced(id) } {
    result is not none
  }

  history = mailbox.history
  var holding = List<Size>()
  for done, id in members {
    invariant every earlier in members[..done] {
      if mailbox.is_start(earlier) and mailbox.is_from_silenced(earlier) { not holding.is_empty() }
    }

    if not mailbox.is_start(id) { continue }
    silences = history.silences_of(mailbox.threads.mail[id].sender)
    holding.append(silences.filter(at => not history.is_undone(at)))
  }

  holding.max_by(at => history.log[at].order())
}

// A silence that may have hidden a conversation on this device.
pub data Hiding {
  at: Size,          // This is its position in the log.
  was_lifted: Bool,  // It was undone before the user exempted the conversation, if they ever did.
}

pub fn silences_that_hid(mailbox: Mailbox, members: [Id]) -> List<Hiding> {
  hidings = members.flat_map(id => hidings_of(mailbox, id))
  if hidings.is_empty() { return hidings }
  since = open_since(mailbox, members) else return hidings
  hidings.filter(hiding => hiding.at < since)
}

// A start's silences, but for those that were undone before it came, or that knew it was exempt.
fn hidings_of(mailbox: Mailbox, id: Id) -> List<Hiding> {
  history = mailbox.history
  message = mailbox.threads.mail[id]
  silences = history.silences_of(message.sender)
  if silences.is_empty() or not mailbox.is_start(id) { return [] }

  arrival = mailbox.arrivals[id]
  exemptions = (message.references + [id]).flat_map(other => history.exemptions(other))
  silences
    .filter(
      at => history.undos[at].all(undo => undo >= arrival) and not knew_any(history, at, exemptions)
    )
    .map(at => Hiding {
      at,
      was_lifted: history.undos[at].any(undo => not knew_any(history, undo, exemptions)),
    })
}

fn knew_any(history: History, at: Size, others: [Size]) -> Bool {
  others.any(other => history.log[at].knew.includes(history.log[other].value))
}

// No silence from this position in the log on has hidden the conversation, since by then it had a
// start that no mute or silence ever reached, and it has been joined to nothing since.
fn open_since(mailbox: Mailbox, members: [Id]) -> Size? {
  open = members.filter(
    id => mailbox.is_start(id)
      and hidings_of(mailbox, id).is_empty()
      and not mailbox.was_ever_muted(id)
  )
  first = try open.map(id => start_since(mailbox, id)).min()
  joins = members.filter(id => mailbox.threads.joiners.has(id)).map(id => mailbox.arrivals[id])
  last_join = joins.max() else return first
  max(first, last_join)
}

// How long the log was once this device had the message, and knew it for a start.
fn start_since(mailbox: Mailbox, id: Id) -> Size {
  arrival = mailbox.arrivals[id]
  if mailbox.threads.mail[id].references.is_empty() { return arrival }
  found =
    mailbox.history.log.find_where(action => action.verb is :stand_apart and action.covers.has(id))
  max(arrival, (found else panic("a reply is a start only if it stood apart")) + 1)
}
