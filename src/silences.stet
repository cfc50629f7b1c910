// Finds the silences that a conversation's explanation has to mention.
part proofs/silences

import ./history { History }
import ./mailbox { Mailbox, reached_only_if_muted }
import ./threads { Id, Message }

// The position of the last silence in the history that still holds on a sender who began it.
pub fn last_silence(mailbox: Mailbox, members: [Id]) -> Size? {
  claim if any id in members { mailbox.is_silenced_start(id) } { result is not none }

  history = mailbox.history
  var holding = List<Size>()
  for done, id in members {
    invariant every earlier in members[..done] {
      if mailbox.is_silenced_start(earlier) { not holding.is_empty() }
    }

    if not mailbox.is_silenced_start(id) { continue }
    silences = history.silences_of(mailbox.threads.mail[id].sender)
    holding.append(silences.filter(at => not history.is_undone(at)))
  }

  holding.max_by(at => history.log[at].order())
}

// A silence that may have hidden a conversation on this device.
pub data Hiding {
  at: Size,          // This is its position in the log.
  was_lifted: Bool,  // It was undone before the user exempted the conversation, if they ever did.
}

pub fn silences_that_hid(mailbox: Mailbox, members: [Id]) -> List<Hiding> {
  claim are_silences(result, mailbox.history)
  claim if was_silenced(mailbox, members) { not result.is_empty() }

  hidings = members.flat_map(id => hidings_of(mailbox, id))
  prove every id in members, at in 0..mailbox.history.log.size {
    if may_have_hidden(mailbox, id, at) {
      any hiding in hidings { hiding.at == at }
    }
  }

  if hidings.is_empty() { return hidings }
  since = open_since(mailbox, members) else return hidings
  hidings.filter(hiding => hiding.at < since)
}

// The position of each of those that were lifted, once.
pub fn lifted(hidings: [Hiding]) -> List<Size> {
  claim every at in result {
    any hiding in hidings { hiding.at == at and hiding.was_lifted }
  }

  claim every hiding in hidings {
    if hiding.was_lifted { result.has(hiding.at) }
  }

  Set.of(hidings.filter(hiding => hiding.was_lifted).map(hiding => hiding.at)).into_list()
}

// A start's silences, but for those that were undone before it came, or that knew it was exempt.
fn hidings_of(mailbox: Mailbox, id: Id) -> List<Hiding> {
  claim are_silences(result, mailbox.history)
  claim every at in 0..mailbox.history.log.size {
    if may_have_hidden(mailbox, id, at) {
      any hiding in result { hiding.at == at }
    }
  }

  history = mailbox.history
  message = mailbox.threads.mail[id]
  silences = history.silences_of(message.sender)
  if silences.is_empty() or not message.references.is_empty() { return [] }

  arrival = mailbox.arrivals[id]
  exemptions = exemptions_of(history, message)
  prove every at in 0..history.log.size {
    if may_have_hidden(mailbox, id, at) {
      silences.has(at)
        and (every undo in history.undos[at] { undo >= arrival })
        and every other in exemptions { other >= at }
    }
  }

  hidings_among(history, silences, arrival, exemptions)
}

fn hidings_among(
  history: History,
  silences: [Size],
  arrival: Size,
  exemptions: [Size],
) -> List<Hiding> {
  proved require every at in silences {
    at < history.log.size and history.log[at].verb is :silence(_)
  }

  proved require every at in exemptions { at < history.log.size }

  claim are_silences(result, history)
  claim every at in silences {
    if (every undo in history.undos[at] { undo >= arrival })
        and every other in exemptions { other >= at } {
      any hiding in result { hiding.at == at }
    }
  }

  kept = silences.filter(
    at => history.undos[at].all(undo => undo >= arrival) and not knew_any(history, at, exemptions)
  )
  prove every at in silences {
    if (every undo in history.undos[at] { undo >= arrival })
        and every other in exemptions { other >= at } {
      kept.has(at)
    }
  } by {
    prove not knew_any(history, at, exemptions)
    prove history.undos[at].all(undo => undo >= arrival)
  }

  kept.map(at => Hiding {
    at,
    was_lifted: history.undos[at].any(undo => not knew_any(history, undo, exemptions)),
  })
}

// These exempted the message, or one that it answers.
fn exemptions_of(history: History, message: Message) -> List<Size> {
  claim every at in result {
    history.is_exemption(at, message.id)
      or any other in message.references { history.is_exemption(at, other) }
  }

  history.exemptions(message.id) + message.references.flat_map(other => history.exemptions(other))
}

fn knew_any(history: History, at: Size, others: [Size]) -> Bool {
  proved require at < history.log.size, every other in others { other < history.log.size }

  claim never panics
  claim if result {
    any other in others { other < at }
  }

  others.any(other => history.log[at].knew.includes(history.log[other].value))
}

// No silence from this position in the log on has hidden the conversation, since by then it had a
// start that no mute or silence ever reached, and it has been joined to nothing since.
fn open_since(mailbox: Mailbox, members: [Id]) -> Size? {
  claim every at: Int {
    if result is some(since) and since <= at { was_open_at(mailbox, members, at) }
  }

  open = members.filter(
    id => mailbox.is_start(id)
      and hidings_of(mailbox, id).is_empty()
      and not mailbox.was_ever_muted(id)
  )
  first = try open.map(id => start_since(mailbox, id)).min()
  joins = members.filter(id => mailbox.threads.joiners.has(id)).map(id => mailbox.arrivals[id])
  last_join = joins.max() else return first
  max(first, last_join)
}

// How long the log was once this device had the message, and knew it for a start.
fn start_since(mailbox: Mailbox, id: Id) -> Size {
  claim was_start_at(mailbox, id, result)

  arrival = mailbox.arrivals[id]
  if mailbox.threads.mail[id].references.is_empty() { return arrival }
  found =
    mailbox.history.log.find_where(action => action.verb is :stand_apart and action.covers.has(id))
  max(arrival, (found else panic("a reply is a start only if it stood apart")) + 1)
}
