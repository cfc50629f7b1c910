// Finds the silences that a conversation's explanation has to mention.
import ./history { History }
import ./mailbox { Mailbox }
import ./threads { Id, Message }

// The position of the last silence in the history that's hiding a silenced conversation.
pub fn last_silence(mailbox: Mailbox, members: [Id]) -> Size? {
  claim if any id in members { mailbox.is_silenced_beginning(id) } { result is not none }

  history = mailbox.history
  var holding = List<Size>()
  for done, id in members {
    invariant every earlier in members[..done] {
      if mailbox.is_silenced_beginning(earlier) { not holding.is_empty() }
    }

    if not mailbox.is_silenced_beginning(id) { continue }
    silences = history.silences_of(mailbox.threads.mail[id].sender)
    holding.append(silences.filter(at => not history.is_undone(at)))
  }

  holding.max_by(at => history.log[at].order())
}

// A silence that has hidden part of a conversation on this device.
pub data PastSilence {
  at: Size,          // This is its position in the log.
  was_lifted: Bool,  // Some undo of it didn't know the conversation to be exempt.
}

pub spec fn are_silences(silences: [PastSilence], history: History) -> Bool {
  every silence in silences {
    silence.at < history.log.size
      and history.log[silence.at].verb is :silence(_)
      and (not silence.was_lifted or history.is_undone(silence.at))
  }
}

pub spec fn was_silenced(mailbox: Mailbox, members: [Id]) -> Bool {
  any id in members, at: Size { mailbox.has_hidden(at, id) }
}

pub fn silences_that_hid(mailbox: Mailbox, members: [Id]) -> List<PastSilence> {
  claim are_silences(result, mailbox.history)
  claim every silence in result {
    any id in members { mailbox.has_hidden(silence.at, id) }
  }

  claim result.is_empty() == not was_silenced(mailbox, members)

  hidden = members.filter(id => mailbox.hidden_by.has(id))
  if hidden.is_empty() { return [] }
  exemptions = Set.of(members.flat_map(id => exemptions_of(mailbox, id))).into_list()
  hidden.flat_map(id => silences_that_hid_one(mailbox, id, exemptions))
}

// An exemption, or a beginning that it doesn't reach, has got the better of one of these silences.
pub fn is_any_overruled(silences: [PastSilence]) -> Bool {
  silences.any(silence => not silence.was_lifted)
}

// Only its other beginnings keep these silences from hiding the conversation.
pub fn is_partly_silenced(mailbox: Mailbox, members: [Id], silences: [PastSilence]) -> Bool {
  is_any_overruled(silences) and not members.any(id => mailbox.brings_exemption(id))
}

// The unmuted beginnings that these silences don't reach. One that some other silence reaches is
// among them, since a silence that hid nothing changes no reason.
pub fn beginnings_beyond_silences(
  mailbox: Mailbox,
  members: [Id],
  silences: [PastSilence],
) -> List<Id> {
  claim if any id in members { mailbox.is_open_beginning(id) } { not result.is_empty() }

  senders = still_silenced(mailbox.history, silences)
  members.filter(
    id => mailbox.is_unmuted_beginning(id) and not is_first_from(mailbox.threads.mail[id], senders)
  )
}

fn is_first_from(message: Message, senders: Set<Text>) -> Bool {
  message.references.is_empty() and senders.has(message.sender)
}

// The senders whom these silences still silence.
fn still_silenced(history: History, silences: [PastSilence]) -> Set<Text> {
  claim every sender in result { history.has_silenced(sender) }

  var senders = Set<Text>()
  for silence in silences {
    if history.log[silence.at].verb is :silence(sender) and not history.is_undone(silence.at) {
      senders.add(sender)
    }
  }

  senders
}

// The position of each of those that were lifted, once.
pub fn lifted(silences: [PastSilence]) -> List<Size> {
  claim every at in result {
    any silence in silences { silence.at == at and silence.was_lifted }
  }

  claim every silence in silences {
    if silence.was_lifted { result.has(silence.at) }
  }

  Set.of(silences.filter(silence => silence.was_lifted).map(silence => silence.at)).into_list()
}

fn silences_that_hid_one(
  mailbox: Mailbox,
  id: Id,
  conversation_exemptions: [Size],
) -> List<PastSilence> {
  claim are_silences(result, mailbox.history)
  claim every silence in result { mailbox.has_hidden(silence.at, id) }
  claim every at: Size {
    if mailbox.has_hidden(at, id) { not result.is_empty() }
  }

  history = mailbox.history
  silences = mailbox.hidden_by.get(id) else return []
  own_exemptions = exemptions_of(mailbox, id)
  silences.map(at => PastSilence {
    at,
    was_lifted: history.undos[at].any(
      undo => not knew_exempt(history, undo, id, own_exemptions, conversation_exemptions)
    ),
  })
}

// Whether the undo at this position knew the message to be exempt. Knowing of the message's own
// exemption is enough. Another message's counts only if a join had reached the undo's device, which
// may have had the two apart though this one has them together. The undo's `exempt` settles that.
fn knew_exempt(history: History, undo: Size, id: Id, own: [Size], conversation: [Size]) -> Bool {
  knew_any(history, undo, own)
    or (history.log[undo].exempt.has(id) and knew_any(history, undo, conversation))
}

// These exempted the message, or one that it answers.
fn exemptions_of(mailbox: Mailbox, id: Id) -> List<Size> {
  history = mailbox.history
  history.exemptions(id)
    + mailbox.threads.mail[id].references.flat_map(other => history.exemptions(other))
}

fn knew_any(history: History, at: Size, others: [Size]) -> Bool {
  others.any(other => history.log[at].knew.includes(history.log[other].value))
}
