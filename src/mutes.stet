// The rule for mutes.
//
// Every conversation has at least one beginning: a message that answers nothing, or that reached
// some device before everything that it answers. A conversation is muted only if a mute reaches all
// of its beginnings. A beginning stays one for good, so an unmuted conversation keeps its unmuted
// beginning through any join. Devices tell each other of theirs, so they agree in the end.
part of mailbox

pub spec fn Mailbox.is_muted(self, id: Id) -> Bool {
  every other, _ in @threads.mail {
    not (@threads.are_together(id, other) and @is_unmuted_beginning(other))
  }
}

pub fn Mailbox.is_unmuted_beginning(self, id: Id) -> Bool {
  @is_beginning(id) and not @mute_reaches(id)
}

pub fn Mailbox.is_beginning(self, id: Id) -> Bool {
  message = @threads.mail.get(id) else return false
  message.references.is_empty() or @history.stood_apart.has(id)
}

// A mute reaches the messages that it covered, and direct replies that nobody has unmuted, whether
// they answer one of those or a message that was missing from the conversation.
fn Mailbox.mute_reaches(self, id: Id) -> Bool {
  match @history.muting(id) {
    :muted => true
    :unmuted => false
    :unset => @threads.mail.get(id) is some(message)
      and message.references.any(
        reference => @history.muting(reference) is :muted
          or (reference != id and @history.has_muted_stand_in(reference))
      )
  }
}

// Whether the message answers this parent, or a missing message that the parent stands in for. A
// message that names itself isn't a reply to itself.
pub spec fn Mailbox.has_parent(self, id: Id, parent: Id) -> Bool {
  @threads.mail.get(id) is some(message) and any reference in message.references {
    reference == parent or (reference != id and @history.stands_in(parent, reference))
  }
}

pub fn Mailbox.parents(self, id: Id) -> Set<Id> {
  claim every parent: Id {
    if @has_parent(id, parent) { result.has(parent) }
  }

  references = @threads.mail[id].references
  var parents = Set.of(references)
  for done, reference in references {
    invariant every other in references { parents.has(other) }
    invariant every earlier in references[..done], reply: Id {
      if earlier != id and @history.stands_in(reply, earlier) { parents.has(reply) }
    }

    if reference != id { parents.extend(@history.stand_ins_for(reference)) }
  }

  parents
}
