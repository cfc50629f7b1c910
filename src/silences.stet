// The rule for silences.
//
// A silence does the work of a mute for each of its sender's messages that answers nothing, unless
// the user has exempted the conversation. So each beginning is muted, silenced or open.
part of mailbox

// Silences mute it, where mutes alone wouldn't.
pub spec fn Mailbox.is_silenced(self, id: Id) -> Bool {
  not @is_muted(id) and not @has_open_beginning(id) and not @is_exempt(id)
}

pub spec fn Mailbox.has_open_beginning(self, id: Id) -> Bool {
  any other, _ in @threads.mail {
    @threads.are_together(id, other) and @is_open_beginning(other)
  }
}

// A beginning that neither a mute nor a silence reaches.
pub fn Mailbox.is_open_beginning(self, id: Id) -> Bool {
  @is_unmuted_beginning(id) and not @silence_reaches(id)
}

// A beginning that a silence reaches, and no mute does.
pub fn Mailbox.is_silenced_beginning(self, id: Id) -> Bool {
  @silence_reaches(id) and @is_unmuted_beginning(id)
}

// It reaches none of its sender's replies, since nobody can tell who wrote a missing message.
pub fn Mailbox.silence_reaches(self, id: Id) -> Bool {
  @threads.mail.get(id) is some(message)
    and message.references.is_empty()
    and @history.has_silenced(message.sender)
}

pub spec fn Mailbox.is_exempt(self, id: Id) -> Bool {
  any other, _ in @threads.mail {
    @threads.are_together(id, other) and @brings_exemption(other)
  }
}

// The user unmuted, unarchived or snoozed this message, or one that it answers and may be missing.
pub fn Mailbox.brings_exemption(self, id: Id) -> Bool {
  @threads.mail.get(id) is some(message)
    and (@history.is_exempt(id) or message.references.any(other => @history.is_exempt(other)))
}

// Whether the conversation with this label is silenced, given that it isn't muted.
pub fn Mailbox.is_label_silenced(self, label: Id) -> Bool {
  claim every id, _ in @threads.mail {
    if @threads.labels[id] == label and not @is_muted(id) { result == @is_silenced(id) }
  }

  // Most conversations have no silence on them, and their exemptions needn't be looked up.
  @threads.members_of(label).any(id => @silence_reaches(id)) and not @is_beyond_silence(label)
}

// A conversation that isn't muted is silenced unless this holds of its label. The inbox and the
// record of silences both go by it.
fn Mailbox.is_beyond_silence(self, label: Id) -> Bool {
  claim result == any id, _ in @threads.mail {
    @threads.labels.get(id) == label and (@brings_exemption(id) or @is_open_beginning(id))
  }

  // Exemptions come first, since finding a silence may mean passing over many undone ones.
  @threads.members_of(label).any(id => @brings_exemption(id) or @is_open_beginning(id))
}

// The messages of exempt conversations that are missing, or are this sender's and answer nothing.
fn Mailbox.exempt_from(self, sender: Str) -> Set<Id> {
  ids = @threads.first_messages_from(sender) + @threads.missing()
  exempt = Set.of(ids.map(id => @threads.labels[id]))
    .filter(label => @threads.members_of(label).any(id => @brings_exemption(id)))
  Set.of(ids.filter(id => exempt.has(@threads.labels[id])))
}
