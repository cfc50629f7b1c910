// What mutes and silences hide, and what they never do, in terms of what the user did.
part of mailbox

// Whether the message was in the conversation that this action muted, even if it was missing there.
spec fn was_muted_with(action: Action, id: Id) -> Bool {
  action.verb is :mute and (action.covers.has(id) or action.gaps.has(id))
}

// Some mute, which may be over or undone, was of this message or of one that it answers.
spec fn Mailbox.was_ever_muted(self, id: Id) -> Bool {
  message = @threads.mail.get(id) else return false
  @history.log.any(
    action => action.verb is :mute
      and (action.covers.has(id)
        or message.references.any(parent => was_muted_with(action.value, parent)))
  )
}

// In whatever order mail and actions arrived, a mute of one side of a join doesn't mute the other.
// Each beginning of a muted conversation was muted itself, or directly answers a message that was
// in a conversation when the user muted it.
pub proof fn every_side_was_muted(mailbox: Mailbox, id: Id, beginning: Id) {
  require mailbox.is_muted(id),
    mailbox.threads.are_together(id, beginning),
    mailbox.is_beginning(beginning)

  claim any action in mailbox.history.log {
    (action.verb is :mute and action.covers.has(beginning))
      or any parent in mailbox.threads.mail[beginning].references {
        was_muted_with(action.value, parent)
      }
  }

  prove mailbox.mute_reaches(beginning)
  prove every missing: Id {
    if mailbox.history.has_muted_stand_in(missing) {
      any action in mailbox.history.log { was_muted_with(action.value, missing) }
    }
  }
}

proof fn reached_only_if_muted(mailbox: Mailbox, beginning: Id) {
  require mailbox.is_beginning(beginning)

  claim mailbox.is_unmuted_beginning(beginning) or mailbox.was_ever_muted(beginning)
}

// A silence that the device has heard of hides each conversation that just this sender began,
// unless the user undid it or exempted the conversation.
pub proof fn silence_holds(mailbox: Mailbox, silence: Frozen<Action>, id: Id, now: Minute) {
  require mailbox.history.knows(silence), counts(silence.value, mailbox.history.log)
  require every beginning, message in mailbox.threads.mail {
    if mailbox.threads.are_together(id, beginning) and mailbox.is_beginning(beginning) {
      message.references.is_empty() and silence.is_silence_of(message.sender)
    }
  }

  require every action in mailbox.history.log, other in action.covers {
    if action.verb is :unmute | :unarchive | :snooze(_)
        and counts(action.value, mailbox.history.log) {
      not mailbox.threads.are_together(id, other)
    }
  }

  claim not mailbox.belongs_in_inbox(id, now)

  prove not mailbox.has_open_beginning(id)
  prove not mailbox.is_exempt(id)
}

// A silence hides no conversation that anyone else began, whatever it has been joined to: each
// beginning answers nothing and is from a sender whom the user silenced, or the user muted it.
pub proof fn every_side_was_silenced(mailbox: Mailbox, id: Id, beginning: Id) {
  require mailbox.is_silenced(id),
    mailbox.threads.are_together(id, beginning),
    mailbox.is_beginning(beginning)

  claim mailbox.was_ever_muted(beginning) or any action in mailbox.history.log {
    mailbox.threads.mail[beginning].references.is_empty()
      and action.is_silence_of(mailbox.threads.mail[beginning].sender)
      and counts(action.value, mailbox.history.log)
  }

  reached_only_if_muted(mailbox, beginning)
}

// A silence hides no conversation that its sender only replied to, in whatever order the mail came.
pub proof fn replies_silence_nothing(mailbox: Mailbox, id: Id) {
  require mailbox.is_silenced(id)

  claim any first, message in mailbox.threads.mail {
    mailbox.threads.are_together(id, first)
      and message.references.is_empty()
      and mailbox.history.has_silenced(message.sender)
  }
}

// An unmute, an unarchive or a snooze that isn't undone keeps every silence off its conversation.
pub proof fn exempt_is_never_silenced(
  mailbox: Mailbox,
  action: Frozen<Action>,
  covered: Id,
  id: Id,
) {
  require mailbox.history.knows(action), counts(action.value, mailbox.history.log)
  require action.verb is :unmute | :unarchive | :snooze(_), action.covers.has(covered)
  require mailbox.has(covered), mailbox.threads.are_together(id, covered)

  claim not mailbox.is_silenced(id)
}
