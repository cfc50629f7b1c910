// One device's copy of the account: the mail and the actions that have reached it.
part mutes
part silences
part silence_record
part proofs/act
part proofs/mailbox
part proofs/mutes
part proofs/silence_record

import ./actions { Action, Aspect, Device, Listing, Minute, Verb }
import ./history {
  History, counts, counts_after, others_are_untouched, same_decisions, same_muted_stand_ins,
  silences_after, stands,
}
import ./threads { Id, Message, Threads, joins_add_up, same_conversations }
import ./trails { touches }

pub type Mailbox {
  pub readonly device: Device,
  pub readonly threads: Threads = Threads.new(),
  pub readonly history: History = History.new(),
  pub readonly hidden_by: SilenceLists = Map(),  // These silences have hidden each message here.
  pending: SilenceLists = Map(),                 // These haven't yet.
}
  claim every id, label in @threads.labels { id != label or @is_beginning(id) }
  claim every id: Id, at: Size {
    if lists(@hidden_by, id, at) or lists(@pending, id, at) { @is_silence_on(at, id) }
  }

pub fn Mailbox.new(take device: Device) -> Mailbox { Mailbox { device } }

pub fn Mailbox.has(self, id: Id) -> Bool { @threads.mail.has(id) }

// A conversation is in the inbox, whole, if it isn't muted or silenced and some message in it isn't
// put away.
pub spec fn Mailbox.belongs_in_inbox(self, id: Id, now: Minute) -> Bool {
  not @is_muted(id) and not @is_silenced(id) and @is_waiting(id, now)
}

pub spec fn Mailbox.is_waiting(self, id: Id, now: Minute) -> Bool {
  any other, _ in @threads.mail {
    @threads.are_together(id, other) and not @history.is_put_away(other, now)
  }
}

// A repeat changes nothing.
pub fn Mailbox.receive(edit self, message: Message, now: Minute) {
  claim @has(message.id)
  claim @device == old @device and @has_all_of(old self)
  claim every _, received in @threads.mail {
    received == message or (old @threads.mail).get(received.id) == received
  }

  claim every action in @history.log { action.device == @device or (old @history).knows(action) }

  // Mail is never archived, muted or marked as it arrives.
  claim every at, action in @history.log {
    action.verb is :stand_apart
      or (at < (old @history.log).size and identical(action, (old @history.log)[at]))
  }

  // No mail mutes a conversation that wasn't muted, whatever it joins it to.
  claim every id, _ in old @threads.mail {
    if not (old self).is_muted(id) { not @is_muted(id) }
  }

  // Nor does it bring one under a silence.
  claim every id, _ in old @threads.mail {
    if not (old self).is_muted(id) and not (old self).is_silenced(id) { not @is_silenced(id) }
  }

  claim @grew_from(old self) and @noted_truly(old self)

  if @has(message.id) { return }
  is_known_beginning = message.references.is_empty() or @history.stood_apart.has(message.id)
  if not is_known_beginning and not @threads.has_parent_of(message) {
    @history.add(@next_action(:stand_apart, Set.of([message.id]), now))
    proof silences_after(old @history, @history.log[@history.log.size - 1], @history)
  }

  @threads.add(message)
  proof mail_awaits_note(old self, message.id, self)
  @note_mail(message.id)
  proof stays_open(old self, self)
}

// The user acts on the conversation that has this message.
pub fn Mailbox.act(edit self, verb: Verb, id: Id, now: Minute) -> ignorable Frozen<Action> {
  require @has(id), verb.is_listed(), verb is not :silence(_)

  claim @has_recorded(result, old self) and result.verb == verb
  claim @is_covered_by(result.value, id)
  claim @shows_effect(verb, id, old self)
  claim @marks_and_moves_just(result.value, old self)

  action = @next_action(verb, @threads.conversation(id), now)
  @record(action)
  proof action_takes_effect(old self, action, id, self)
  action
}

// The user silences a sender, who needn't have written yet.
pub fn Mailbox.silence(edit self, sender: Str, now: Minute) -> ignorable Frozen<Action> {
  claim @has_recorded(result, old self)

  // It silences just that sender, and archives, mutes and marks nothing.
  claim every other: Text {
    @history.has_silenced(other) == (other == sender or (old @history).has_silenced(other))
  }

  claim every id: Id, time: Minute {
    @history.is_put_away(id, time) == (old @history).is_put_away(id, time)
  }

  claim every id: Id { @history.is_read(id) == (old @history).is_read(id) }
  claim every id: Id { @history.muting(id) == (old @history).muting(id) }

  action = @next_action(:silence(sender), Set(), now)
  @record(action)
  proof others_are_untouched(old @history, action, @history)
  action
}

// The user takes back the action at this position in the log.
pub fn Mailbox.undo(edit self, at: Size, now: Minute) -> ignorable Frozen<Action> {
  require at < @history.log.size

  claim @has_recorded(result, old self)

  // It takes back just that action, and does nothing else.
  claim @history.has_undone_just(at, old @history)
  claim result.verb is :undo(_, _) and result.covers.is_empty()

  target = @history.log[at]
  exempt = if target.verb is :silence(sender) { @exempt_from(sender) } else { Set<Id>() }
  undo = @next_action(:undo(target.device, target.number), Set(), now, exempt)
  @record(undo)
  undo
}

// Merges another device's action, whether or not the messages that it covers have arrived. Returns
// false, and changes nothing, if it's a repeat or has come too early.
pub fn Mailbox.learn(edit self, action: Frozen<Action>) -> ignorable Bool {
  claim identical(@history.log, if result { old @history.log + [action] } else { old @history.log })
  claim identical(@threads, old @threads)
  claim @device == old @device and @has_all_of(old self) and @grew_from(old self)
  claim @noted_truly(old self)

  if not @history.is_next(action.value) { return false }
  @record(action)
  true
}

// The user's actions and undos all take effect here, and so does all that other devices send.
fn Mailbox.record(edit self, action: Frozen<Action>) {
  proved require @history.is_next(action.value)

  @history.add(action)
  proof action_awaits_note(old self, action, self)
  @note_action(action.verb)
}

fn Mailbox.next_action(
  self,
  verb: Verb,
  take covers: Set<Id>,
  now: Minute,
  take exempt: Set<Id> = Set(),
) -> Frozen<Action> {
  knew = @history.progress
  gaps = if verb is :mute { @threads.gaps(covers) } else { Map<Id, Id>() }
  listing = if verb.is_listed() { some(@next_listing(covers)) } else { none }
  Frozen.of(Action {
    device: @device,
    number: knew.count(@device) + 1,
    at: now,
    verb,
    covers,
    gaps,
    exempt,
    knew,
    listing,
  })
}

fn Mailbox.next_listing(self, covers: Set<Id>) -> Listing {
  latest = @history.log.last_where(action => action.device == @device and action.verb.is_listed())
  subject = if covers.is_empty() { none } else { some(@threads.mail[covers.key_at(0)].subject) }
  Listing { number: (latest?.listing?.number else 0) + 1, subject }
}

// It has gained just this action, which is its own.
pub spec fn Mailbox.has_recorded(self, action: Frozen<Action>, before: Mailbox) -> Bool {
  identical(@history.log, before.history.log + [action])
    and identical(@threads, before.threads)
    and @device == before.device
    and @has_all_of(before)
    // It knew of just what its device had, and its number is new.
    and identical(action.knew, before.history.progress)
    and action.device == @device
    and (every earlier in before.history.log {
      earlier.device != @device or earlier.number < action.number
    })
    // Learning it from a journal would do just the same.
    and (before.after_action(action) returns _)
    and before.after_action(action) is some(again)
    and identical(again, self)
}

// The action covers just the messages of this conversation that have arrived here.
pub spec fn Mailbox.is_covered_by(self, action: Action, id: Id) -> Bool {
  (every other: Id {
    action.covers.has(other) == (@has(other) and @threads.are_together(id, other))
  })
    and every missing, reply in action.gaps {
      not @has(missing)
        and action.covers.has(reply)
        and @threads.mail.get(reply) is some(message)
        and message.references.has(missing)
    }
}

// The conversation is as the verb leaves it, whatever was done before on any device.
pub spec fn Mailbox.shows_effect(self, verb: Verb, id: Id, before: Mailbox) -> Bool {
  (every time: Minute {
    match verb {
      :archive | :mute => not @belongs_in_inbox(id, time)
      :unarchive => @belongs_in_inbox(id, time)
      :snooze(until) => @belongs_in_inbox(id, time) == (time >= until)
      else => true
    }
  })
    and match verb {
      :mute => @is_muted(id)
      :unmute | :unarchive | :snooze(_) => not @is_muted(id) and not @is_silenced(id)
      else => @is_muted(id) == before.is_muted(id) and @is_silenced(id) == before.is_silenced(id)
    }
}

// Only a read mark changes what's read. Read marks and unmuting move no message, and no action
// marks or moves one that it didn't cover.
pub spec fn Mailbox.marks_and_moves_just(self, action: Action, before: Mailbox) -> Bool {
  (every id: Id {
    @history.is_read(id)
      == if action.verb is :read | :unread and action.covers.has(id) {
        action.verb is :read
      } else {
        before.history.is_read(id)
      }
  })
    and every id: Id, time: Minute {
      if action.verb is :read | :unread | :unmute or not action.covers.has(id) {
        @history.is_put_away(id, time) == before.history.is_put_away(id, time)
      }
    }
}

// Whether these are the received messages of the conversation that has this one.
pub spec fn Mailbox.is_conversation(self, members: [Id], id: Id) -> Bool {
  @has(id) and every other: Id {
    members.has(other) == (@has(other) and @threads.are_together(id, other))
  }
}

// It's what the other became, as mail and actions reached it one by one.
pub spec fn Mailbox.grew_from(self, before: Mailbox) -> Bool {
  opaque

  @history.extends(before.history)
    and @threads.grew_from(before.threads)
    and (every id, message in before.threads.mail { @threads.mail.get(id) == message })
    and if before.has_noted_all() {
      @has_noted_all() and every id: Id, at: Size {
        if before.has_hidden(at, id) { @has_hidden(at, id) }
      }
    }
}

// It has all the mail and actions that the other has.
pub spec fn Mailbox.has_all_of(self, other: Mailbox) -> Bool {
  @history.knows_all_of(other.history)
    and @history.progress.covers(other.history.progress)
    and every id, message in other.threads.mail { @threads.mail.get(id) == message }
}

// They have the same mail and the same actions, which may have come in any order.
pub spec fn Mailbox.is_level_with(self, other: Mailbox) -> Bool {
  @threads.mail == other.threads.mail
    and @history.knows_all_of(other.history)
    and other.history.knows_all_of(@history)
}

// They have the same mail and beginnings, and the same actions once the undone ones are left out.
pub spec fn Mailbox.is_like(self, other: Mailbox) -> Bool {
  @threads.mail == other.threads.mail and @history.is_like(other.history)
}

// These two are for claims, which can't call a method that edits.
pub fn Mailbox.after_mail(self, message: Message, now: Minute) -> Mailbox? {
  var next = copy self
  next.receive(message, now)
  next
}

pub fn Mailbox.after_action(self, action: Frozen<Action>) -> Mailbox? {
  var next = copy self
  if next.learn(action) { next } else { none }
}
