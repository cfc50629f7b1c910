// What a user can do to a conversation, and the record of it that devices exchange.
import ./threads { Id }

pub type Device = Text
pub type Minute = Int  // This counts from the start of the simulation.

pub type Verb =
  | archive
  | unarchive
  | snooze(until: Minute)
  | mute
  | unmute
  | read
  | unread
  // This mutes the conversations that the sender began. It covers no messages itself.
  | silence(sender: Text)
  // The device records this itself, for a reply that came before all that it answers.
  | stand_apart
  // This takes back the action with that device and `Action.number`. That isn't the number that the
  // user sees and types, which is `Listing.number`. It covers no messages itself.
  | undo(Device, action_number: Int)

// Whether it's something that the user does to a conversation or a sender, and so can undo.
pub fn Verb.is_listed(self) -> Bool { self is not (:stand_apart | :undo(_, _)) }

// Whether it puts the conversation beyond any silence, earlier or later.
pub fn Verb.exempts(self) -> Bool { self is :unmute | :unarchive | :snooze(_) }

// The parts of a message's state. Actions conflict only if they set the same part.
pub type Aspect = place | muting | read_mark

// Muting archives too. Unarchiving and snoozing end a mute, or the conversation couldn't come back.
pub table sets(verb: Verb, aspect: Aspect) -> Bool {
  :archive or :unarchive or :snooze(_) or :mute | :place => true
  :unarchive or :snooze(_) or :mute or :unmute | :muting => true
  :read or :unread | :read_mark                          => true
  _                | _                                   => false
}

// Whether this keeps the messages that it covers out of the inbox.
pub fn Verb.hides(self, now: Minute) -> Bool {
  // The inbox's claims rely on this: a read mark hides nothing, and nor does a snooze that's over.
  claim if result {
    self is :archive | :mute or (self is :snooze(until) and now < until)
  }

  match self {
    :archive | :mute => true
    :snooze(until) => now < until
    :unarchive | :unmute | :read | :unread | :silence(_) | :stand_apart | :undo(_, _) => false
  }
}

// How the history lists an action of the user's, even on a device that lacks its messages.
pub data Listing {
  number: Int,     // The user sees and types this. It counts only its device's listed actions.
  subject: Text?,  // This is the oldest message's. A silence has none.
}

pub data Action {
  device: Device,
  number: Int,  // Each device numbers its own actions from 1, whether or not they're listed.
  at: Minute,   // This is only for explanations, so no merge depends on a device's clock.
  verb: Verb,
  covers: Set<Id>,  // These are the messages that the conversation had there, oldest first.
  // A mute also names each missing message that those answer, with the oldest reply to it.
  gaps: Map<Id, Id>,
  // An undo of a silence names each message whose conversation was exempt there, if it's missing
  // or is the sender's and answers nothing. Other devices can't tell which joins this one had.
  exempt: Set<Id>,
  knew: Progress,  // These are the actions that the device had heard of.
  listing: Listing?,
} where (listing is not none) == verb.is_listed()

// Whether it knew of the earlier action, and of all that that knew of.
pub fn Action.remembers(self, earlier: Action) -> Bool {
  @knew.includes(earlier) and @knew.includes_all(earlier.knew)
}

// Histories and explanations list actions in this order.
pub fn Action.order(self) -> (Minute, Str, Int) { (@at, @device[..], @number) }

pub spec fn Action.is_silence_of(self, sender: Text) -> Bool {
  @verb is :silence(name) and name == sender
}

pub fn Action.undoes(self, other: Action) -> Bool {
  @verb is :undo(device, number)
    and number == other.number
    and device == other.device
    and @knew.includes(other)
}

// A version vector: how many of each device's actions are known.
pub type Progress { counts: Map<Device, Int> = Map() }
  claim every _, count in @counts { count >= 0 }

pub fn Progress.new() -> Progress { Progress {} }

pub fn Progress.count(self, device: Device) -> Int { @counts.get(device) else 0 }

pub fn Progress.includes(self, action: Action) -> Bool { action.number <= @count(action.device) }

pub spec fn Progress.covers(self, other: Progress) -> Bool {
  every device: Device { other.count(device) <= @count(device) }
}

pub fn Progress.includes_all(self, other: Progress) -> Bool {
  claim result == @covers(other)

  other.counts.all((device, count) => count <= @count(device))
}

pub fn Progress.advance(edit self, device: Device, count: Int) {
  claim every other: Device {
    @count(other)
      == if other == device { max(count, (old self).count(other)) } else { (old self).count(other) }
  }

  @counts[device] = max(count, @count(device))
}

pub fn Progress.merge(edit self, other: Progress) {
  claim every device: Device {
    @count(device) == max((old self).count(device), other.count(device))
  }

  for device, count in other.counts { @advance(device, count) }
}
