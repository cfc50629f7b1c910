// Puts into words why a conversation came back to the inbox, or why it isn't there.
//
// Throughout, `members` are the conversation's received messages, `ids` are those and their
// parents, and `placings` are the actions in force that moved any of `ids`, oldest first.
part evidence, proofs/explain

import ./actions { Action, Aspect, Minute }
import ./clock { clock }
import ./history { names_gap, stands }
import ./impossible { impossible }
import ./mailbox { Mailbox }
import ./silence_reasons {
  PastSilence, are_silences, beginnings_beyond_silences, is_any_overruled, is_partly_silenced,
  last_silence, lifted, silences_that_hid, was_silenced,
}
import ./threads { Id, more_mail_splits_nothing }

// The reasons why a conversation that's in the inbox came back. There are none if nobody moved it
// and no silence hid it.
pub fn why_back(mailbox: Mailbox, members: [Id], now: Minute) -> List<Text> {
  claim if (any id in members { was_moved(mailbox, id) or had_put_away_undone(mailbox, id) })
      and any id in members { not mailbox.history.is_put_away(id, now) } {
    not result.is_empty()
  }

  claim if was_silenced(mailbox, members)
      and is_beyond_silence(mailbox, members)
      and any id in members { not mailbox.history.is_put_away(id, now) } {
    not result.is_empty()
  }

  ids = with_parents(mailbox, members)
  placings = in_force(mailbox, ids, :place)
  silences = silences_that_hid(mailbox, members)
  undone = why_undone(mailbox, members, ids, placings, silences)
  if placings.is_empty() and not is_any_overruled(silences) { return undone }

  proof placing_missed_or_returned(mailbox, members, ids, placings, now)
  why_missed(mailbox, members, placings, now)
    + why_joined(mailbox, members)
    + why_returned(placings, now)
    + why_unmuted(mailbox, members, ids)
    + why_not_spread(mailbox, members, ids, silences)
    + why_overruled(mailbox, ids, now)
    + undone
}

// The last archive, mute or running snooze that missed any of the messages that are waiting.
fn why_missed(
  mailbox: Mailbox,
  members: [Id],
  placings: [Frozen<Action>],
  now: Minute,
) -> List<Text> {
  claim result.is_empty() == not any_missed(mailbox, members, placings, now)

  waiting = members.filter(id => not mailbox.history.is_put_away(id, now))
  last = placings.last_where(
    action => action.verb.hides(now) and waiting.any(id => not action.covers.has(id))
  ) else return []
  missed = waiting.filter(id => not last.covers.has(id))
  ["{describe(last.value)}, without having seen {missed.join(", ")} in it"]
}

// The messages that joined conversations, and that no action has moved since.
fn why_joined(mailbox: Mailbox, members: [Id]) -> List<Text> {
  members
    .filter(
      id => mailbox.threads.joiners.has(id) and mailbox.history.in_force(id, :place).is_empty()
    )
    .map(id => "{id} joined separate conversations")
}

// The unarchives, and the snoozes that are over.
fn why_returned(placings: [Frozen<Action>], now: Minute) -> List<Text> {
  claim result.is_empty() == every action in placings { action.verb.hides(now) }

  placings.filter(action => not action.verb.hides(now)).map(action => {
    ending = if action.verb is :snooze(_) { ", and that time has come" } else { "" }
    "{describe(action.value)}{ending}"
  })
}

fn why_unmuted(mailbox: Mailbox, members: [Id], ids: [Id]) -> List<Text> {
  proved require are_with_parents(ids, mailbox, members)

  // If nothing has moved it, then only an unmute can have made it exempt.
  claim if (any id in members { mailbox.brings_exemption(id) })
      and not any id in ids { mailbox.history.is_set(id, :place) } {
    not result.is_empty()
  }

  proof exemption_is_an_unmute(mailbox, members, ids)
  in_force(mailbox, ids, :muting)
    .filter(action => action.verb is :unmute)
    .map(action => describe(action.value))
}

// The beginnings that keep a silence or a mute from hiding the whole conversation.
fn why_not_spread(
  mailbox: Mailbox,
  members: [Id],
  ids: [Id],
  silences: [PastSilence],
) -> List<Text> {
  claim if is_partly_silenced(mailbox, members, silences)
      and any id in members { mailbox.is_open_beginning(id) } {
    not result.is_empty()
  }

  beginnings = if is_partly_silenced(mailbox, members, silences) {
    beginnings_beyond_silences(mailbox, members, silences)
  } else {
    beginnings_beyond_mutes(mailbox, members, ids)
  }

  beginnings.map(id => {
    cause: Text = match mailbox.history.stood_apart.get(id) {
      some(device) => "reached {device} before anything that it answers"
      none => "began a conversation of its own"
    }

    "the mute doesn't spread to {id}, which {cause}"
  })
}

// The actions that would hide one of these messages, if a concurrent one didn't say otherwise.
fn why_overruled(mailbox: Mailbox, ids: [Id], now: Minute) -> List<Text> {
  history = mailbox.history
  placings = in_force(mailbox, ids.filter(id => not history.is_put_away(id, now)), :place)
  mutings = in_force(mailbox, ids.filter(id => history.muting(id) is :unmuted), :muting)
  losers = placings.filter(action => action.verb.hides(now))
    + mutings.filter(action => action.verb is :mute)
  in_order(losers)
    .map(action => "{describe(action.value)}, but a concurrent action that hides less wins")
}

// An undo is a reason until an action that knew of it moves the conversation. If one has, then so
// has one of the `placings` that are in force, which replaced it and knew as much.
fn why_undone(
  mailbox: Mailbox,
  members: [Id],
  ids: [Id],
  placings: [Frozen<Action>],
  silences: [PastSilence],
) -> List<Text> {
  proved require are_with_parents(ids, mailbox, members), are_silences(silences, mailbox.history)

  claim if placings.is_empty() and any silence in silences { silence.was_lifted } {
    not result.is_empty()
  }

  claim if placings.is_empty() and any id in members { had_put_away_undone(mailbox, id) } {
    not result.is_empty()
  }

  history = mailbox.history
  undone = undone_put_aways(mailbox, members, ids) + lifted(silences)
  prove every at in undone { at < history.log.size and history.is_undone(at) }
  undone
    .sorted_by(at => history.log[at].order())
    .filter(
      at => not placings.any(
        placing => history.undos[at].any(undo => placing.knew.includes(history.log[undo].value))
      )
    )
    .map(at => {
      undo = history.first_undo(at) else impossible("an undone action has an undo")
      "{describe(history.log[at].value)}, but {describe(undo.value)}"
    })
}

pub spec fn is_away(mailbox: Mailbox, members: [Id], now: Minute) -> Bool {
  any id: Id {
    mailbox.is_conversation(members, id) and not mailbox.belongs_in_inbox(id, now)
  }
}

// The action that keeps a conversation out of the inbox. That's a silence only if nothing else
// does.
pub fn why_away(mailbox: Mailbox, members: [Id], now: Minute) -> Text {
  proved require is_away(mailbox, members, now)

  proof away_has_cause(mailbox, members, now)
  if not members.any(id => mailbox.is_unmuted_beginning(id)) {
    mutes = mutes_of(mailbox, with_parents(mailbox, members))
    return describe((mutes.last() else impossible("only a mute can mute a conversation")).value)
  }

  if members.any(id => not mailbox.history.is_put_away(id, now)) {
    at = last_silence(mailbox, members) else impossible("only a silence hides it otherwise")
    return describe(mailbox.history.log[at].value)
  }

  // This is the snooze that will bring it back first, or else the latest action.
  placings = in_force(mailbox, members, :place).reversed()
  first =
    placings.min_by(action => if action.verb is :snooze(until) { until } else { Int.max_value() })
  action = first else impossible("only an action can put a conversation away")
  ending = if action.verb is :mute { ", which archived it, though it isn't muted now" } else { "" }
  "{describe(action.value)}{ending}"
}

fn describe(action: Action) -> Text {
  deed: Text = match action.verb {
    :archive => "archived it"
    :unarchive => "moved it to the inbox"
    :snooze(_) => "snoozed it"
    :mute => "muted it"
    :unmute => "unmuted it"
    :read => "marked it as read"
    :unread => "marked it as unread"
    :silence(sender) => "silenced {sender}"
    :stand_apart => "saw it apart"
    :undo(_, _) => "undid that"
  }

  ending = if action.verb is :snooze(until) { " until {clock(until)}" } else { "" }
  "{action.device} {deed} at {clock(action.at)}{ending}"
}
