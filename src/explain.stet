// Puts into words why a conversation came back to the inbox, or why it isn't there.
part proofs/explain

import ./actions { Action, Aspect, Minute }
import ./clock { clock }
import ./history { names_gap, stands }
import ./impossible { impossible }
import ./mailbox { Mailbox }
import ./silence_reasons {
  PastSilence, are_silences, last_silence, lifted, silences_that_hid, still_silenced, was_silenced,
}
import ./threads { Id, more_mail_splits_nothing }

fn describe(action: Action) -> Text {
  deed: Text = match action.verb {
    :archive => "archived it"
    :unarchive => "moved it to the inbox"
    :snooze(_) => "snoozed it"
    :mute => "muted it"
    :unmute => "unmuted it"
    :read => "marked it as read"
    :unread => "marked it as unread"
    :silence(sender) => "silenced {sender}"
    :stand_apart => "saw it apart"
    :undo(_, _) => "undid that"
  }

  ending = if action.verb is :snooze(until) { " until {clock(until)}" } else { "" }
  "{action.device} {deed} at {clock(action.at)}{ending}"
}

spec fn are_with_parents(ids: [Id], mailbox: Mailbox, members: [Id]) -> Bool {
  every id in members {
    ids.has(id) and every parent: Id {
      if mailbox.has_parent(id, parent) { ids.has(parent) }
    }
  }
}

// A conversation's messages, and their parents, which actions may cover even if they're missing.
fn with_parents(mailbox: Mailbox, members: [Id]) -> List<Id> {
  claim are_with_parents(result, mailbox, members)

  var ids = Set.of(members)
  for done, id in members {
    invariant every member in members { ids.has(member) }
    invariant every member in members[..done], parent: Id {
      if mailbox.has_parent(member, parent) { ids.has(parent) }
    }

    ids.add_all(mailbox.parents(id))
  }

  ids.into_list()
}

// Each of these actions once, oldest first.
fn in_order(actions: [Frozen<Action>]) -> List<Frozen<Action>> {
  claim every kept in result {
    any action in actions { identical(action, kept) }
  }

  claim every action in actions {
    any kept in result {
      kept.device == action.device and kept.number == action.number
    }
  }

  var ordered = actions.sorted_by(action => action.order())
  ordered.dedup_by(action => (action.device[..], action.number))
  ordered
}

fn in_force(mailbox: Mailbox, ids: [Id], aspect: Aspect) -> List<Frozen<Action>> {
  claim result.is_empty() == not any id in ids { mailbox.history.is_set(id, aspect) }
  claim every action in result, id in action.covers { mailbox.history.is_set(id, aspect) }
  claim every id in ids, action in mailbox.history.log {
    if stands(action.value, mailbox.history.log, id, aspect) {
      any kept in result { identical(kept, action) }
    }
  }

  found = ids.flat_map(id => mailbox.history.in_force(id, aspect))
  prove every action in found { mailbox.history.knows(action) }

  in_order(found)
}

// The mutes that hold on any of these messages.
fn mutes_of(mailbox: Mailbox, ids: [Id]) -> List<Frozen<Action>> {
  claim result.is_empty() == not any id in ids { mailbox.history.muting(id) is :muted }

  in_force(mailbox, ids.filter(id => mailbox.history.muting(id) is :muted), :muting)
}

// The actions that would hide one of these messages, if a concurrent one didn't say otherwise.
fn overruled(mailbox: Mailbox, ids: [Id], now: Minute) -> List<Frozen<Action>> {
  history = mailbox.history
  placings = in_force(mailbox, ids.filter(id => not history.is_put_away(id, now)), :place)
  mutings = in_force(mailbox, ids.filter(id => history.muting(id) is :unmuted), :muting)
  in_order(
    placings.filter(action => action.verb.hides(now))
      + mutings.filter(action => action.verb is :mute)
  )
}

// Some action has moved this message, or one of its parents.
spec fn was_moved(mailbox: Mailbox, id: Id) -> Bool {
  mailbox.history.is_set(id, :place) or any parent: Id {
    mailbox.has_parent(id, parent) and mailbox.history.is_set(parent, :place)
  }
}

// The action put away this message or one of its parents, or muted another reply to a missing one.
spec fn bears_on(action: Action, mailbox: Mailbox, id: Id) -> Bool {
  action.verb is :archive | :snooze(_) | :mute
    and (action.covers.has(id)
      or (any parent: Id { mailbox.has_parent(id, parent) and action.covers.has(parent) })
      or (mailbox.threads.mail.get(id) is some(message)
        and any missing in message.references, reply: Id {
          missing != id and names_gap(action, missing, reply)
        }))
}

spec fn had_put_away_undone(mailbox: Mailbox, id: Id) -> Bool {
  any at in 0..mailbox.history.log.size {
    mailbox.history.is_undone(at) and bears_on(mailbox.history.log[at].value, mailbox, id)
  }
}

spec fn is_beyond_silence(mailbox: Mailbox, members: [Id]) -> Bool {
  any id in members {
    mailbox.is_open_beginning(id) or mailbox.brings_exemption(id)
  }
}

// The reasons why a conversation that's in the inbox came back. There are none if nobody moved it
// and no silence hid it.
pub fn why_back(mailbox: Mailbox, members: [Id], now: Minute) -> List<Text> {
  claim if (any id in members { was_moved(mailbox, id) or had_put_away_undone(mailbox, id) })
      and any id in members { not mailbox.history.is_put_away(id, now) } {
    not result.is_empty()
  }

  claim if was_silenced(mailbox, members)
      and is_beyond_silence(mailbox, members)
      and any id in members { not mailbox.history.is_put_away(id, now) } {
    not result.is_empty()
  }

  ids = with_parents(mailbox, members)
  placings = in_force(mailbox, ids, :place)
  silences = silences_that_hid(mailbox, members)
  undone = why_undone(mailbox, members, ids, placings, silences)

  // An exemption, or a beginning that it doesn't reach, has got the better of a silence.
  is_silence_overruled = silences.any(silence => not silence.was_lifted)
  if placings.is_empty() and not is_silence_overruled { return undone }

  waiting = members.filter(id => not mailbox.history.is_put_away(id, now))
  var reasons = why_missed(waiting, placings, now)
  spec is_explained = not reasons.is_empty()
  prove every id in members {
    mailbox.history.is_put_away(id, now)
      or placings.is_empty()
      or is_explained
      or any action in placings { not action.verb.hides(now) }
  } by {
    prove ids.has(id) and (mailbox.history.is_put_away(id, now) or waiting.has(id))
    prove if waiting.has(id) and mailbox.history.is_set(id, :place) {
      any action in placings { not action.verb.hides(now) }
    }

    prove if not placings.is_empty() and not mailbox.history.is_set(id, :place) {
      not placings[0].covers.has(id)
    }
  }

  unseen = members.filter(id => mailbox.history.in_force(id, :place).is_empty())
  for id in unseen {
    if mailbox.threads.joiners.has(id) { reasons.push("{id} joined separate conversations") }
  }

  for done, action in placings {
    invariant not reasons.is_empty()
      or (not is_explained and every earlier in placings[..done] { earlier.verb.hides(now) })

    if action.verb.hides(now) { continue }
    ending = if action.verb is :snooze(_) { ", and that time has come" } else { "" }
    reasons.push("{describe(action.value)}{ending}")
  }

  reasons.append(
    why_not_muted(
      mailbox,
      members,
      ids,
      is_silence_overruled,
      still_silenced(mailbox.history, silences),
    )
  )
  for action in overruled(mailbox, ids, now) {
    reasons.push("{describe(action.value)}, but a concurrent action that hides less wins")
  }

  reasons + undone
}

// Names the last archive, mute or running snooze that missed any of the messages that are waiting.
fn why_missed(waiting: [Id], placings: [Frozen<Action>], now: Minute) -> List<Text> {
  claim result.is_empty() == every action in placings, id in waiting {
    not action.verb.hides(now) or action.covers.has(id)
  }

  last = placings.last_where(
    action => action.verb.hides(now) and waiting.any(id => not action.covers.has(id))
  ) else return []
  missed = waiting.filter(id => not last.covers.has(id))
  ["{describe(last.value)}, without having seen {missed.join(", ")} in it"]
}

// The positions of a conversation's undone archives, snoozes and mutes. A mute of another reply to
// a missing message is among them, since it hid this one too.
fn undone_put_aways(mailbox: Mailbox, members: [Id], ids: [Id]) -> List<Size> {
  proved require are_with_parents(ids, mailbox, members)

  spec log = mailbox.history.log
  claim every at in result { at < log.size and mailbox.history.is_undone(at) }
  claim every id in members, at in 0..log.size {
    if mailbox.history.is_undone(at) and bears_on(log[at].value, mailbox, id) { result.has(at) }
  }

  history = mailbox.history
  undone =
    history.undone_moves(ids).union(history.undone_mutes_lacking(answered_by(mailbox, members)))
  prove every id in members, at in 0..log.size {
    if history.is_undone(at) and bears_on(log[at].value, mailbox, id) { undone.has(at) }
  }

  undone.keys().filter(at => history.log[at].verb is not :unarchive)
}

// Each message that one of these answers, which may be missing.
fn answered_by(mailbox: Mailbox, members: [Id]) -> List<Id> {
  claim every id in members {
    mailbox.has(id)
      and every other in mailbox.threads.mail[id].references { other == id or result.has(other) }
  }

  var answered = Set<Id>()
  for done, id in members {
    invariant every member in members[..done] {
      mailbox.has(member) and every other in mailbox.threads.mail[member].references {
        other == member or answered.has(other)
      }
    }

    answered.extend(mailbox.threads.mail[id].references.filter(other => other != id))
  }

  answered.into_list()
}

// An undo is a reason until an action that knew of it moves the conversation. If one has, then so
// has one of the `placings` that are in force, which replaced it and knew as much.
fn why_undone(
  mailbox: Mailbox,
  members: [Id],
  ids: [Id],
  placings: [Frozen<Action>],
  silences: [PastSilence],
) -> List<Text> {
  proved require are_with_parents(ids, mailbox, members), are_silences(silences, mailbox.history)

  claim if placings.is_empty() and any silence in silences { silence.was_lifted } {
    not result.is_empty()
  }

  claim if placings.is_empty() and any id in members { had_put_away_undone(mailbox, id) } {
    not result.is_empty()
  }

  history = mailbox.history
  undone = undone_put_aways(mailbox, members, ids) + lifted(silences)
  prove every at in undone { at < history.log.size and history.is_undone(at) }
  undone
    .sorted_by(at => history.log[at].order())
    .filter(
      at => not placings.any(
        placing => history.undos[at].any(undo => placing.knew.includes(history.log[undo].value))
      )
    )
    .map(at => {
      undo = history.first_undo(at) else impossible("an undone action has an undo")
      "{describe(history.log[at].value)}, but {describe(undo.value)}"
    })
}

fn why_not_muted(
  mailbox: Mailbox,
  members: [Id],
  ids: [Id],
  is_silence_overruled: Bool,
  silenced_senders: Set<Text>,
) -> List<Text> {
  proved require are_with_parents(ids, mailbox, members)
  proved require every sender in silenced_senders { mailbox.history.has_silenced(sender) }

  // If nothing has moved it, then only an unmute can have made it exempt.
  claim if is_silence_overruled
      and is_beyond_silence(mailbox, members)
      and not any id in ids { mailbox.history.is_set(id, :place) } {
    not result.is_empty()
  }

  proof exemption_is_an_unmute(mailbox, members, ids)
  history = mailbox.history
  var reasons = in_force(mailbox, ids, :muting)
    .filter(action => action.verb is :unmute)
    .map(action => describe(action.value))
  mutes = mutes_of(mailbox, ids)
  is_partly_silenced = is_silence_overruled and not members.any(id => mailbox.brings_exemption(id))
  spec has_unmute = not reasons.is_empty()
  for done, id in members {
    invariant not reasons.is_empty()
      or (not has_unmute
        and not (is_partly_silenced
          and any earlier in members[..done] { mailbox.is_open_beginning(earlier) }))

    if not mailbox.is_unmuted_beginning(id) { continue }

    // If every mute covered it, then none had to spread: it has been unmuted since.
    message = mailbox.threads.mail[id]
    is_beyond_reach = if is_partly_silenced {
      not (message.references.is_empty() and silenced_senders.has(message.sender))
    } else {
      not mutes.all(mute => mute.covers.has(id))
    }

    if not is_beyond_reach { continue }
    cause: Text = match history.stood_apart.get(id) {
      some(device) => "reached {device} before anything that it answers"
      none => "began a conversation of its own"
    }

    reasons.push("the mute doesn't spread to {id}, which {cause}")
  }

  reasons
}

pub spec fn is_away(mailbox: Mailbox, members: [Id], now: Minute) -> Bool {
  any id: Id {
    mailbox.is_conversation(members, id) and not mailbox.belongs_in_inbox(id, now)
  }
}

// The action that keeps a conversation out of the inbox. That's a silence only if nothing else
// does.
pub fn why_away(mailbox: Mailbox, members: [Id], now: Minute) -> Text {
  proved require is_away(mailbox, members, now)

  proof away_has_cause(mailbox, members, now)
  if not members.any(id => mailbox.is_unmuted_beginning(id)) {
    mutes = mutes_of(mailbox, with_parents(mailbox, members))
    return describe((mutes.last() else impossible("only a mute can mute a conversation")).value)
  }

  if members.any(id => not mailbox.history.is_put_away(id, now)) {
    at = last_silence(mailbox, members) else impossible("only a silence hides it otherwise")
    return describe(mailbox.history.log[at].value)
  }

  // This is the snooze that will bring it back first, or else the latest action.
  placings = in_force(mailbox, members, :place).reversed()
  first =
    placings.min_by(action => if action.verb is :snooze(until) { until } else { Int.max_value() })
  action = first else impossible("only an action can put a conversation away")
  ending = if action.verb is :mute { ", which archived it, though it isn't muted now" } else { "" }
  "{describe(action.value)}{ending}"
}
