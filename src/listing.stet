// Puts the user's actions into words, for a device's history and its undos.
import ./actions { Action, Listing, Verb }
import ./clock { clock }
import ./history { History }

// A line for each of the user's actions that the device has heard of.
pub fn history_lines(history: History) -> List<Text> {
  var listed = List<Size>()
  for at, action in history.log {
    if action.verb.is_listed() { listed.push(at) }
  }

  listed.sorted_by(at => history.log[at].order()).map(at => line_for(history, at))
}

fn line_for(history: History, at: Size) -> Text {
  action = history.log[at].value
  line = "{name_of(action)} at {clock(action.at)}: {summary_of(action)}"
  undo = history.first_undo(at) else return line
  "{line}, undone by {undo.device} at {clock(undo.at)}"
}

fn listing_of(action: Action) -> read Listing {
  action.listing else panic("only the user's actions are listed")
}

// Such as "phone 2".
pub fn name_of(action: Action) -> Text { "{action.device} {listing_of(action).number}" }

// Such as "snooze m1 m2 (Flight) until 15:00", or "silence News".
pub fn summary_of(action: Action) -> Text {
  word = word_for(action.verb)
  if action.verb is :silence(sender) { return "{word} {sender}" }

  subject = listing_of(action).subject else panic("only a silence covers no messages")
  ids = action.covers.keys().join(" ")
  ending = if action.verb is :snooze(until) { " until {clock(until)}" } else { "" }
  "{word} {ids} ({subject}){ending}"
}

fn word_for(verb: Verb) -> Str {
  match verb {
    :archive => "archive"
    :unarchive => "unarchive"
    :snooze(_) => "snooze"
    :mute => "mute"
    :unmute => "unmute"
    :read => "read"
    :unread => "unread"
    :silence(_) => "silence"
    :stand_apart | :undo(_, _) => panic("only the user's actions are listed")
  }
}
