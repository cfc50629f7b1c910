// Makes up a script of a busy, unlucky day.
import random

pub type DeviceCount = Int where it >= 1

// Steps favor the latest mail, so that they often meet in one conversation.
const recent_count = 8

// Only these are silenced, so that a long day's inbox isn't left empty.
const bulk_senders: List<Text> = ["News", "Robot"]

const senders: List<Text> = bulk_senders + ["Ana", "Dana", "Kim", "Lee", "Sam"]
const topics: List<Text> = ["Budget", "Contract", "Hiring", "Launch", "Lunch", "Offsite", "Outage"]

const verbs: List<Text> = [
  "archive", "archive", "archive", "read", "read", "mute", "mute", "unarchive", "unmute", "unread",
]

type Author {
  rng: random.Rng,
  devices: List<Text>,
  subjects: List<Text> = [],       // Message mN has the Nth.
  tried: Map<Text, Int> = Map(),   // Each device has been asked to take this many actions.
  repairs: Deque<Text> = Deque(),  // These steps end the troubles that have begun.
  lines: List<Text> = [],
}

// The script ends with every device connected and caught up.
pub fn invent(seed: Int, device_count: DeviceCount, step_count: Size) -> Text {
  devices = List.filled_by(device_count, at => "device{at + 1}")
  var author = Author { rng: random.new(seed), devices, lines: ["devices {devices.join(" ")}"] }
  for _ in 0..step_count {
    line = author.step()
    author.lines.push(line)
  }

  for repair in author.repairs { author.lines.push(repair) }
  author.lines.join("\n") + "\nsync\nshow\n"
}

fn pick(edit rng: random.Rng, choices: [Text]) -> Text { choices[rng.below(choices.size)] }

fn Author.recent_message(edit self) -> Int {
  @subjects.size - @rng.below(min(@subjects.size, recent_count))
}

fn Author.step(edit self) -> Text {
  if @subjects.is_empty() { return @mail() }

  device = pick(edit @rng, @devices)
  id = "m{@recent_message()}"
  match @rng.below(21) {
    0..=3 => @mail()
    4..=8 => @action(device, "{pick(edit @rng, verbs)} {device} {id}")
    9 => @action(device, "snooze {device} {id} {@rng.between(1, 120)}m")
    10 => @trouble(device)
    11 | 12 => @repairs.pop_front() else "sync"
    13 => "undo {device}"
    14 => @undo_by_name(device)
    15 => @action(device, "silence {device} {pick(edit @rng, bulk_senders)}")
    else => "wait {@rng.between(1, 30)}m"
  }
}

fn Author.action(edit self, device: Str, take line: Text) -> Text {
  @tried.increment(device)
  line
}

// A refused action takes no number, so this may name one that never comes.
fn Author.undo_by_name(edit self, device: Str) -> Text {
  other = pick(edit @rng, @devices)
  "undo {device} {other} {1 + @rng.below(@tried.get(other) else 1)}"
}

// A message begins a conversation, or answers one or sometimes two others.
fn Author.mail(edit self) -> Text {
  var subject = pick(edit @rng, topics), references = ""
  if not @subjects.is_empty() and @rng.chance(0.6) {
    parent = @recent_message()
    subject = "Re: {@subjects[parent - 1].trim_prefix("Re: ")}"
    references = " re m{parent}"
    if @rng.chance(0.15) { references += " m{@recent_message()}" }
  }

  @subjects.push(subject)
  "mail m{@subjects.size} {pick(edit @rng, senders)} \"{subject}\"{references}"
}

fn Author.trouble(edit self, device: Str) -> Text {
  latest = "m{@subjects.size}"
  (start, repair) = match @rng.below(3) {
    0 => ("offline {device}", "online {device}")
    1 => ("crash {device}", "restart {device}")
    else => ("hold {device} {latest}", "release {device} {latest}")
  }

  @repairs.push_back(repair)
  start
}
