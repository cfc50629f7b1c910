// Carries out a script's steps on a world, and reports what the devices show.
import ./actions { Device, Verb }
import ./explain { clock, why_away, why_back }
import ./inbox { Row, inbox_of }
import ./listing { history_lines, name_of, summary_of }
import ./script { Step }
import ./threads { Id }
import ./undo { Choice, UndoRefusal }
import ./world { Refusal, World }

// Passes `report` the lines of each step that has any. It ends with every inbox, unless the script
// already ends by showing something.
pub fn play<E>(edit world: World, steps: [Step], report: fn([Text]) fails E) {
  for step in steps {
    lines = take_step(edit world, step)
    if not lines.is_empty() { report(lines) }
  }

  if steps.last() is not some(:show(_) | :why(_, _) | :history(_)) {
    report(show(world, world.hosts.keys()))
  }
}

fn take_step(edit world: World, step: Step) -> List<Text> {
  match step {
    :post(message) => world.post(message)
    :act(device, verb, id) => return act(edit world, device, verb, id)
    :snooze(device, id, minutes) => return act(edit world, device, :snooze(world.now + minutes), id)
    :silence(device, sender) => return silence(edit world, device, sender)
    :undo(device, choice) => return undo(edit world, device, choice)
    :set_online(device, is_online) => world.set_online(device, is_online)
    :set_held(device, id, is_held) => world.set_held(device, id, is_held)
    :crash(device) => world.crash(device)
    :restart(device) => world.restart(device)
    :wait(minutes) => world.wait(minutes)
    :sync => world.sync()
    :show(devices) => return show(world, devices)
    :why(device, id) => return why(world, device, id)
    :history(device) => return history(world, device)
  }

  []
}

fn heading(world: World, device: Device) -> Text { "{device} at {clock(world.now)}" }

const has_crashed = "it has crashed"

fn describe(refusal: Refusal, id: Id) -> Text {
  match refusal {
    :crashed => has_crashed
    :not_received => "it hasn't received {id}"
  }
}

// Whether a message has arrived depends on the network's luck, so the script goes on.
fn act(edit world: World, device: Device, verb: Verb, id: Id) -> List<Text> {
  world.act(device, verb, id) catch refusal {
    return [refused(world, device, describe(refusal, id))]
  }

  []
}

fn silence(edit world: World, device: Device, sender: Str) -> List<Text> {
  if world.silence(device, sender) { [] } else { [refused(world, device, has_crashed)] }
}

fn refused(world: World, device: Device, reason: Str) -> Text {
  "{heading(world, device)}: nothing was done, since {reason}"
}

fn why_not_undone(refusal: UndoRefusal) -> Text {
  match refusal {
    :crashed => has_crashed
    :nothing_to_undo => "it has nothing to undo"
    :not_heard_of(author, number) => "it hasn't heard of {author} {number}"
    :already_undone(author, number) => "{author} {number} is already undone"
  }
}

fn undo(edit world: World, device: Device, choice: Choice) -> List<Text> {
  action = world.undo(device, choice) catch refusal {
    return [refused(world, device, why_not_undone(refusal))]
  }

  ["{heading(world, device)}: undid {name_of(action.value)}: {summary_of(action.value)}"]
}

fn show(world: World, devices: [Device]) -> List<Text> {
  devices.flat_map(device => show_device(world, device))
}

fn show_device(world: World, device: Device) -> List<Text> {
  host = world.hosts[device]
  if not host.is_running { return ["{heading(world, device)}: crashed"] }

  inbox = inbox_of(host.node.mailbox, world.now)
  state = if host.is_online { "" } else { " (offline)" }
  size = inbox.conversations.size.with_noun("conversation", "conversations")
  var lines: List<Text> = ["{heading(world, device)}{state}: {size}, {inbox.unread_count} unread"]
  for index, rows in inbox.conversations {
    reasons = why_back(host.node.mailbox, ids_oldest_first(rows), world.now)
    body = rows.reversed().map(row => row_text(row)) + labeled("came back: ", reasons)
    lines.append(labeled("  {index + 1}. ", body))
  }

  lines
}

// Puts the label before the first line, and indents the others to match.
fn labeled(label: Str, lines: [Text]) -> List<Text> {
  List.filled_by(lines.size, at => if at == 0 {
    label + lines[at]
  } else {
    " ".repeat(label.size) + lines[at]
  })
}

fn ids_oldest_first(rows: [Row]) -> List<Id> { rows.map(row => row.message.id).reversed() }

fn row_text(row: Row) -> Text {
  mark = if row.is_unread { "*" } else { " " }
  "{mark} {row.message.id} {row.message.sender}: {row.message.subject}"
}

fn why(world: World, device: Device, id: Id) -> List<Text> {
  start = heading(world, device)
  if world.refusal(device, id) is some(refusal) { return ["{start}: {describe(refusal, id)}"] }

  mailbox = world.hosts[device].node.mailbox
  inbox = inbox_of(mailbox, world.now)
  rows = inbox.conversations.first_where(shown => shown.any(row => row.message.id == id)) else {
    members = mailbox.threads.conversation(id).keys()

    // This is what `why_away` requires, so that it always finds an action to name.
    prove not inbox.shows(id)
    prove mailbox.is_conversation(members, id) and not mailbox.belongs_in_inbox(id, world.now)
    reason = why_away(mailbox, members, world.now)
    return ["{start}: {id} isn't in the inbox, since {reason}"]
  }

  reasons = why_back(mailbox, ids_oldest_first(rows), world.now)
  if reasons.is_empty() {
    return ["{start}: {id} is in the inbox, and was never put away"]
  }

  ["{start}: {id} came back to the inbox"] + reasons.map(reason => "  {reason}")
}

fn history(world: World, device: Device) -> List<Text> {
  start = heading(world, device)
  host = world.hosts[device]
  if not host.is_running { return ["{start}: {has_crashed}"] }

  lines = history_lines(host.node.mailbox.history)
  ["{start}: {lines.size.with_noun("action", "actions")}"] + lines.map(line => "  {line}")
}

pub fn traffic_report(world: World) -> Text {
  traffic = world.network.traffic
  crashes = world.crash_count.with_noun("crash", "crashes")
  faults = "{traffic.lost.with_commas()} lost, {traffic.repeated.with_commas()} repeated"
  "network: {traffic.sent.with_noun("packet", "packets")} sent, {faults}, {crashes}"
}
