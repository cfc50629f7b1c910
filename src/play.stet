// Carries out a script's steps on a world, and reports what the devices show.
import ./actions { Device }
import ./clock { clock }
import ./explain { why_away, why_back }
import ./inbox { Row, inbox_of }
import ./listing { history_lines, name_of, summary_of }
import ./script { Step, UserStep }
import ./threads { Id }
import ./world { World }

// Passes `report` the lines of each step that has any. It ends with every inbox, unless the script
// already ends by showing something.
pub fn play<E>(edit world: World, steps: [Step], report: fn([Text]) fails E) {
  for step in steps {
    lines = take_step(edit world, step)
    if not lines.is_empty() { report(lines) }
  }

  if steps.last() is not some(:show(_) | :why(_, _) | :history(_)) {
    report(show(world, world.hosts.keys()))
  }
}

fn take_step(edit world: World, step: Step) -> List<Text> {
  match step {
    :post(message) => world.post(message)
    :user(device, user_step) => return try_user_step(edit world, device, user_step)
    :set_online(device, is_online) => world.set_online(device, is_online)
    :set_held(device, id, is_held) => world.set_held(device, id, is_held)
    :crash(device) => world.crash(device)
    :restart(device) => world.restart(device)
    :wait(minutes) => world.wait(minutes)
    :sync => world.sync()
    :show(devices) => return show(world, devices)
    :why(device, id) => return why(world, device, id)
    :history(device) => return history(world, device)
  }

  []
}

fn heading(world: World, device: Device) -> Text { "{device} at {clock(world.now)}" }

// Whether a message has arrived depends on the network's luck, so the script goes on.
fn try_user_step(edit world: World, device: Device, step: UserStep) -> List<Text> {
  take_user_step(edit world, device, step) catch refusal {
    ["{heading(world, device)}: nothing was done, since {refusal.reason()}"]
  }
}

fn take_user_step(edit world: World, device: Device, step: UserStep) -> List<Text> {
  match step {
    :act(verb, id) => world.act(device, verb, id)
    :snooze(id, minutes) => world.act(device, :snooze(world.now + minutes), id)
    :silence(sender) => world.silence(device, sender)
    :undo(choice) => {
      action = world.undo(device, choice)
      return ["{heading(world, device)}: undid {name_of(action.value)}: {summary_of(action.value)}"]
    }
  }

  []
}

fn show(world: World, devices: [Device]) -> List<Text> {
  devices.flat_map(device => show_device(world, device))
}

fn show_device(world: World, device: Device) -> List<Text> {
  host = world.hosts[device]
  if not host.is_running { return ["{heading(world, device)}: crashed"] }

  inbox = inbox_of(host.node.mailbox, world.now)
  state = if host.is_online { "" } else { " (offline)" }
  size = inbox.conversations.size.with_noun("conversation", "conversations")
  var lines: List<Text> = ["{heading(world, device)}{state}: {size}, {inbox.unread_count} unread"]
  for index, rows in inbox.conversations {
    reasons = why_back(host.node.mailbox, ids_oldest_first(rows), world.now)
    body = rows.reversed().map(row => row_text(row)) + labeled("came back: ", reasons)
    lines.append(labeled("  {index + 1}. ", body))
  }

  lines
}

// Puts the label before the first line, and indents the others to match.
fn labeled(label: Str, lines: [Text]) -> List<Text> {
  List.filled_by(lines.size, at => if at == 0 {
    label + lines[at]
  } else {
    " ".repeat(label.size) + lines[at]
  })
}

fn ids_oldest_first(rows: [Row]) -> List<Id> { rows.map(row => row.message.id).reversed() }

fn row_text(row: Row) -> Text {
  mark = if row.is_unread { "*" } else { " " }
  "{mark} {row.message.id} {row.message.sender}: {row.message.subject}"
}

fn why(world: World, device: Device, id: Id) -> List<Text> {
  start = heading(world, device)
  if world.refusal_about(device, id) is some(refusal) { return ["{start}: {refusal.reason()}"] }

  mailbox = world.hosts[device].node.mailbox
  inbox = inbox_of(mailbox, world.now)
  rows = inbox.conversations.first_where(shown => shown.any(row => row.message.id == id)) else {
    members = mailbox.threads.conversation(id).keys()

    // This is what `why_away` requires, so that it always finds an action to name.
    prove not inbox.shows(id)
    prove mailbox.is_conversation(members, id) and not mailbox.belongs_in_inbox(id, world.now)
    reason = why_away(mailbox, members, world.now)
    return ["{start}: {id} isn't in the inbox, since {reason}"]
  }

  reasons = why_back(mailbox, ids_oldest_first(rows), world.now)
  if reasons.is_empty() {
    return ["{start}: {id} is in the inbox, and was never put away"]
  }

  ["{start}: {id} came back to the inbox"] + reasons.map(reason => "  {reason}")
}

fn history(world: World, device: Device) -> List<Text> {
  start = heading(world, device)
  if world.refusal(device) is some(refusal) { return ["{start}: {refusal.reason()}"] }

  lines = history_lines(world.hosts[device].node.mailbox.history)
  ["{start}: {lines.size.with_noun("action", "actions")}"] + lines.map(line => "  {line}")
}

pub fn traffic_report(world: World) -> Text {
  traffic = world.network.traffic
  crashes = world.crash_count.with_noun("crash", "crashes")
  faults = "{traffic.lost.with_commas()} lost, {traffic.repeated.with_commas()} repeated"
  "network: {traffic.sent.with_noun("packet", "packets")} sent, {faults}, {crashes}"
}
