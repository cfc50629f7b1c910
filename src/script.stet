// Reads a script, which has one step on each line. README.md lists the steps.
import shlex
import ./actions { Device, Verb }
import ./threads { Id, Message }
import ./undo { Choice, Digits }

pub type Step =
  | post(Message)
  | user(Device, UserStep)
  | set_online(Device, Bool)
  | set_held(Device, Id, Bool)
  | crash(Device)
  | restart(Device)
  | wait(minutes: u32)
  | sync
  | show(List<Device>)
  | why(Device, Id)
  | history(Device)

// What the user does on a device, which may refuse it.
pub type UserStep = act(Verb, Id) | snooze(Id, minutes: u32) | silence(sender: Text) | undo(Choice)

// Its steps name only these devices, and only messages that an earlier step posted.
pub type Script { pub readonly devices: List<Device> = [], pub readonly steps: List<Step> = [] }

pub data Mistake { line_number: Int, problem: Text }

type Reader { script: Script = Script {}, posted: Set<Id> = Set(), line_number: Int = 0 }

const devices_come_first = "a script begins with its devices, as in: devices laptop phone"

pub fn parse(text: Str) -> Script {
  var reader = Reader {}
  with_line_feeds = text.replace("\r\n", "\n").replace("\r", "\n")
  for line in with_line_feeds.lines() { reader.read_line(line) }
  if reader.script.devices.is_empty() {
    fail Mistake { line_number: 1, problem: devices_come_first }
  }

  reader.script
}

fn Reader.mistake(self, take problem: Text) -> Mistake {
  Mistake { line_number: @line_number, problem }
}

fn Reader.read_line(edit self, line: Str) {
  @line_number += 1
  words =
    shlex.split(line, skip_comments: true) else fail @mistake("a quote or an escape is unfinished")
  if words.is_empty() { return }
  if @script.devices.is_empty() {
    @script.devices = @devices(words)
    return
  }

  step = @step(words)
  if step is :post(message) { @posted.add(message.id) }
  @script.steps.push(step)
}

fn Reader.devices(self, words: [Text]) -> List<Device> {
  ["devices", _, ..] = words else fail @mistake(devices_come_first)
  names = words[1..]
  if Set.of(names).size < names.size { fail @mistake("two devices have the same name") }
  names
}

fn Reader.step(self, words: [Text]) -> Step {
  match words {
    ["mail", id, sender, subject] => @post(id, sender, subject, [])
    ["mail", id, sender, subject, "re", _, ..] => @post(id, sender, subject, words[5..])
    ["archive", device, id] => @act(device, :archive, id)
    ["unarchive", device, id] => @act(device, :unarchive, id)
    ["mute", device, id] => @act(device, :mute, id)
    ["unmute", device, id] => @act(device, :unmute, id)
    ["read", device, id] => @act(device, :read, id)
    ["unread", device, id] => @act(device, :unread, id)
    ["snooze", device, id, time] => :user(@device(device), :snooze(@id(id), @minutes(time)))
    ["silence", device, sender] => :user(@device(device), :silence(sender))
    ["undo", device] => :user(@device(device), :undo(:latest))
    ["undo", device, author, number] =>
      :user(@device(device), :undo(:named(@device(author), @number(number))))
    ["offline", device] => :set_online(@device(device), false)
    ["online", device] => :set_online(@device(device), true)
    ["hold", device, id] => :set_held(@device(device), @id(id), true)
    ["release", device, id] => :set_held(@device(device), @id(id), false)
    ["crash", device] => :crash(@device(device))
    ["restart", device] => :restart(@device(device))
    ["wait", time] => :wait(@minutes(time))
    ["sync"] => :sync
    ["show"] => :show(@script.devices)
    ["show", device] => :show([@device(device)])
    ["why", device, id] => :why(@device(device), @id(id))
    ["history", device] => :history(@device(device))
    else => fail @mistake(usage(words[0]))
  }
}

fn usage(word: Str) -> Text {
  match word {
    "mail" => "expected: mail ID SENDER SUBJECT [re ID...]"
    "archive" | "unarchive" | "mute" | "unmute" | "read" | "unread" | "hold" | "release" | "why" =>
      "expected: {word} DEVICE ID"
    "snooze" => "expected: snooze DEVICE ID TIME"
    "silence" => "expected: silence DEVICE SENDER"
    "undo" => "expected: undo DEVICE [OTHER N]"
    "offline" | "online" | "crash" | "restart" | "history" => "expected: {word} DEVICE"
    "wait" => "expected: wait TIME"
    "sync" => "expected: sync"
    "show" => "expected: show [DEVICE]"
    "devices" => "the devices have been named already"
    else => "there's no step called {word}"
  }
}

fn Reader.post(self, id: Id, sender: Str, subject: Str, references: [Id]) -> Step {
  if @posted.has(id) { fail @mistake("there's already a message {id}") }
  :post(Message { id, number: @posted.size, sender, subject, references })
}

fn Reader.act(self, device: Str, verb: Verb, id: Str) -> Step {
  :user(@device(device), :act(verb, @id(id)))
}

fn Reader.device(self, name: Str) -> Device {
  if not @script.devices.has(name) { fail @mistake("there's no device {name}") }
  name
}

fn Reader.id(self, id: Str) -> Id {
  if not @posted.has(id) { fail @mistake("no message {id} has been mailed yet") }
  id
}

fn Reader.number(self, word: Str) -> Digits {
  digits = word.trim_start_chars("0")
  if not are_digits(digits) {
    fail @mistake("expected a whole number from 1, but found {word}")
  }

  digits
}

fn are_digits(text: Str) -> Bool {
  not text.is_empty() and text.bytes.all(byte => byte.is_digit())
}

const minutes_per_unit = [("m", 1), ("h", 60), ("d", 24 * 60)]

fn Reader.minutes(self, time: Str) -> u32 {
  for (unit, minutes) in minutes_per_unit {
    digits = time.strip_suffix(unit) else continue
    if not are_digits(digits) { break }
    total = digits.to_int()?.checked_mul(minutes)
    if total is some(exact) and u32.of(exact) is some(in_range) { return in_range }
    fail @mistake("{time} is too long a time")
  }

  fail @mistake("expected a time such as 30m, 2h or 1d, but found {time}")
}
