// One device's copy of the account: the mail that it has received, and the actions that it knows
// of.
import ./actions { Action, Device, Minute, Verb }
import ./history { History }
import ./threads { Id, Message, Threads }

pub type Mailbox {
  pub readonly device: Device,
  pub readonly threads: Threads = Threads.new(),
  pub readonly history: History = History.new(),
}

pub fn Mailbox.new(take device: Device) -> Mailbox { Mailbox { device } }

pub fn Mailbox.has(self, id: Id) -> Bool { @threads.mail.has(id) }

// A repeat changes nothing.
pub fn Mailbox.receive(edit self, message: Message) {
  claim @has(message.id)

  if not @has(message.id) { @threads.add(message) }
}

// The user acts on the conversation that has this message.
pub fn Mailbox.act(edit self, verb: Verb, id: Id, now: Minute) -> ignorable Frozen<Action> {
  require @has(id)

  // The action covers just the messages of that conversation that have arrived here.
  claim every other: Id {
    result.covers.has(other) == (@has(other) and @threads.are_together(id, other))
  }

  claim identical(@history.log, old @history.log + [result])

  action = @next_action(verb, @threads.conversation(id), now)
  @history.add(action)
  action
}

fn Mailbox.next_action(self, verb: Verb, take covers: Set<Id>, now: Minute) -> Frozen<Action> {
  knew = @history.progress
  Frozen.of(Action {
    device: @device,
    number: knew.count(@device) + 1,
    at: now,
    verb,
    covers,
    knew,
  })
}

// Merges another device's action, whether or not the messages that it covers have arrived. Returns
// false, and changes nothing, if it's a repeat or has come too early.
pub fn Mailbox.learn(edit self, action: Frozen<Action>) -> ignorable Bool {
  if not @history.is_next(action.value) { return false }
  @history.add(action)
  true
}
