// The rules by which a device saves what it learns, and passes actions on to the other devices.
//
// A node writes to its journal before it answers, and offers each action to a peer until that peer
// says that it has it. So any packet may be lost, late or repeated.
part proofs/node

import ./actions { Action, Device, Minute, Progress, Verb }
import ./batches { is_oldest_first }
import ./history { History }
import ./impossible { impossible }
import ./mailbox { Mailbox, grows_on }
import ./threads { Id, Message }

// What the user asks of a device. An undo has the position in its log of the action to take back.
pub type Intent = act(Verb, Id) | silence(sender: Text) | undo(at: Size)

// A `stand_apart` of the device's own has no entry. Replaying the mail that caused it makes it
// again, so a crash can't keep one without the other.
pub type Entry = mail(Message, at: Minute) | action(Frozen<Action>)

// All that a peer may lack, in the order of the sender's log, and how far the sender has got.
pub data Offer { actions: List<Frozen<Action>>, progress: Progress }

pub type Node {
  pub readonly journal: List<Entry> = [],  // Only this and the checkpoint survive a crash.
  pub readonly mailbox: Mailbox,
  peers: Map<Device, Progress> = Map(),  // Each peer has saved at least this much.
  // The mailbox as of the last replay, so that the next one needs only the entries since then.
  checkpoint: Mailbox,
  pub readonly checkpoint_size: Size,  // The journal was this long.
}
  // Replaying the journal gives exactly this mailbox, so a restart loses nothing.
  claim replays_as(@mailbox.device, @journal, @mailbox)
  claim @checkpoint_size <= @journal.size
    and replays_as(@mailbox.device, @journal[..@checkpoint_size], @checkpoint)

// The mailbox that these entries make, or none if an action among them is out of order.
pub spec fn replay(device: Device, journal: [Entry]) -> Mailbox? {
  last = journal.last() else return Mailbox.new(device)
  before = try replay(device, journal[..journal.size - 1])
  match last {
    :mail(message, at) => before.after_mail(message, at)
    :action(action) => before.after_action(action)
  }
}

pub spec fn replays_as(device: Device, journal: [Entry], mailbox: Mailbox) -> Bool {
  mailbox.device == device and replay(device, journal) is some(again) and identical(again, mailbox)
}

// It's the same device, and its journal has only grown since then.
pub spec fn Node.follows(self, before: Node) -> Bool {
  @mailbox.device == before.mailbox.device
    and before.journal.size <= @journal.size
    and identical(@journal[..before.journal.size], before.journal)
    and @mailbox.has_all_of(before.mailbox)
}

// Starts a device from its journal, which is empty the first time.
pub fn Node.start(device: Device, take journal: List<Entry>) -> Node {
  proved require replay(device, journal) is not none

  claim identical(result.journal, old journal) and result.mailbox.device == device
  claim if (old journal).is_empty() { identical(result.mailbox, Mailbox.new(device)) }
  claim every peer: Device, other: Device { result.progress_of(peer).count(other) == 0 }

  var mailbox = Mailbox.new(device)
  replay_from(edit mailbox, journal, 0)
  Node { checkpoint_size: journal.size, journal, checkpoint: mailbox, mailbox }
}

// Starts again after a crash, which left only the first entries of the journal.
pub fn Node.restart(edit self, saved: Size) {
  proved require @checkpoint_size <= saved <= @journal.size

  claim identical(@journal, (old @journal)[..saved]) and @mailbox.device == old @mailbox.device
  claim every peer: Device, other: Device { @progress_of(peer).count(other) == 0 }

  @peers = Map()

  // If nothing was lost, a replay would give the mailbox that's here.
  if saved == @journal.size { return }

  proof cut_journal_replays(@mailbox.device, @journal, saved)
  @journal.truncate(saved)
  replay_from(edit @checkpoint, @journal, @checkpoint_size)
  @checkpoint_size = saved
  @mailbox = @checkpoint
}

// Brings a mailbox that has the first entries of the journal up to date with the rest.
fn replay_from(edit mailbox: Mailbox, journal: [Entry], first: Size) {
  proved require first <= journal.size, replays_as(mailbox.device, journal[..first], mailbox)
  proved require replay(mailbox.device, journal) is not none

  claim replays_as((old mailbox).device, journal, mailbox)

  for done in first..journal.size {
    invariant replays_as((old mailbox).device, journal[..done], mailbox)

    match journal[done] {
      :mail(message, at) => mailbox.receive(message, at)
      :action(action) => if not mailbox.learn(action) {
        proof cut_journal_replays(mailbox.device, journal, done + 1)
        impossible("a journal's actions are in order")
      }
    }
  }
}

// Does what the user asked, and saves it at once.
pub fn Node.perform(edit self, intent: Intent, now: Minute) {
  claim @follows(old self) and identical(@peers, old @peers)
  claim identical(@mailbox.threads, old @mailbox.threads)
  claim @mailbox.history.log.size == (old @mailbox.history.log).size + 1
  claim every action in @mailbox.history.log {
    action.device == @mailbox.device or (old @mailbox.history).knows(action)
  }

  claim is_carried_out(intent, old @mailbox.history, @mailbox.history)

  action = match intent {
    :act(verb, id) => @mailbox.act(verb, id, now)
    :silence(sender) => @mailbox.silence(sender, now)
    :undo(at) => @mailbox.undo(at, now)
  }

  proof replays_one_more(@journal, old @mailbox, action, @mailbox)
  @journal.push(:action(action))
}

pub spec fn is_carried_out(intent: Intent, before: History, after: History) -> Bool {
  match intent {
    :act(verb, id) => after.log.size > before.log.size
      and after.log.last() is some(action)
      and action.verb == verb
      and action.covers.has(id)
    :silence(sender) => after.has_silenced(sender)
    :undo(at) => after.has_undone_just(at, before)
  }
}

// Once this returns, the mail server may be told that the message has arrived.
pub fn Node.receive(edit self, message: Message, now: Minute) {
  claim @follows(old self) and identical(@peers, old @peers) and @mailbox.has(message.id)
  claim every _, received in @mailbox.threads.mail {
    received == message or (old @mailbox.threads.mail).get(received.id) == received
  }

  claim every action in @mailbox.history.log {
    action.device == @mailbox.device or (old @mailbox.history).knows(action)
  }

  claim @journal.size <= (old @journal).size + 1

  if @mailbox.has(message.id) { return }
  @mailbox.receive(message, now)
  @journal.push(:mail(message, now))
}

// Saves them in order, so a crash keeps none without those before it.
pub fn Node.receive_all(edit self, batch: [Message], now: Minute) {
  claim @follows(old self) and identical(@peers, old @peers)
  claim every message in batch { @mailbox.has(message.id) }
  claim every _, received in @mailbox.threads.mail {
    batch.has(received) or (old @mailbox.threads.mail).get(received.id) == received
  }

  claim every action in @mailbox.history.log {
    action.device == @mailbox.device or (old @mailbox.history).knows(action)
  }

  claim if is_oldest_first(batch) { @every_cut_is_in_order(old self, batch) }

  for done, message in batch {
    invariant @follows(old self) and identical(@peers, old @peers)
    invariant every earlier in batch[..done] { @mailbox.has(earlier.id) }

    invariant if is_oldest_first(batch) { @every_cut_is_in_order(old self, batch) }

    spec before = self
    @receive(message, now)
    prove if is_oldest_first(batch) { took_in_order(@mailbox, old @mailbox, batch) } by {
      prove every earlier in batch {
        if earlier.number < message.number { @mailbox.has(earlier.id) }
      }
    }

    prove every saved in 0..=before.journal.size {
      identical(@journal[..saved], before.journal[..saved])
    }

    prove identical(@journal[..@journal.size], @journal)
  }
}

// All its mail since then is from the batch, and it has skipped no older message of the batch.
pub spec fn took_in_order(mailbox: Mailbox, before: Mailbox, batch: [Message]) -> Bool {
  every id, message in mailbox.threads.mail {
    before.threads.mail.get(id) == message
      or (batch.has(message) and every other in batch {
        if other.number < message.number { mailbox.has(other.id) }
      })
  }
}

// That holds wherever a crash cuts what it has saved since then.
pub spec fn Node.every_cut_is_in_order(self, before: Node, batch: [Message]) -> Bool {
  every saved in before.journal.size..=@journal.size {
    replay(@mailbox.device, @journal[..saved]) is some(cut)
      and took_in_order(cut, before.mailbox, batch)
  }
}

pub fn Node.progress_of(self, peer: Device) -> Progress { @peers.get(peer) else Progress.new() }

pub fn Node.has_news_for(self, peer: Device) -> Bool {
  not @progress_of(peer).includes_all(@mailbox.history.progress)
}

pub fn Node.offer_for(self, peer: Device) -> Offer {
  claim identical(result.progress, @mailbox.history.progress)
  claim every action in result.actions { @mailbox.history.knows(action) }

  known = @progress_of(peer)
  Offer {
    actions: @mailbox.history.log.filter(action => not known.includes(action.value)),
    progress: @mailbox.history.progress,
  }
}

// Returns the receipt for the peer to pass to `note_progress`.
pub fn Node.accept(edit self, peer: Device, offer: Offer) -> Progress {
  claim @follows(old self) and identical(result, @mailbox.history.progress)
  claim identical(@mailbox.threads, old @mailbox.threads)
  claim every action in @mailbox.history.log {
    (old @mailbox.history).knows(action)
      or any offered in offer.actions { identical(offered, action) }
  }

  claim @noted(old self, peer, offer.progress)

  for action in offer.actions {
    invariant @follows(old self) and identical(@peers, old @peers)
    invariant identical(@mailbox.threads, old @mailbox.threads)
    invariant every logged in @mailbox.history.log {
      (old @mailbox.history).knows(logged)
        or any offered in offer.actions { identical(offered, logged) }
    }

    if @mailbox.learn(action) { @journal.push(:action(action)) }
  }

  @note_progress(peer, offer.progress)
  @mailbox.history.progress
}

// All that it has come to believe of its peers since then is that this one has got this far.
pub spec fn Node.noted(self, before: Node, peer: Device, progress: Progress) -> Bool {
  every other: Device, device: Device {
    @progress_of(other).count(device) == max(
      before.progress_of(other).count(device),
      if other == peer { progress.count(device) } else { 0 },
    )
  }
}

pub fn Node.note_progress(edit self, peer: Device, progress: Progress) {
  claim identical(@journal, old @journal) and identical(@mailbox, old @mailbox)
  claim @noted(old self, peer, progress)

  @peers.get_or_insert(peer, Progress.new()).merge(progress)
}
