// The mail that one device has received, grouped into conversations.

pub type Id = Text

pub data Message {
  id: Id,
  number: Size,  // The mail server numbers its messages, so that every device sorts them alike.
  sender: Text,
  subject: Text,
  references: List<Id>,  // These are the messages that it answers, which may never arrive.
}

// Two messages are in one conversation if a chain of references links them, even through a message
// that's missing. A conversation's label is the id of one of its messages. Labels depend on the
// order of arrival, so they mean nothing to another device.
pub type Threads {
  pub readonly mail: Map<Id, Message> = Map(),
  pub readonly labels: Map<Id, Id> = Map(),  // This has each id that was received or referenced.
  pub readonly joiners: Set<Id> = Set(),     // Each of these joined conversations when it arrived.
  members: Map<Id, List<Id>> = Map(),        // This has the received messages with each label.
}
  claim every id, message in @mail { message.id == id and @labels.has(id) }
  claim every _, label in @labels { @mail.has(label) and @labels.get(label) == label }
  // A reply is in the conversation of each message that it answers.
  claim every id, message in @mail {
    every reference in message.references { @labels.get(reference) == @labels.get(id) }
  }
  // Nothing else links them: ids share a label only if they must, in every grouping of this mail.
  claim every other: Map<Id, Id> {
    if keeps_replies_together(other, @mail) { is_as_coarse(other, @labels) }
  }

  claim every label: Id, id: Id {
    is_member(@members, label, id) == (@mail.has(id) and @labels.get(id) == label)
  }

spec fn is_member(members: Map<Id, List<Id>>, label: Id, id: Id) -> Bool {
  members.get(label) is some(ids) and ids.has(id)
}

spec fn keeps_replies_together(labels: Map<Id, Id>, mail: Map<Id, Message>) -> Bool {
  every id, message in mail {
    every reference in message.references { labels.get(reference) == labels.get(id) }
  }
}

// Whether `other` has together all that `labels` does.
spec fn is_as_coarse(other: Map<Id, Id>, labels: Map<Id, Id>) -> Bool {
  every id, label in labels { other.get(id) == other.get(label) }
}

pub fn Threads.new() -> Threads { Threads {} }

pub fn Threads.are_together(self, first: Id, second: Id) -> Bool {
  @labels.has(first) and @labels.get(first) == @labels.get(second)
}

// Its conversations have only grown since then, and each join is put down to a new message.
pub spec fn Threads.grew_from(self, before: Threads) -> Bool {
  (every id in before.joiners { @joiners.has(id) })
    and (every first: Id, second: Id {
      if before.are_together(first, second) { @are_together(first, second) }
    })
    and every first, _ in before.mail {
      every second, _ in before.mail {
        if @are_together(first, second) and not before.are_together(first, second) {
          @has_new_joiner(before, first)
        }
      }
    }
}

pub spec fn Threads.has_new_joiner(self, before: Threads, id: Id) -> Bool {
  any joiner in @joiners {
    @mail.has(joiner) and not before.mail.has(joiner) and @are_together(id, joiner)
  }
}

pub proof fn joins_add_up(a: Threads, b: Threads, c: Threads) {
  require b.grew_from(a), c.grew_from(b)
  require every id, _ in a.mail { b.mail.has(id) }
  require every id, _ in b.mail { c.mail.has(id) }

  claim c.grew_from(a)

  prove every id: Id {
    if b.has_new_joiner(a, id) or c.has_new_joiner(b, id) { c.has_new_joiner(a, id) }
  }
}

pub fn Threads.has_parent_of(self, message: Message) -> Bool {
  message.references.any(reference => @mail.has(reference))
}

// This sender's messages that answer nothing.
pub fn Threads.first_messages_from(self, sender: Str) -> List<Id> {
  claim every id: Id {
    result.has(id)
      == (@mail.get(id) is some(message)
        and message.references.is_empty()
        and message.sender == sender)
  }

  var found = List<Id>()
  for id, message in @mail {
    if message.references.is_empty() and message.sender == sender { found.push(id) }
  }

  found
}

// The messages that are answered here, and haven't arrived.
pub fn Threads.missing(self) -> List<Id> { @labels.keys().filter(id => not @mail.has(id)) }

// The received messages that have this label, in no special order.
pub fn Threads.members_of(self, label: Id) -> [Id] {
  claim never panics
  claim every id: Id {
    result.has(id) == (@mail.has(id) and @labels.get(id) == label)
  }

  @members.get(label) else []
}

// The received messages that are in the same conversation as `id`, oldest first.
pub fn Threads.conversation(self, id: Id) -> Set<Id> {
  claim every other: Id {
    result.has(other) == (@mail.has(other) and @are_together(id, other))
  }

  label = @labels.get(id) else return Set()
  var members = copy @members_of(label)
  members.sort_by_int(member => @mail[member].number)

  Set.of(members)
}

// Each missing message that these ones answer, with the oldest of its replies among them.
pub fn Threads.gaps(self, members: Set<Id>) -> Map<Id, Id> {
  claim every missing, reply in result {
    not @mail.has(missing) and members.has(reply) and @mail[reply].references.has(missing)
  }

  var gaps = Map<Id, Id>()
  for reply in members.keys().sorted_by(id => @mail[id].number) {
    for reference in @mail[reply].references {
      if not @mail.has(reference) and not gaps.has(reference) { gaps[reference] = reply }
    }
  }

  gaps
}

// The labels of the conversations in which some message passes the test.
pub fn Threads.labels_where(self, is_wanted: pure fn(Id) -> Bool) -> Set<Id> {
  claim every id, _ in @mail {
    if is_wanted(id) { result.has(@labels[id]) }
  }

  claim every label in result {
    any id, _ in @mail { @labels[id] == label and is_wanted(id) }
  }

  var found = Set<Id>()
  for id, _ in @mail {
    if is_wanted(id) { found.add(@labels[id]) }
  }

  found
}

// Adds a new message, and merges the conversations that it links.
pub fn Threads.add(edit self, take message: Message) {
  require not @mail.has(message.id)

  claim @mail.get((old message).id) == old message
  claim every id: Id {
    id == (old message).id or @mail.get(id) == (old @mail).get(id)
  }

  // Conversations never split.
  claim every first: Id, second: Id {
    if (old self).are_together(first, second) { @are_together(first, second) }
  }

  claim @grew_from(old self)

  // The message becomes a label only if nothing that it answers is here.
  claim every id, label in @labels {
    if id == label {
      (old @labels).get(id) == id
        or (id == (old message).id and not (old self).has_parent_of(old message))
    }
  }

  ids = message.references + [message.id]
  linked = labels_of(@labels, ids)
  did_join = link(edit @labels, ids, message.id)
  if did_join { @joiners.add(message.id) }
  gather(edit @members, linked, @labels[message.id], message.id)
  @mail[message.id] = message
}

// Moves the members of the linked labels to this one, and adds the new message to them.
fn gather(edit members: Map<Id, List<Id>>, linked: [Id], label: Id, new_id: Id) {
  claim every other: Id, id: Id {
    is_member(members, other, id)
      == if other == label {
        id == new_id
          or is_member(old members, label, id)
          or any side in linked { is_member(old members, side, id) }
      } else {
        is_member(old members, other, id) and not linked.has(other)
      }
  }

  for done, side in linked {
    invariant every other: Id, id: Id {
      is_member(members, other, id)
        == if other == label {
          is_member(old members, label, id)
            or any earlier in linked[..done] { is_member(old members, earlier, id) }
        } else {
          is_member(old members, other, id) and not linked[..done].has(other)
        }
    }

    if side == label { continue }
    moved = members.swap_remove(side) else continue
    members.get_or_insert(label, []).append(moved)
  }

  members.get_or_insert(label, []).push(new_id)
}

pub proof fn more_mail_splits_nothing(before: Threads, after: Threads) {
  require every id, message in before.mail { after.mail.get(id) == message }

  claim every first, _ in before.mail {
    every second, _ in before.mail {
      if before.are_together(first, second) { after.are_together(first, second) }
    }
  }

  // The later labels are a grouping of the earlier mail too.
  prove keeps_replies_together(after.labels, before.mail)

  // The earlier ones are the finest such grouping.
  prove is_as_coarse(after.labels, before.labels)
}

// The order in which mail arrives doesn't change its conversations.
pub proof fn same_conversations(a: Threads, b: Threads) {
  require a.mail == b.mail

  claim every first, _ in a.mail {
    every second, _ in a.mail {
      a.are_together(first, second) == b.are_together(first, second)
    }
  }

  more_mail_splits_nothing(a, b)
  more_mail_splits_nothing(b, a)
}

// Gives one label to `ids`, and to everything that shares a label with any of them. Returns
// whether they had more than one.
fn link(edit labels: Map<Id, Id>, ids: [Id], new_label: Id) -> Bool {
  proved require ids.has(new_label), every _, label in labels { labels.get(label) == label }

  claim every _, label in labels { labels.get(label) == label }
  claim every _, label in labels {
    (old labels).get(label) == label
      or (label == new_label and not ids.any(id => (old labels).has(id)))
  }

  claim every first in ids, second in ids {
    labels.has(first) and labels.get(first) == labels.get(second)
  }

  claim every first: Id, second: Id {
    if (old labels).has(first) and (old labels).get(first) == (old labels).get(second) {
      labels.has(first) and labels.get(first) == labels.get(second)
    }
  }

  claim every other: Map<Id, Id> {
    if is_as_coarse(other, old labels)
        and every id in ids { other.get(id) == other.get(new_label) } {
      is_as_coarse(other, labels)
    }
  }

  claim every id, label in old labels {
    labels.get(id) == label or (result and labels.get(id) == labels.get(new_label))
  }

  // Just the labels of `ids` are merged.
  claim every id, label in old labels {
    labels.get(id)
      == if any other in ids { (old labels).get(other) == label } {
        labels.get(new_label)
      } else {
        some(label)
      }
  }

  linked = labels_of(labels, ids)
  label = linked.first() else new_label
  is_join = linked.any(other => other != label)
  if is_join { relabel(edit labels, linked, label) }
  put_all(edit labels, ids, label)
  is_join
}

fn put_all(edit labels: Map<Id, Id>, ids: [Id], label: Id) {
  claim every id: Id {
    labels.get(id) == if ids.has(id) { some(label) } else { (old labels).get(id) }
  }

  for id in ids { labels[id] = label }
}

fn labels_of(labels: Map<Id, Id>, ids: [Id]) -> List<Id> {
  claim every id in ids {
    if labels.has(id) { result.has(labels[id]) }
  }

  claim every label in result {
    any id in ids { labels.get(id) == label }
  }

  ids.filter(id => labels.has(id)).map(id => labels[id])
}

fn relabel(edit labels: Map<Id, Id>, from: [Id], to: Id) {
  claim every id: Id {
    labels.get(id) == (old labels).get(id).map(label => if from.has(label) { to } else { label })
  }

  for _, edit label in labels {
    if from.has(label) { label = to }
  }
}
