// How the mail server packs the mail that a device lacks, so that no reply overtakes its parent.
//
// A reply goes in the same packet as the earlier messages that it answers, and after them. So
// whatever happens to one happens to all, and a long conversation takes just one trip.
import graph { UnionFind }
import ./threads { Id, Message }

// The reply answers this message, which reached the server first.
pub spec fn must_follow(reply: Message, parent: Message) -> Bool {
  reply.references.has(parent.id) and parent.number < reply.number
}

pub spec fn is_oldest_first(batch: [Message]) -> Bool {
  every later in 0..batch.size, at in 0..later { batch[at].number <= batch[later].number }
}

pub spec fn have_distinct_ids(mail: [Message]) -> Bool {
  every first in mail, second in mail { first.id != second.id or first == second }
}

// Each batch is oldest first. Messages share one only if replies to earlier mail link them.
pub fn batches_of(mail: [Message]) -> List<List<Message>> {
  claim every message in mail {
    any batch in result { batch.has(message) }
  }

  claim every batch in result {
    is_oldest_first(batch) and every message in batch { mail.has(message) }
  }

  claim if have_distinct_ids(mail) {
    every batch in result {
      every reply in batch, parent in mail {
        if must_follow(reply, parent) { batch.has(parent) }
      }
    }
  }

  positions = positions_of(mail)
  labels = batch_labels(mail, positions)
  prove if have_distinct_ids(mail) {
    every reply in mail, parent in mail {
      if must_follow(reply, parent) { labels[positions[reply.id]] == labels[positions[parent.id]] }
    }
  }

  mail
    .group_by(message => labels[positions[message.id]])
    .values()
    .map(batch => batch.sorted_by(message => message.number))
}

fn positions_of(mail: [Message]) -> Map<Id, Size> {
  claim every message in mail { result.has(message.id) }
  claim every id, at in result { at < mail.size and mail[at].id == id }

  var positions = Map<Id, Size>()
  for at, message in mail { positions[message.id] = at }
  positions
}

// A label for each message, which a reply shares with the earlier ones that it answers.
fn batch_labels(mail: [Message], positions: Map<Id, Size>) -> List<Size> {
  proved require every _, at in positions { at < mail.size }

  claim result.size == mail.size
  claim every at, reply in mail {
    every reference in reply.references {
      if positions.get(reference) is some(parent) and mail[parent].number < reply.number {
        result[at] == result[parent]
      }
    }
  }

  var linked = UnionFind.new()
  for at, reply in mail {
    for count, reference in reply.references {
      invariant every done in 0..at {
        are_linked(linked, mail, positions, done, mail[done].references)
      }

      invariant are_linked(linked, mail, positions, at, reply.references[..count])

      if positions.get(reference) is some(parent) and mail[parent].number < reply.number {
        _ = linked.union(at, parent)
      }
    }
  }

  linked.labels(mail.size)
}

spec fn are_linked(
  linked: UnionFind,
  mail: [Message],
  positions: Map<Id, Size>,
  at: Int,
  references: [Id],
) -> Bool {
  require 0 <= at < mail.size, every _, position in positions { position < mail.size }

  every reference in references {
    if positions.get(reference) is some(parent) and mail[parent].number < mail[at].number {
      linked.smallest_in_set(at) == linked.smallest_in_set(parent)
    }
  }
}
