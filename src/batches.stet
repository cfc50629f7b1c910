// How the mail server packs the mail that a device lacks, so that no reply overtakes its parent.
//
// A reply goes in the same packet as the earlier messages that it answers, and after them. So
// whatever happens to one happens to all, and a long conversation takes just one trip.
import graph { UnionFind }
import ./threads { Id, Message }

// Each batch is oldest first. Messages share one only if replies to earlier mail link them.
pub fn batches_of(mail: [Message]) -> List<List<Message>> {
  var positions = Map<Id, Size>()
  for at, message in mail { positions[message.id] = at }

  var linked = UnionFind.new()
  for at, reply in mail {
    for reference in reply.references {
      if positions.get(reference) is some(parent) and mail[parent].number < reply.number {
        _ = linked.union(at, parent)
      }
    }
  }

  labels = linked.labels(mail.size)
  mail
    .group_by(message => labels[positions[message.id]])
    .values()
    .map(batch => batch.sorted_by(message => message.number))
}
