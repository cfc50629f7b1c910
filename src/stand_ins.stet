// An index of the log, which finds the mutes of conversations that lacked a message.
//
// A mute can't cover a missing message, so a reply that it did cover stands in for that one.
import ./threads { Id }

// For each missing message, the replies that stand in for it, each with the positions in the log
// of the mutes that say so.
pub type StandIns = Map<Id, Map<Id, List<Size>>>

pub spec fn has_mute(stand_ins: StandIns, missing: Id, reply: Id, at: Size) -> Bool {
  stand_ins.get(missing) is some(replies) and replies.get(reply) is some(mutes) and mutes.has(at)
}

pub fn add_stand_ins(edit stand_ins: StandIns, gaps: Map<Id, Id>, mute: Size) {
  claim every missing: Id, reply: Id, at: Size {
    has_mute(stand_ins, missing, reply, at)
      == (has_mute(old stand_ins, missing, reply, at)
        or (at == mute and gaps.get(missing) == reply))
  }

  for missing, reply in gaps {
    invariant every key: Id, value: Id, at: Size {
      has_mute(stand_ins, key, value, at)
        == (has_mute(old stand_ins, key, value, at)
          or (at == mute and gaps.get(key) == value and not _rest.has(key)))
    }

    stand_ins.get_or_insert(missing, Map()).get_or_insert(reply, []).push(mute)
  }
}
