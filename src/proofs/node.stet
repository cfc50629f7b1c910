// A journal replays wherever it's cut, and a longer one gives a mailbox that has grown.
part of node

proof fn replays_one_more(
  journal: [Entry],
  before: Mailbox,
  action: Frozen<Action>,
  after: Mailbox,
) {
  require replays_as(after.device, journal, before)
  require before.after_action(action) is some(again) and identical(again, after)

  claim replays_as(after.device, journal + [:action(action)], after)
}

// A journal that a crash cut short replays too, and the whole one's mailbox grew from what it
// gives.
pub proof fn cut_journal_replays(device: Device, journal: [Entry], saved: Int) {
  require 0 <= saved <= journal.size, replay(device, journal) is not none
  decreases journal.size

  claim replay(device, journal[..saved]) is some(cut)
    and replay(device, journal) is some(whole)
    and whole.has_all_of(cut)
    and whole.grew_from(cut)

  if saved < journal.size {
    spec shorter = journal[..journal.size - 1]
    cut_journal_replays(device, shorter, saved)
    if replay(device, shorter[..saved]) is some(cut)
        and replay(device, shorter) is some(before)
        and replay(device, journal) is some(whole) {
      grows_on(cut, before, whole)
    }
  }
}

// A device's mailbox always grew from its earlier ones, even across a crash.
pub proof fn later_mailbox_grew(before: Node, after: Node) {
  require after.follows(before)

  claim after.mailbox.grew_from(before.mailbox) and before.mailbox.has_noted_all()

  cut_journal_replays(before.mailbox.device, before.journal, 0)
  cut_journal_replays(after.mailbox.device, after.journal, before.journal.size)
}

// A crash that keeps at least an earlier journal leaves a node between that one and the latest.
pub proof fn cut_lies_between(before: Node, cut: Node, whole: Node) {
  require whole.follows(before), cut.mailbox.device == whole.mailbox.device
  require before.journal.size <= cut.journal.size <= whole.journal.size
  require identical(cut.journal, whole.journal[..cut.journal.size])

  claim cut.follows(before) and whole.follows(cut)

  cut_journal_replays(whole.mailbox.device, whole.journal, cut.journal.size)
  cut_journal_replays(whole.mailbox.device, cut.journal, before.journal.size)
}
