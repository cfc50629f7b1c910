// Plays the same day twice, but in the second the silences of Robot name someone who never writes.
import random
import ./actions { Minute, Verb }
import ./explain { why_back }
import ./inbox { inbox_of }
import ./samples { message, news, robot }
import ./threads { Message }

fn play_step(edit mailboxes: List<Mailbox>, seed: Int, now: Minute, mail: [Message], target: Str) {
  var rng = random.stream(seed, now + 1)
  at = rng.below(2)
  drawn = mail[rng.below(mail.size)]
  next = mailboxes[1 - at].history.log.filter(action => mailboxes[at].history.is_next(action.value))
  edit mailbox = mailboxes[at]
  match rng.below(10) {
    0..=2 => mailbox.receive(drawn, now)
    3 => _ = mailbox.silence(if rng.chance(0.5) { target } else { "News" }, now)
    4 => if mailbox.has(drawn.id) {
      verbs: List<Verb> = [:mute, :mute, :archive, :unmute, :unarchive, :snooze(now + 5)]
      mailbox.act(verbs[rng.below(verbs.size)], drawn.id, now)
    }
    5 => {
      history = mailbox.history
      counting = List
        .filled_by(history.log.size, position => position)
        .filter(
          position => history.log[position].verb.is_listed() and not history.is_undone(position)
        )
      if rng.choice(counting) is some(position) { mailbox.undo(position, now) }
    }
    // One action arrives at a time, so that none can hide something unnoticed.
    else => if next.first() is some(action) { mailbox.learn(action) }
  }
}

// About half answer nothing, and the rest answer one or two others.
fn draw_mail(seed: Int) -> List<Message> {
  var rng = random.stream(seed, 0)
  List.filled_by(6, n => {
    references = List.filled_by(max(rng.below(4) - 1, 0), _ => "m{rng.below(6)}")
    match rng.below(3) {
      0 => message("m{n}", references)
      1 => news("m{n}", references)
      else => robot("m{n}", references)
    }
  })
}

test "a silence that never hid any of a conversation changes none of its reasons" (seed: u32) {
  mail = draw_mail(seed)
  var real: List<Mailbox> = [Mailbox.new("a"), Mailbox.new("b")]
  var twins = copy real
  var was_away = Set<(Int, Id)>()  // It was out of that device's inbox while Robot was silenced.
  for now in 0..80 {
    play_step(edit real, seed, now, mail, "Robot")
    play_step(edit twins, seed, now, mail, "Nobody")
    for at, mailbox in real {
      shown = inbox_of(mailbox, now).conversations.map(rows => rows.map(row => row.message.id))
      for id, _ in mailbox.threads.mail {
        if mailbox.history.has_silenced("Robot") and not shown.any(ids => ids.has(id)) {
          was_away.add((at, id))
        }
      }

      for ids in shown {
        if ids.any(id => was_away.has((at, id))) { continue }
        expect why_back(mailbox, ids, now) == why_back(twins[at], ids, now)
      }
    }
  }
}
