# Reviews

## 2027-01-07, of cc80f95
One bug, which is in an explanation. I saw no lost mail, wrong inbox, wrong count or panic. In the short scripts below, `;` stands for a new line. Run them with `run --quiet`.

### What I tried
- About 30 scripts by hand, in which silences meet joins, holds, missing parents, mutes, exemptions and undos.
- 20,000 random scripts on one to three devices, with self-references, cycles, and up to 50% loss and 70% crashes. After the last `sync`, the devices' histories, messages and read marks agreed, and each unread count matched its stars.
- Odd text and input: CRLF, a byte order mark, `#` in a word, empty and accented names, an id with a space, the longest times, an empty script, a folder and a full disk.
- Large scripts: 5,000 silenced newsletters, 2,000 joins, 2,000 replies to one missing message with 1,000 undone silences, 50 devices, and 99% loss or crashes. The slowest took 11 seconds, for 5,000 replies to different missing messages. The others took under 3.

### Bug: a silence gives reasons to a joined conversation that's exempt
    devices phone
    mail m1 News A
    mail m2 News B
    wait 1h
    silence phone News
    unarchive phone m1
    mail m3 Lee Both re m1 m2
    wait 1h
    why phone m1
    undo phone phone 1
    why phone m1

**Right answer:** the second `why` gives the same two reasons as the first. The conversation was already in the inbox and exempt, so the undo brought nothing back. NOTES.md says that an exemption holds "even if it's muted again or joined to another", and that an undone silence is no reason "if the undo knew the conversation to be exempt".

**What it did:** it added the last line here.

    phone at 11:00: m1 came back to the inbox
      m3 joined separate conversations
      phone moved it to the inbox at 10:00
      phone silenced News at 10:00, but phone undid that at 11:00

It also happens where the silence came after the exemption and the join, and so never hid anything. NOTES.md says "A silence adds no reason to a conversation that it knew to be exempt", and the ticket says that such a conversation "behaves as today".
- `devices phone; mail m1 News A; mail m2 News B; wait 1h; mute phone m1; unarchive phone m1; mail m3 Lee Both re m1 m2; wait 1h; silence phone News; undo phone; why phone m1` should have no line about the silence. It ends with `phone silenced News at 11:00, but phone undid that at 11:00`.
- `devices phone; mail m1 News A; mail m2 News B; wait 1h; mute phone m1; undo phone; unmute phone m1; mail m3 Lee Both re m1 m2; wait 1h; why phone m1; silence phone News; why phone m1` should answer the same twice. The second answer gains `m3 joined separate conversations` and `phone unmuted it at 10:00`.

### For the owner to decide
NOTES.md allows each of these, but they could hurt or mislead a user. The first two hide mail from someone who wasn't silenced.
1. **Should a silenced sender's reply to a missing message count as beginning a conversation?** It does, so it hides other people's answers to both. `devices phone; silence phone Robot; mail m1 Robot Away re mine; mail m2 Dana Urgent re mine m1; sync` hides Dana's message, for good if `mine` never arrives.
2. **Should a reply to both a silenced message and a missing one be hidden?** `devices phone; silence phone News; mail m1 News A; mail m2 Dana Urgent re m1 x9; sync` hides Dana's message until x9 arrives, which may be never. NOTES.md gives a mute the same rule.
3. **Should one device's late mail end a silence or a mute on all of them?** This is the open question in NOTES.md. `devices phone laptop; silence phone News; mail m1 News A; hold laptop m1; mail m2 Lee Re re m1; sync` shows the newsletter on the phone too, which got both in order. Releasing m1 and silencing News again doesn't hide it.
4. **Should one snooze exempt a conversation for good?** `devices phone; mail m1 News A; sync; snooze phone m1 1m; archive phone m1; silence phone News; mail m2 News B re m1; sync` brings it back. The ticket asks for this.
5. **May a conversation be said to have come back when it never left that device's inbox?** `devices phone laptop; silence phone Robot; sync; mail m1 Dana Plan; hold laptop m1; mail m2 Robot Re re m1; sync; why phone m1` says that it came back, since "the mute doesn't spread to m1". Only the laptop ever hid any of it.
6. **May an undone mute change the other reasons?** `devices phone; mail m1 News A; mail m2 Dana B; wait 1h; mute phone m2; undo phone; mail m3 Lee Both re m1 m2; wait 1h; silence phone News; why phone m1` gives the join, and "the mute doesn't spread to m2". Without the mute and its undo, it gives neither. NOTES.md says that the usual reasons ignore undone actions, but its rule for silences spares only a beginning that was "never muted".

## 2027-01-07, a second look, of 32c4f9f
Three more bugs: two in explanations, and one of speed. I saw no lost mail, wrong inbox, wrong count or panic. The scripts are written and run as above.

### What I tried
- 30,000 random scripts on one to three devices, asking `why` of every message on every device after each step. I compared each answer with the one before it, and with the same script's when its silences name a sender who never writes. Every return had a reason, no arriving mail hid a message that was in the inbox, and `why` named a silence only when nothing else hid the conversation.
- 600 invented scripts without their silences, on various networks, against the build from before the ticket. The output was identical, and one of 10,000 steps took as long.
- A phone that's off during 200 replies to a silenced newsletter, with 1,000 seeds. It always had the last within two hours, and the silence held on every device.
- Long-lived conversations with actions between the replies, 1,000 replies that each name all the earlier ones, a digest that joins 5,000 newsletters, 3,000 `why`s, and 200 devices.
- The edges of the options, README.md's examples, control characters, Latin-1, and a script that's cut short, doubled, linked or piped.

### Bug 1: an old action is given as the reason, in place of the reply that an archive missed
    devices phone laptop
    mail m1 Dana Plan
    mail m2 Lee Stop re m1
    hold laptop m2
    wait 1h
    snooze phone m1 1h
    wait 3h
    archive laptop m1
    why laptop m1
    release laptop m2
    wait 1h
    why laptop m1

**Right answer:** the reasons include `laptop archived it at 13:00, without having seen m2 in it`, as they do without the `snooze` line. This is SPEC.md's main case, and NOTES.md's rule 6. The snooze may be named too, but it had ended two hours before the archive, and it was m2's arrival that brought the conversation back.

**What it did:** it mentions neither the archive nor m2, so the archive seems to have been lost.

    laptop at 13:00: m1 isn't in the inbox, since laptop archived it at 13:00

    laptop at 14:00: m1 came back to the inbox
      phone snoozed it at 10:00 until 11:00, and that time has come

With `unarchive phone m1` in place of the snooze, the only reason is `phone moved it to the inbox at 10:00`.

### Bug 2: a later silence or mute makes a reason of a silence that hid nothing
    devices phone
    mail m1 News A
    mail m2 Robot B
    mail m3 Lee Both re m1 m2
    wait 1h
    silence phone Robot
    undo phone
    why phone m1
    wait 1h
    silence phone News
    why phone m1

**Right answer:** no line about Robot's silence. The first `why` rightly says that m1 `was never put away`, and the conversation never leaves the inbox. The ticket gives that reason to a conversation that the undo "brings back". NOTES.md says that a silence adds none "if the conversation already had a beginning that was never muted or silenced", as m1 was from that silence to its undo.

**What it did:** the second `why` gives the last line here. The other two lines are like question 6 above.

    phone at 11:00: m1 came back to the inbox
      m3 joined separate conversations
      the mute doesn't spread to m2, which began a conversation of its own
      phone silenced Robot at 10:00, but phone undid that at 10:00

A later mute does it too. `devices phone; mail m1 News A; mail m2 Dana B; mail m3 Lee Both re m1 m2; wait 1h; silence phone News; undo phone; why phone m1; wait 1h; mute phone m1; undo phone; why phone m1` should end with just the undone mute, but also gives `phone silenced News at 10:00, but phone undid that at 10:00`. Unlike the first review's bug, neither script has an exemption.

### Bug 3: crashes make one long conversation take minutes, where README.md says about 20 seconds
This has 2,000 messages, 3,000 actions and 1,000 undos:

    awk 'BEGIN { print "devices a b c"; for (n = 0; n < 2000; n++) {
      print "mail m" n " Kim Re re m" (n - 1) "\nsync\narchive a m" n
      if (n % 2) print "read b m" n "\nundo a" } }' | tmp/main run --crash 20

**Right answer:** README.md gives "about 20 seconds" for just this size, "if the messages are all one conversation and devices often crash". The ticket for undo asked for "a few seconds".

**What it did:** it took 108 seconds. It takes 52 with `--crash 10`, 10 on the default network, and 2 with `--crash 0`. The build from before silences is about as slow. On the default network, 4,000 replies that are each read and archived took about 100 seconds, against 9 with `--crash 0`.

### For the owner to decide
7. **Should an exemption reach other replies to the same missing message, as a mute does?** `devices phone laptop; mail m1 Robot A re x; mail m2 Robot B re x; hold phone m2; hold laptop m1; wait 1h; silence phone Robot; unarchive phone m1; sync; why laptop m2` says that m2 is silenced. The two are one conversation, and the laptop has heard of the unarchive, but it hides m2 while it lacks m1.
8. **May a conversation be said to have come back when no device ever hid it?** This goes further than question 5. `devices phone; silence phone News; mail m2 Lee Re re m1; wait 1h; mail m1 News A; wait 1h; why phone m2` says that it did, since "the mute doesn't spread to m2". That explains why it isn't silenced, but it was in the inbox all along.
9. **Should a script whose lines end in a lone carriage return be refused?** `printf 'devices a\rmail m1 N x\rsync\r' | tmp/main run` takes every word for a device, prints six empty inboxes, and exits with 0.
