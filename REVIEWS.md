# Reviews

## 2027-01-07, of cc80f95
One bug, which is in an explanation. I saw no lost mail, wrong inbox, wrong count or panic. In the short scripts below, `;` stands for a new line. Run them with `run --quiet`.

### What I tried
- About 30 scripts by hand, in which silences meet joins, holds, missing parents, mutes, exemptions and undos.
- 20,000 random scripts on one to three devices, with self-references, cycles, and up to 50% loss and 70% crashes. After the last `sync`, the devices' histories, messages and read marks agreed, and each unread count matched its stars.
- Odd text and input: CRLF, a byte order mark, `#` in a word, empty and accented names, an id with a space, the longest times, an empty script, a folder and a full disk.
- Large scripts: 5,000 silenced newsletters, 2,000 joins, 2,000 replies to one missing message with 1,000 undone silences, 50 devices, and 99% loss or crashes. The slowest took 11 seconds, for 5,000 replies to different missing messages. The others took under 3.

### Bug: a silence gives reasons to a joined conversation that's exempt
    devices phone
    mail m1 News A
    mail m2 News B
    wait 1h
    silence phone News
    unarchive phone m1
    mail m3 Lee Both re m1 m2
    wait 1h
    why phone m1
    undo phone phone 1
    why phone m1

**Right answer:** the second `why` gives the same two reasons as the first. The conversation was already in the inbox and exempt, so the undo brought nothing back. NOTES.md says that an exemption holds "even if it's muted again or joined to another", and that an undone silence is no reason "if the undo knew the conversation to be exempt".

**What it did:** it added the last line here.

    phone at 11:00: m1 came back to the inbox
      m3 joined separate conversations
      phone moved it to the inbox at 10:00
      phone silenced News at 10:00, but phone undid that at 11:00

It also happens where the silence came after the exemption and the join, and so never hid anything. NOTES.md says "A silence adds no reason to a conversation that it knew to be exempt", and the ticket says that such a conversation "behaves as today".
- `devices phone; mail m1 News A; mail m2 News B; wait 1h; mute phone m1; unarchive phone m1; mail m3 Lee Both re m1 m2; wait 1h; silence phone News; undo phone; why phone m1` should have no line about the silence. It ends with `phone silenced News at 11:00, but phone undid that at 11:00`.
- `devices phone; mail m1 News A; mail m2 News B; wait 1h; mute phone m1; undo phone; unmute phone m1; mail m3 Lee Both re m1 m2; wait 1h; why phone m1; silence phone News; why phone m1` should answer the same twice. The second answer gains `m3 joined separate conversations` and `phone unmuted it at 10:00`.

### For the owner to decide
NOTES.md allows each of these, but they could hurt or mislead a user. The first two hide mail from someone who wasn't silenced.
1. **Should a silenced sender's reply to a missing message count as beginning a conversation?** It does, so it hides other people's answers to both. `devices phone; silence phone Robot; mail m1 Robot Away re mine; mail m2 Dana Urgent re mine m1; sync` hides Dana's message, for good if `mine` never arrives.
2. **Should a reply to both a silenced message and a missing one be hidden?** `devices phone; silence phone News; mail m1 News A; mail m2 Dana Urgent re m1 x9; sync` hides Dana's message until x9 arrives, which may be never. NOTES.md gives a mute the same rule.
3. **Should one device's late mail end a silence or a mute on all of them?** This is the open question in NOTES.md. `devices phone laptop; silence phone News; mail m1 News A; hold laptop m1; mail m2 Lee Re re m1; sync` shows the newsletter on the phone too, which got both in order. Releasing m1 and silencing News again doesn't hide it.
4. **Should one snooze exempt a conversation for good?** `devices phone; mail m1 News A; sync; snooze phone m1 1m; archive phone m1; silence phone News; mail m2 News B re m1; sync` brings it back. The ticket asks for this.
5. **May a conversation be said to have come back when it never left that device's inbox?** `devices phone laptop; silence phone Robot; sync; mail m1 Dana Plan; hold laptop m1; mail m2 Robot Re re m1; sync; why phone m1` says that it came back, since "the mute doesn't spread to m1". Only the laptop ever hid any of it.
6. **May an undone mute change the other reasons?** `devices phone; mail m1 News A; mail m2 Dana B; wait 1h; mute phone m2; undo phone; mail m3 Lee Both re m1 m2; wait 1h; silence phone News; why phone m1` gives the join, and "the mute doesn't spread to m2". Without the mute and its undo, it gives neither. NOTES.md says that the usual reasons ignore undone actions, but its rule for silences spares only a beginning that was "never muted".
