# Notes

## Rules that must always hold
1. Archiving, snoozing or marking as read never hides a reply that I hadn't received, unless the conversation is muted.
2. Joining two conversations never spreads a mute to the one that I didn't mute. A silence counts as a mute, here and in rule 1.
3. The unread count is exactly the number of unread messages in my inbox.
4. Once my devices have caught up, they all show the same inbox and history, whatever the network delayed, lost or repeated.
5. A crash loses no mail, and nothing that I did, including an undo.
6. When a conversation comes back, I'm told why, even if an undo brought it back.
7. A device never has a reply without a message that it answers, if that reached the server first and was never held for the device. So mere overtaking never ends a mute.
8. No mail is left waiting: after `sync`, a connected device has every message that isn't held for it.
9. On a device that has heard of an undo, the inbox, read marks and mutes are exactly as if that one action had never been taken.
10. I silence a sender once, and that holds on each device that has heard of it, even after a crash.
11. A silence loses no mail: undoing it brings back what it alone hid, with its read marks.
12. A silence never hides a conversation that its sender only replied to.
13. When a conversation comes back with a reply that my archive missed, I'm told of both.
14. A silence that never hid a conversation changes nothing that I'm told about it.

## Other rules

### Mail and conversations
- A user has seen a message once it has reached the device on which they act. Until then it isn't listed or counted there, and no action covers it.
- A reply may come in the same minute as the message that it waits for. It doesn't wait for one that the server got later or never gets, for itself, or for one that's held, even if it was waiting already. So a reply that set out during a hold may still come first after the release.
- Only references link messages, and subjects don't. Two replies to the same missing message are one conversation.
- The conversation with the newest message comes first, by the order in which mail reached the server.

### Actions
- An action replaces the actions that its device had heard of, on the messages that it covers, and clocks play no part. If two devices act without hearing of each other, the inbox wins over a snooze, a shorter snooze over a longer one, a snooze over an archive, unread over read, and unmuted over muted.
- Marking a conversation as unread doesn't move it to the inbox. Archived messages that were never read count as unread once their conversation is back.
- Each device's actions are numbered from 1. An undo, a refused action and arriving mail take no number.
- An undo takes back one action, even if several devices undo it without hearing of each other, and there's no redo. It works offline and without the messages, and is saved and travels like an action. What the action replaced holds again, unless an action that still counts replaced that too: a restored snooze ends at its original time, and a restored mute hides the replies that came meanwhile, under the usual rules for joins.

### Mutes and silences
- Muting also archives. Unmuting leaves the conversation archived, but brings it back if replies came in the meantime. Unarchiving or snoozing ends a mute, and archiving doesn't.
- A mute reaches the messages that it covered, and the direct replies to them or to a message that was missing from their conversation. So a mute from another device may hide what's listed separately here.
- A conversation is muted only while a mute reaches each of its beginnings, and silenced only while a mute or a silence does. So a join to an unmuted conversation, or a first message that arrives after the mute, brings it back until the user mutes it again. A reply that reached any one device before all that it answers is a beginning on every device, even once the rest has arrived. A missing message isn't one yet, so a reply to both a muted message and a missing one is hidden until that arrives and proves unmuted.
- A silence needs the sender's exact name, and only an undo ends it. A conversation is exempt from silences if an unmute, an unarchive or a snooze that isn't undone covered one of its messages, or a missing one that they answer. That holds whichever came first, and even if it's muted again or joined to another.

### Reasons
- An explanation gives the reasons that hold now. So once a snooze is over, it names that, even if a reply brought the conversation back sooner.
- The first reason names the archive, mute or running snooze that missed messages that aren't put away now, and lists them all, even if another action covered them. Of several such actions that still stand, it names the last in the history.
- A device says that a message joined conversations only if they were separate on that device.
- It says that a mute doesn't spread to a message only if some mute that still holds in the conversation didn't cover that message, or a silence that hid part of the conversation would still hide it but for such messages.
- The usual reasons ignore undone actions. After them comes one for each of the conversation's undone archives, snoozes, mutes and silences, in the order of the history. That includes an action on a message that it answers and that this device lacks, and a mute of another reply to such a message. The reason goes once the conversation, or either side of a join, is archived, unarchived, snoozed or muted by an action that knew of any of the undos and isn't itself undone. Here and in the history, the undo that's named is the earliest, by time and then device name.
- A silence bears on a conversation's reasons only on a device where it has hidden some part of it, taking mail and actions one at a time as they arrived. Hiding it for a moment counts, and so does hiding what was archived or snoozed anyway, but a silence hides no beginning while that is muted. Once the conversation is back, the join, the beginning that the mute doesn't spread to, or the unmute is given in the words for a muted one, and an unmute stays a reason even if the silence is undone later. An undo of the silence is no reason if it knew the conversation to be exempt, even through a join that had reached the undo's device. It is one after all if that exemption is undone, and on a device that still lacks the join.
- For a conversation that's away, `why` names a silence only if nothing else hides it, and of several silences, the last in the history. For one that was muted and then unmuted, and is still archived, it names the mute, and says that it isn't muted now.

### The simulation
- Mail comes from a server that never fails. Actions go from device to device, so two that are never connected at the same time need a third to carry them.
- A user's action is saved at once. A crash at an arrival may lose what the packet brought, which is then sent again.
- A user's action, an `undo`, a `history` or a `why` on a crashed device, or about a message or an action that hasn't reached it, does nothing and says so. It isn't tried again, and the script goes on. `offline`, `online`, `hold` and `release` work on a crashed device too.
- The N of an `undo` is written in digits alone. It may have leading zeros, and be of any size.
- The clock starts at 09:00, and all devices share it. A TIME or a delay is at most 4,294,967,295 minutes.
