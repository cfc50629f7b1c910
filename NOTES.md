# Notes

## Open questions about the spec
None.

## Rules that must always hold
1. Archiving, snoozing or marking as read never hides a reply that I hadn't received, unless the conversation is muted.
2. Joining two conversations never spreads a mute to the one that I didn't mute. A silence counts as a mute, here and in rule 1.
3. The unread count is exactly the number of unread messages in my inbox.
4. Once my devices have caught up, they all show the same inbox and history, whatever the network delayed, lost or repeated.
5. A crash loses no mail, and nothing that I did, including an undo.
6. When a conversation comes back, I'm told why, even if an undo brought it back.
7. A device never has a reply without a message that it answers, if that reached the server first and was never held for the device. So mere overtaking never ends a mute.
8. No mail is left waiting: after `sync`, a connected device has every message that isn't held for it.
9. On a device that has heard of an undo, the inbox, read marks and mutes are exactly as if that one action had never been taken.
10. I silence a sender once, and that holds on each device that has heard of it, even after a crash.
11. A silence loses no mail: undoing it brings back what it alone hid, with its read marks.
12. A silence never hides a conversation that its sender only replied to.
13. When a conversation comes back with a reply that my archive missed, I'm told of both.
14. A silence that never hid a conversation changes nothing that I'm told about it.

## Other rules
- A user has seen a message once it has reached the device on which they act.
- A reply never reaches a device ahead of a message that it answers, if that reached the server first and isn't held for the device. They may come in the same minute. Until then the reply isn't listed or counted there, and no action covers it.
- A reply doesn't wait for a message that the server got later or never gets, or for itself.
- Holding a message doesn't hold its replies, even one that was already waiting for it. They arrive without it, and so may begin conversations, join them and end mutes. A reply that set out while its parent was held may still come first after the release.
- Messages of different conversations can overtake each other, and an action can overtake the mail that it covers.
- A phone that was off while 200 replies came, each answering the one before, has them all within two hours of reconnecting on the default network.
- An action replaces the actions that its device had heard of, on the messages that it covers. Clocks play no part.
- If two devices act without hearing of each other, the action that hides less wins: the inbox over a snooze, a shorter snooze over a longer one, a snooze over an archive, unread over read, and unmuted over muted.
- An undone action counts for nothing. What it replaced holds again, unless an action that still counts replaced that too. Every other action stays, and there's no redo.
- A restored snooze ends at its original time. A restored mute hides the replies that came meanwhile, under the usual rules for joins.
- An undo takes effect at once, even offline or without the messages, and is saved and travels like an action. One that's refused isn't tried again.
- If several devices undo the same action without hearing of each other, just that action is undone. The earliest undo is the one that's named, by time and then device name.
- Each device's actions are numbered from 1. An undo, a refused action and arriving mail take no number.
- Muting also archives. Unmuting leaves the conversation archived, but brings it back if replies came in the meantime.
- Unarchiving or snoozing a muted conversation ends the mute. Archiving it doesn't.
- A mute is for replies, including those to a message that was missing from the conversation when it was muted. If the first message of a muted conversation arrives only later, and the mute didn't cover it, the conversation comes back.
- A joined conversation is muted only if both sides were, so otherwise it comes back until the user mutes it again. One device having seen them apart is enough, and then it comes back on all of them.
- A mute from another device may hide what's listed separately here, if that directly answers a message of the muted conversation, even a missing one.
- A reply to both a muted message and one that's held or missing is hidden until that one arrives and proves unmuted.
- A silence mutes the conversations that its sender began, old or yet to come, with their replies. The name must match exactly. It archives nothing and marks nothing as read, and only an undo ends it.
- For a silence, a sender begins a conversation only by a message with no `re`. Their reply counts as anyone else's does. A conversation that several messages began is silenced only if each is muted, or is such a message from a silenced sender.
- So a reply that reached any device before all that it answers keeps its conversation out of a silence, on every device, even once the rest has arrived.
- A conversation is exempt from silences if an unmute, an unarchive or a snooze that isn't undone covered one of its messages, or a missing one that they answer. That holds whichever came first, and even if it's muted again or joined to another.
- Archived messages that were never read count as unread once their conversation is back.
- Marking a conversation as unread doesn't move it to the inbox.
- Only references link messages, and subjects don't. Two replies to the same missing message are one conversation.
- The conversation with the newest message comes first, by the order in which mail reached the server.
- An explanation gives the reasons that hold now. So once a snooze is over, it names that, even if a reply brought the conversation back sooner.
- The first reason names the archive, mute or running snooze that missed messages that aren't put away now, and lists them all, even if another action covered them. Of several such actions that still stand, it names the last in the history.
- A device's explanation says that a message joined conversations only if they were separate on that device.
- It says that a mute doesn't spread to a message only if some mute that still holds in the conversation didn't cover that message, or a silence that hid part of the conversation would still hide it but for such messages.
- A silenced conversation that's back is told of the join, the beginning that the mute doesn't spread to, or the unmute, in the words for a muted one. An unmute stays its reason even if the silence is undone later.
- A silence bears on a conversation's reasons only on a device where it has hidden some part of it, taking mail and actions one at a time as they arrived. Hiding it for a moment counts, and so does hiding what was archived or snoozed anyway. A silence hides no beginning while that is muted.
- `why` names a silence only if the conversation would otherwise be in the inbox. Of several silences that are hiding it, it names the last in the history.
- The usual reasons ignore undone actions. After them, a conversation in the inbox gets one for each of its undone archives, snoozes and mutes, in the order of the history. That includes one of a message that it answers and that this device lacks, and a mute of another reply to such a message.
- That reason goes once the conversation is archived, unarchived, snoozed or muted by an action that knew of the undo, or of any of several, and isn't itself undone. After a join, an action on either side counts as one on the whole conversation.
- An undone silence is such a reason too, for the conversations that it hid on this device. It isn't if the undo knew the conversation to be exempt, even through a join that had reached the undo's device. It is again if that exemption is undone, and on a device that still lacks the join.
- For a conversation that was muted and then unmuted, and is still archived, `why` names the mute that archived it, and says that it isn't muted now.
- Mail comes from a server that never fails. Actions go from device to device, so two that are never connected at the same time need a third to carry them.
- A user's action is saved at once. A crash at an arrival may lose what the packet brought, which is then sent again.
- A user's action, an `undo`, a `history` or a `why` on a crashed device, or about a message or an action that hasn't reached it, does nothing and says so, and the script goes on. `offline`, `online`, `hold` and `release` work on a crashed device too.
- The N of an `undo` is written in digits alone. It may have leading zeros, and be of any size.
- The clock starts at 09:00, and all devices share it. A TIME or a delay is at most 4,294,967,295 minutes.
