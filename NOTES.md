# Notes

## Open questions about the spec
- **Which conversation does a mute belong to, once two are joined?** Neither. The joined conversation is muted only if both were, so it comes back until the user mutes it again.
- **What if only one device saw them apart?** Say m1 is muted, m2 answers m1, and m3 answers only m2. The laptop gets them in order, and hides both replies. The phone gets m3 first, as an unmuted conversation, which m2 then joins to m1. The devices have to agree in the end, and the mute mustn't spread, so the conversation comes back on both, even if the user never looked at the phone in between. That's common: with three devices on the default network, two such replies sent together ended the mute in 85 of 100 runs. The alternative is to keep the mute, which would hide a conversation that the phone had listed as unmuted. Mail that also names a message of the conversation as it was muted, as most real mail does, stays muted in any order.
- **May a mute from another device hide what looks like a separate conversation here?** Yes, if that directly answers a message of the muted one. Say the laptop lacks m2, and so lists m1 and m3 apart. The phone has m1 and m2, lacks m3, and mutes them. Then m3 leaves the laptop's inbox for good, as a reply to m2. The alternative is to leave it there, but then any reply that overtook its parent would end a mute.
- **Should a reply be hidden if it answers both a muted message and one that hasn't arrived?** It is, until that one arrives and turns out to begin an unmuted conversation. So a delay can hide it on one device while the others show it. The alternative is to show it at once, but then most replies that come out of order would bring a muted conversation back.
- **Do the archived messages of a conversation that came back count as unread?** Yes, if they were never read. The inbox holds whole conversations.

## Rules that must always hold
1. Archiving, snoozing or marking as read never hides a reply that I hadn't received, unless the conversation is muted.
2. Joining two conversations never spreads a mute to the one that I didn't mute.
3. The unread count is exactly the number of unread messages in my inbox.
4. Once my devices have caught up, they all show the same inbox, whatever the network delayed, lost or repeated.
5. A crash loses no mail, and nothing that I did.
6. When a conversation comes back, I'm told why.

## Other rules
- A user has seen a message once it has reached the device on which they act.
- An action replaces the actions that its device had heard of, on the messages that it covers. Clocks play no part.
- If two devices act without hearing of each other, the action that hides less wins: the inbox over a snooze, a shorter snooze over a longer one, a snooze over an archive, unread over read, and unmuted over muted.
- Muting also archives. Unmuting leaves the conversation archived, but brings it back if replies came in the meantime.
- Unarchiving or snoozing a muted conversation ends the mute. Archiving it doesn't.
- A mute is for replies, including those to a message that was missing from the conversation when it was muted. If the first message of a muted conversation arrives only later, and the mute didn't cover it, the conversation comes back.
- Marking a conversation as unread doesn't move it to the inbox.
- Only references link messages, and subjects don't. Two replies to the same missing message are one conversation.
- The conversation with the newest message comes first, by the order in which mail reached the server.
- An explanation gives the reasons that hold now. So once a snooze is over, it names that, even if a reply brought the conversation back sooner.
- A device's explanation says that a message joined conversations only if they were separate on that device.
- It says that a mute doesn't spread to a message only if some mute that still holds in the conversation didn't cover that message.
- For a conversation that was muted and then unmuted, and is still archived, `why` names the mute that archived it, and says that it isn't muted now.
- Mail comes from a server that never fails. Actions go from device to device, so two that are never connected at the same time need a third to carry them.
- A user's action is saved at once. A crash at an arrival may lose what the packet brought, which is then sent again.
- A user's action or a `why` on a crashed device, or on a message that hasn't reached it, does nothing and says so, and the script goes on. `offline`, `online`, `hold` and `release` work on a crashed device too.
- The clock starts at 09:00, and all devices share it. A TIME or a delay is at most 4,294,967,295 minutes.
