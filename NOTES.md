# Notes

## Open questions about the spec
- **Which conversation does a mute belong to, once two are joined?** Neither. The joined conversation is muted only if both were, so it comes back until the user mutes it again.
- **What if only one device saw them apart?** Say m1 is muted, m2 answers m1, and m3 answers only m2. The laptop gets them in order, and hides both replies. The phone gets m3 first, as an unmuted conversation, which m2 then joins to m1. The devices have to agree in the end, and the mute mustn't spread, so the conversation comes back on both. Mail that also names its earlier ancestors, as most real mail does, stays muted in any order.
- **Do the archived messages of a conversation that came back count as unread?** Yes, if they were never read. The inbox holds whole conversations.

## Rules that must always hold
1. Archiving, snoozing or marking as read never hides a reply that I hadn't received, unless the conversation is muted.
2. Joining two conversations never spreads a mute to the one that I didn't mute.
3. The unread count is exactly the number of unread messages in my inbox.
4. Once my devices have caught up, they all show the same inbox, whatever the network delayed, lost or repeated.
5. A crash loses no mail, and nothing that I did.
6. When a conversation comes back, I'm told why.
