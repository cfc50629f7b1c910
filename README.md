# Inbox triage on several devices

`triage` simulates one person's mail on several devices. Each device records archiving, snoozing, muting and read marks along with the messages that they covered, and merges the others' actions message by message. Mail and actions cross a network that delays, loses and repeats them, while devices go offline and crash. A reply travels in one packet with the earlier messages that it answers, if the device may still lack them, so it can't overtake them. The command prints each device's inbox and unread count, and explains why a conversation came back. It lists what the user did, and any device can undo any of that. Silencing a sender mutes the conversations that they begin.

## Running it
    stet build
    tmp/main run examples/plane.txt

There the laptop archives a conversation on a plane, unaware of Lee's reply. After it lands, with a star on each unread message:

    laptop at 10:32: 1 conversation, 1 unread
      1.   m1 Dana: Is the budget final?
         * m2 Lee: Don't send it, the totals are wrong
         came back: laptop archived it at 10:16, without having seen m2 in it

Try a join of a muted conversation, a snooze on a bad network, or a random day:

    tmp/main run examples/join.txt
    tmp/main run examples/snooze.txt --seed 7 --delay 10 --lose 40 --repeat 40 --crash 20
    tmp/main invent --seed 3 --devices 4 --steps 100 | tmp/main run

`tmp/main run --help` explains the options. The same script and options always give the same output. To compare runs with different seeds, `--quiet` leaves out the closing `network:` line. The exit code is 1 for a mistake in the script, 2 for a wrong option or unreadable input, and 3 if output was lost.

## Scripts
A script has one step on each line. A line ends with a line feed, a carriage return, or a carriage return and then a line feed. Words are quoted as in a shell, and `#` begins a comment. Time passes only in `wait` and `sync`, and a TIME is written as `30m`, `2h` or `1d`.

| Step | What it does |
|-|-|
| `devices NAME...` | Names the devices. This comes first |
| `mail ID SENDER SUBJECT [re ID...]` | A message reaches the mail server. The messages that it answers needn't exist |
| `archive`, `unarchive`, `mute`, `unmute`, `read` or `unread`, then `DEVICE ID` | The user acts on the conversation that has this message, as that device has it |
| `snooze DEVICE ID TIME` | Hides the conversation for that long, or until a reply comes |
| `silence DEVICE SENDER` | Mutes the conversations that this sender began, old or yet to come, until it's undone. One that the user unmutes, unarchives or snoozes is exempt |
| `undo DEVICE` | Takes back that device's own latest action that it doesn't know to be undone |
| `undo DEVICE OTHER N` | Takes back action N of OTHER, which may be the same device |
| `offline DEVICE`, `online DEVICE` | Cuts and restores its connection. The user can still act on it |
| `crash DEVICE`, `restart DEVICE` | Stops it, and starts it again from its journal |
| `hold DEVICE ID`, `release DEVICE ID` | Delays one message for that device. Its replies arrive without it |
| `wait TIME` | Lets time pass |
| `sync` | Waits until the connected devices have all that they can get |
| `show [DEVICE]` | Prints the inboxes. A script that doesn't end with `show`, `why` or `history` ends with this |
| `why DEVICE ID` | Says why the conversation came back, or why it's out of the inbox |
| `history DEVICE` | Lists the actions that it has heard of, by time, then device name, then number |

A line of the history gives the action's name, the messages that it covered, oldest first, and the oldest one's subject. For a silence it gives the sender:

    laptop at 13:00: 3 actions
      phone 1 at 10:00: snooze m3 (Flight) until 15:00
      laptop 1 at 11:00: mute m1 m2 (Lunch), undone by phone at 12:00
      laptop 2 at 12:30: silence News

For a silence, a sender begins a conversation only by a message with no `re`, since a device can't tell who wrote a missing message. Their reply counts just as anyone else's does. So if it reaches a device ahead of their own held newsletter, it's shown, and it stays, with the newsletter, once that arrives.

NOTES.md has the rules for conflicts, undos, mutes, silences and the order of mail. The simulation is meant for thousands of messages: an invented script with 2,000 takes about a second, and one with 10,000 about half a minute. 2,000 messages, 3,000 actions and 1,000 undos take a second or two. If the messages are all one conversation and devices often crash, as with `--crash 20`, that grows to under 10 seconds, since a crash that cuts a journal short rebuilds the mailbox from a checkpoint. Each silence, mute and undo also looks again at the conversations that a silence has yet to hide, so 1,000 undone silences of a sender with 2,000 exempt conversations take about 5 seconds.

## What's proved
The proofs start from the simulation's steps, and end at an inbox as data. They cover calls that return.

The rules for mutes and silences depend on who *began* a conversation. A message begins one if it answers nothing, or if it reached any device before everything that it answers. So a reply can begin one too, and a conversation can have several beginnings. The proofs go by the beginnings that a device has on record. That the right replies are recorded is only tested.

**On one device,** whatever has reached it and in whatever order:
- An action covers exactly the messages of that conversation that the device had received, and takes effect at once, whatever was done before. Read marks move nothing and mute nothing.
- A received message is in the inbox unless an archive, a mute or a snooze that's still running covered that very message, or its conversation is muted or silenced. It shows as unread unless a read mark covered it.
- An action that isn't undone stands on a message until another such action that knew of it sets the same thing: its place, its mute or its read mark. The message is put away, muted or read exactly when some action stands and all that stand say so. So of two concurrent actions, the one that hides less wins.
- An undo takes back, at once, just the action that was asked for: the device's own latest that isn't undone, or the one with that name. A refused undo changes nothing.
- An undone action counts for nothing. Two mailboxes list the same messages, read marks and unread count, and mute and silence the same conversations, if they differ only in undos and undone actions. So undoing a silence brings back what it alone hid, with its read marks.
- No arriving mail mutes or silences a conversation that was neither muted nor silenced, whatever it joins it to. Nor does it mute a silenced one. This protects only mail that the device already has: a reply to both a muted or silenced message and a missing one can be hidden.
- A conversation is muted only if a mute has at some time reached each of its beginnings. That means that the user muted the message itself, or a conversation with a message that it answers, even a missing one. It's silenced only if each beginning was reached like that, or is a message with no `re` from a silenced sender. At least one is such a message, so a silence never hides a conversation that its sender only replied to.
- A silence takes effect at once, for just that name, and changes no message's own place, mute or read mark. While a device has it and no undo of it, a conversation whose beginnings are all that sender's, with no `re`, is out of the inbox, unless the user has unmuted, unarchived or snoozed it.
- A conversation is never silenced while an unmute, an unarchive or a snooze that isn't undone covers one of its received messages.
- The unread count equals the number of unread messages that the inbox lists, and the number of received, unread messages whose conversations belong in the inbox.
- A reply is in the same conversation as each message that it answers, nothing but references links messages, and conversations never split. The inbox lists each conversation as one group.
- Replaying the journal gives exactly the same mailbox. A journal that's cut at any entry replays too, and a restart gives just what that replay would.
- A silence is on record as having hidden a message exactly if it did so there, after some one arrival of mail or of an action. That's whether or not the message was archived too. The silences that are looked up to explain a return are all from that record.
- A conversation that was out of the inbox and is back has at least one reason to give, even if a silence hid it or an undo brought it back. For one that's away, `why` always finds an action to name.

**Across devices,** whatever the network delays, loses or repeats, and wherever a device crashes:
- No step takes a message or an action from a device. Here and below, an undo or a silence is an action too. A crash may drop only what the packet in hand brought, and the server keeps each message until the device has saved it.
- A device never has a reply without a message that it answers, if that reached the server first and was never held for the device. That's given that messages have different ids, and are numbered in the order that they came.
- Every action that any device has is saved on the device that took it, and a device's number never names two actions.
- Two devices with the same mail and the same actions list the same messages, read marks and unread count, in whatever order those came. The actions include a device's own records of replies that began a conversation there.
- When `sync` ends, the connected devices have the same actions, and all mail that isn't held for them. So those with nothing held agree in that way, given that no two messages have the same id.

## What's only tested
- That `sync` ends, which depends on the network's luck, that a script with a repeated id is refused, and that a script's messages are numbered in order.
- That `hold`, `release`, `offline`, `online`, `crash` and `restart` change which mail is held and which devices are connected, and that `wait` moves the clock by the right amount.
- That delays alone never end a mute, that a reply comes after a parent that was released before it set out, and that other conversations and actions can still overtake.
- That a phone gets 200 missed replies, each answering the one before, within two hours of reconnecting on the default network, which depends on luck too.
- That a mute or a silence goes on hiding later replies, and that a mute hides those to a missing message. Three mailboxes are compared with a slow model after each of many random steps.
- That what an explanation says is true, and that each kind of reason that applies is given. The same model checks every sentence.
- That the first reason names the archive, mute or snooze that missed a reply, and lists just the right messages. The model checks that too.
- That the reasons name just the undos that they should, in order and with the earliest of several, and none that knew of an exemption from its silence. The model checks that too.
- Which silence `why` names, and that it names one only if nothing else hides the conversation. The model checks those too.
- That a silence that hid none of a conversation changes none of its reasons. The model checks that, and so does a test that plays random days with and without one sender's silences.
- The history's numbers, subjects and order, that it reads the same on all devices, and when an undo is refused.
- The order of the conversations and of their messages, and that it's the same on all devices.
- Reading scripts, turning their lines into the simulation's steps, and printing the inboxes, counts and reasons.

Another test watches three devices at every minute of a bad day, and judges their inboxes, and at the end their histories, by its own diary of what the user did, with and without silences. It and the other random tests of the network meet replies that come before their parents, through holds and late mail.

Index, overflow and lookup errors are checked at run time.

## The code
| In src/ | |
|-|-|
| threads, actions, history | Conversations, the records of actions, and how those merge |
| trails | An index of each device's actions on each message |
| mailbox, inbox, explain | One device's rules, what it shows, and why |
| hidings | Its record of which silences have hidden each message |
| silences | Which silences an explanation has to mention |
| listing, undo | The lines of its history, and which action an undo takes back |
| node | Its journal, and what it sends to other devices |
| batches | How the server packs replies with their parents |
| network, world | The simulated network, mail server and crashes |
| script, play, invent, main | The command |
| impossible | A panic that's proved never to happen |
| proofs/ | The longer proofs about hidings, explanations and the whole simulation |
