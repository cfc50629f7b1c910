# Inbox triage on several devices

People read and tidy their mail on several devices, which aren't always in touch. If you archive a conversation on a plane, a reply that you haven't received yet shouldn't vanish with it. This program, `triage`, simulates one person's devices and the rules that keep such mail in sight.

You give it a script of a day, in which mail arrives, the user archives, snoozes, mutes, silences and undoes things, and devices go offline or crash. It plays that on a network that delays, loses and repeats packets. Then it prints each device's inbox and unread count, and says why a conversation came back.

## Running it
In this script, examples/plane.txt, the laptop archives a conversation before Lee's reply has reached it:

    # The user archives a conversation on a plane, unaware that an important reply has arrived.
    devices laptop phone
    mail m1 Dana "Is the budget final?"
    sync
    offline laptop
    mail m2 Lee "Don't send it, the totals are wrong" re m1
    wait 1h
    read laptop m1
    archive laptop m1
    show
    online laptop
    sync
    show

Build the program, and play the script:

    stet build
    tmp/main run examples/plane.txt

It prints the inboxes at each `show`, with a star on each unread message. Once the laptop is online again, the conversation is back there too:

    laptop at 10:16 (offline): 0 conversations, 0 unread
    phone at 10:16: 1 conversation, 2 unread
      1. * m1 Dana: Is the budget final?
         * m2 Lee: Don't send it, the totals are wrong

    laptop at 10:32: 1 conversation, 1 unread
      1.   m1 Dana: Is the budget final?
         * m2 Lee: Don't send it, the totals are wrong
         came back: laptop archived it at 10:16, without having seen m2 in it
    phone at 10:32: 1 conversation, 1 unread
      1.   m1 Dana: Is the budget final?
         * m2 Lee: Don't send it, the totals are wrong
         came back: laptop archived it at 10:16, without having seen m2 in it

    network: 25 packets sent, 5 lost, 1 repeated, 0 crashes

You can also try a join of a muted conversation, a snooze on a bad network, or a random day:

    tmp/main run examples/join.txt
    tmp/main run examples/snooze.txt --seed 7 --delay 10 --lose 40 --repeat 40 --crash 20
    tmp/main invent --seed 3 --devices 4 --steps 100 | tmp/main run

`tmp/main run --help` explains the options. The same script and options always give the same output. To compare runs with different seeds, `--quiet` leaves out the closing `network:` line. The exit code is 1 for a mistake in the script, 2 for a wrong option or unreadable input, and 3 if output was lost.

## Scripts
A script has one step on each line. A line ends with a line feed, a carriage return, or a carriage return and then a line feed. Words are quoted as in a shell, and `#` begins a comment. Time passes only in `wait` and `sync`, and a TIME is written as `30m`, `2h` or `1d`.

| Step | What it does |
|-|-|
| `devices NAME...` | Names the devices. This comes first |
| `mail ID SENDER SUBJECT [re ID...]` | A message reaches the mail server. The messages that it answers needn't exist |
| `archive`, `unarchive`, `mute`, `unmute`, `read` or `unread`, then `DEVICE ID` | The user acts on the conversation that has this message, as that device has it |
| `snooze DEVICE ID TIME` | Hides the conversation for that long, or until a reply comes |
| `silence DEVICE SENDER` | Mutes the conversations that this sender began, old or yet to come, until it's undone. One that the user unmutes, unarchives or snoozes is exempt |
| `undo DEVICE` | Takes back that device's own latest action that it doesn't know to be undone |
| `undo DEVICE OTHER N` | Takes back action N of OTHER, which may be the same device |
| `offline DEVICE`, `online DEVICE` | Cuts and restores its connection. The user can still act on it |
| `crash DEVICE`, `restart DEVICE` | Stops it, and starts it again from its journal |
| `hold DEVICE ID`, `release DEVICE ID` | Delays one message for that device. Its replies arrive without it |
| `wait TIME` | Lets time pass |
| `sync` | Waits until the connected devices have all that they can get |
| `show [DEVICE]` | Prints the inboxes. A script that doesn't end with `show`, `why` or `history` ends with this |
| `why DEVICE ID` | Says why the conversation came back, or why it's out of the inbox |
| `history DEVICE` | Lists the actions that it has heard of, by time, then device name, then number |

A line of the history gives the action's name, the messages that it covered, oldest first, and the oldest one's subject. For a silence it gives the sender:

    laptop at 13:00: 3 actions
      phone 1 at 10:00: snooze m3 (Flight) until 15:00
      laptop 1 at 11:00: mute m1 m2 (Lunch), undone by phone at 12:00
      laptop 2 at 12:30: silence News

For a silence, a sender begins a conversation only by a message with no `re`, since a device can't tell who wrote a missing message. Their reply counts just as anyone else's does. So if it reaches a device ahead of their own held newsletter, it's shown, and it stays, with the newsletter, once that arrives.

NOTES.md has the other rules for conflicts, undos, mutes, silences and reasons.

## Speed
The simulation is meant for thousands of messages.

| Script | Rough time |
|-|-|
| An invented day with 2,000 messages | under a second |
| An invented day with 10,000 messages | 20 to 40 seconds |
| 2,000 messages, 3,000 actions and 1,000 undos | a second or two |
| The same in one conversation, with `--crash 20` | 5 to 7 seconds |
| 1,000 undone silences of a sender who has 2,000 exempt conversations | 3 seconds |

## What's proved
The proofs run from the simulation's steps to an inbox as data, and not to the printed text. They cover the calls that return. Indexes, overflow and lookups are checked at run time.

Some of them depend on which messages *began* a conversation. A message is a *beginning* if it answers nothing, or if it reached any device before everything that it answers, so a conversation can have several. The proofs go by the beginnings that a device has on record.

**The inbox**
- A received message is in the inbox unless its conversation is muted or silenced, or an archive, a mute or a running snooze covered that very message.
- A message shows as unread unless a read mark covered it.
- The unread count is exactly the number of unread messages in the inbox.
- Only references link messages. A reply is in the conversation of each message that it answers, conversations never split, and each is listed as one group.

**Actions and undos**
- An action on a conversation covers exactly the messages that its device had received, and takes effect there at once. A read mark moves nothing and mutes nothing.
- An action that isn't undone stands on a message until another such action that knew of it sets the same thing: the place, the mute or the read mark. Of those that stand, the one that hides least wins.
- An undo at once takes back just the action that was asked for. A refused undo changes nothing.
- An undone action counts for nothing: the device lists the same messages, read marks and count as without it. So undoing a silence brings back what it alone hid.

**Mutes and silences**
- Arriving mail never mutes a conversation that the device has, or silences one that was neither muted nor silenced, whatever it joins. The new message isn't protected: a reply to both a muted or silenced message and a missing one can be hidden.
- A conversation is muted only if, for each of its beginnings, the user has at some time muted that message or a conversation with a message that it answers, even a missing one.
- It's silenced only if each beginning was muted like that, or is a silenced sender's message with no `re`. At least one is such a message, so a silence never hides a conversation that its sender only replied to.
- A silence takes effect at once, for just that name, and changes no message's own place, mute or read mark.
- While a device has a silence and no undo of it, it hides each conversation whose beginnings are all that sender's, with no `re`, unless the user has unmuted, unarchived or snoozed it.
- A conversation is never silenced while an unmute, an unarchive or a snooze that isn't undone covers one of its received messages.

**Reasons**
- A conversation that was out of a device's inbox and is back has at least one reason to give. For one that's away, `why` always finds an action to name.
- A device records exactly which silences have hidden each message there, one arrival at a time, and looks in that record for the silences that explain a return.

**Crashes and the network,** where an undo or a silence counts as an action
- Replaying a device's journal gives exactly its mailbox. A journal that's cut at any entry replays too, and a restart gives just what that replay would.
- No step takes a message or an action from a device. A crash may drop only what the packet in hand brought, and the server keeps each message until the device has saved it.
- Every action that any device has is saved on the device that took it, and a device's number never names two actions.
- A device never has a reply without a message that it answers, if that reached the server first and was never held for the device. This assumes that messages have different ids, and are numbered in order.
- Two devices with the same mail and actions, and the same beginnings on record, list the same messages, read marks and unread count, in whatever order those came.
- When `sync` ends, the connected devices have the same actions, and all mail that isn't held for them. So those with nothing held agree, assuming that messages have different ids.

## What's only tested
**The rules**
- The right replies are recorded as beginnings.
- A mute or a silence goes on hiding later replies, and a mute hides those to a missing message.
- Conversations and their messages are in the right order, which is the same on all devices.
- The history has the right numbers, subjects and order, and reads the same on all devices. An undo is refused when it should be.

**The reasons**
- What an explanation says is true, and each kind of reason that applies is given.
- The first reason names the archive, mute or snooze that missed a reply, and lists just the right messages.
- The reasons name just the undos that they should, in order, and none that knew of an exemption from its silence.
- `why` names the right silence, and only if nothing else hides the conversation.
- A silence that hid none of a conversation changes none of its reasons.

**The simulation**
- `sync` ends, which depends on the network's luck.
- `hold`, `release`, `offline`, `online`, `crash`, `restart` and `wait` do what the table says.
- Delays alone never end a mute, and a reply comes after a parent that was released before it set out. Other conversations and actions can still overtake mail.
- A phone that missed 200 replies, each answering the one before, has them within two hours of reconnecting on the default network. That depends on luck too.

**The command**
- Scripts are read and played correctly. Their messages are numbered in order, and a repeated id is refused.
- The inboxes, counts and reasons are printed correctly.

## The code
| In src/ | What it holds |
|-|-|
| threads | Messages, grouped into conversations |
| actions, history | The record of an action, and how a device's actions merge |
| trails, stand_ins, lookups | The history's indexes, and the searches that use them |
| mailbox | One device's mail and actions, and how each arrives or is taken |
| mutes, silences | The rules for when a conversation is muted or silenced |
| silence_record | A device's record of which silences have hidden each message |
| inbox | What a device shows |
| explain | The kinds of reason, their order and their words |
| evidence, silence_reasons | The actions and silences that a conversation's reasons rest on |
| listing, undo | The lines of the history, and which action an undo takes back |
| node | A device's journal, and what it sends to other devices |
| batches | How the server packs replies with their parents, so that they can't overtake them |
| network, world | The simulated network, mail server and crashes |
| refusals | Why a device can't do what the user asks |
| script, play, invent, main | The command |
| clock, impossible | Times in words, and a panic that's proved never to happen |
| proofs/ | Lemmas and longer proofs. Shorter claims are on the functions that they describe |

`stet prove` checks the proofs, and `stet test --scripts` runs the tests. A module's own tests are beside it, and these span several:

| Tests | What they do |
|-|-|
| src/main.tests, src/stories/ | Run the command on whole scripts, sorted by subject |
| src/model.tests | Compare three mailboxes and their reasons with a slow model, after each of many random steps |
| src/storm.tests | Watch three devices at every minute of a bad day, and judge them by a diary of what the user did |
| test/ | Run the built program on large scripts, and check its exit codes |
