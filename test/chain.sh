#!/bin/sh
# A muted conversation gets 5,000 replies, each answering the one before, while the phone is off.
set -e
set -u

{
  printf '%s\n' 'devices laptop phone' 'mail m0 Sam Party' sync 'mute laptop m0' sync 'offline phone'
  awk 'BEGIN { for (n = 1; n <= 5000; n++) print "mail m" n " Kim Re re m" (n - 1) "\nwait 1m" }'
  printf '%s\n' 'online phone' 'wait 2h' show 'why phone m5000'
} > party
"$PROGRAM" run party --quiet > out

test "$(grep -c ': 0 conversations, 0 unread$' out)" = 2
grep -q "m5000 isn't in the inbox, since laptop muted it" out
