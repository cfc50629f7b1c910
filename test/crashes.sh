#!/bin/sh
# Plays one conversation of 2,000 messages, 3,000 actions and 1,000 undos, with frequent crashes.
set -e
set -u

awk 'BEGIN {
  print "devices a b c"
  for (n = 0; n < 2000; n++) {
    print "mail m" n " Kim Re re m" (n - 1) "\nsync\narchive a m" n
    if (n % 2) print "read b m" n "\nundo a"
  }
}' > day
timeout 20 "$PROGRAM" run day --crash 20 > out

test "$(grep -c ': undid ' out)" = 1000
grep -q ' 2,[0-9]* crashes$' out
