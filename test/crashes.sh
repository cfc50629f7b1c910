#!/bin/sh
# Plays one conversation of 2,000 messages, 3,000 actions and 1,000 undos, with each kind of crash.
# None may make it 20 times as slow. It takes about a second without them, on a quiet machine.
set -e
set -u

# Prints the script, with these steps after each action.
day() {
  awk -v steps="$1" 'BEGIN {
    print "devices a b c"
    for (n = 0; n < 2000; n++) {
      print "mail m" n " Kim Re re m" (n - 1) "\nsync\narchive a m" n "\n" steps
      if (n % 2) print "read b m" n "\nundo a"
    }
  }'
}

day '' > plain
day 'crash a\nrestart a' > stopped

start=$(date +%s%N)
"$PROGRAM" run plain --crash 0 > out
limit=$((($(date +%s%N) - start) * 20 / 1000000000 + 1))

timeout $limit "$PROGRAM" run plain --crash 20 > out
test "$(grep -c ': undid ' out)" = 1000
grep -q ' 2,[0-9]* crashes$' out

timeout $limit "$PROGRAM" run stopped --crash 0 > out
test "$(grep -c ': undid ' out)" = 1000
grep -q ' 2,000 crashes$' out
