#!/bin/sh
# Plays 2,000 messages in 20 conversations, 3,000 actions and 1,000 undos, and checks the histories.
set -e
set -u

awk 'BEGIN {
  print "devices d0 d1 d2"
  for (n = 0; n < 2000; n++) print "mail m" n " Kim Budget re m" (n - 20)
  print "sync"

  split("archive unarchive mute unmute read unread archive", verbs)
  for (n = 0; n < 3000; n++) {
    print verbs[n % 7 + 1], "d" (n % 3), "m" (n % 2000)
    if (n % 5 == 0) print "wait 10m"
  }

  # The two forms work from opposite ends of the history, so none is refused.
  print "sync"
  for (n = 1; n <= 500; n++) print "undo d" (n % 3) "\nundo d" (n % 3), "d" (n % 2), n "\nwait 10m"
  print "sync\nshow\nhistory d0\nhistory d1\nhistory d2"
}' > day
"$PROGRAM" run day --quiet > out

test "$(grep -c ': undid ' out)" = 1000
awk '/ 3,000 actions$/ { device = $1; next } device && NF { print > (device ".history") }' out
test "$(wc -l < d0.history)" = 3000
test "$(grep -c ', undone by ' d0.history)" = 1000
diff d0.history d1.history
diff d0.history d2.history
