#!/bin/sh
# Silences 100 senders of 2,000 conversations, undoes that, and checks that all the mail is back.
set -e
set -u

awk 'BEGIN {
  print "devices d0 d1 d2"
  for (n = 0; n < 2000; n++) print "mail m" n " Robot" (n % 100) " Build\nmail r" n " Kim Re re m" n
  print "sync"
  for (n = 0; n < 2000; n += 2) print "read d" (n % 3), "m" n
  print "sync\nshow"

  for (n = 0; n < 1000; n++) print "silence d" (n % 3), "Robot" (n % 100) "\nwait 1m"
  print "sync\ncrash d0\nrestart d0\nshow"
  for (n = 0; n < 1000; n++) print "undo d" (n % 3) "\nwait 1m"
  print "sync\nshow"
}' > day
"$PROGRAM" run day --quiet > out

# Saves the message lines of each `show` in a file of their own.
awk '/^d0 at .* unread$/ { shows++ } / (Robot[0-9]+|Kim): / { print > ("show" shows) }' out
test "$(wc -l < show1)" = 12000
test "$(grep -c ': 0 conversations, 0 unread$' out)" = 3
diff show1 show3
test "$(grep -c ' silenced Robot.*, but d. undid that' out)" = 60000
