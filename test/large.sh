#!/bin/sh
# Plays a long invented script, with about 2,000 messages, and checks the last inboxes that it prints.
set -e
set -u

"$PROGRAM" invent --steps 10000 > day
"$PROGRAM" run day --lose 20 --repeat 20 > out

# Splits the last `show` into a file of message lines for each device, and saves each unread count.
awk '
  /^device[0-9]+ at .* unread$/ { device = $1; print $(NF - 1) > (device ".count"); next }
  device && /^ +([0-9]+\.)? +(\* )?m[0-9]+ [A-Za-z]+: / { print > (device ".mail") }
' out

test "$(wc -l < device1.mail)" -gt 500
for device in device1 device2 device3; do
  diff device1.mail $device.mail
  test "$(grep -c '\*' $device.mail)" = "$(cat $device.count)"
done
