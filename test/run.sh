#!/bin/sh
# Tests the output and exit codes of the built program, $PROGRAM. It runs in an empty folder.
set -e
set -u

# Runs a command, saves what it prints in the files out and err, and checks its exit code.
expect_exit() {
  expected_code=$1
  shift
  code=0
  "$@" > out 2> err || code=$?
  if [ "$code" != "$expected_code" ]; then
    echo "$*: expected exit code $expected_code, but got $code: $(cat err)"
    exit 1
  fi
}

expect_text() {
  grep -qF -- "$2" "$1" || { echo "expected '$2' in $1, but got: $(cat "$1")"; exit 1; }
}

cat > flight <<'END'
devices laptop phone
mail m1 Dana Budget
sync
offline laptop
mail m2 Lee Wait re m1
archive laptop m1
online laptop
sync
END
expect_exit 0 "$PROGRAM" run flight --lose 50 --crash 50
expect_text out '1 conversation, 2 unread'
expect_text out 'without having seen m2 in it'

# The same seed gives the same run, from a file or from standard input.
mv out first
expect_exit 0 "$PROGRAM" run --lose 50 --crash 50 < flight
diff first out

echo 'fly away' > bad
expect_exit 1 "$PROGRAM" run bad
expect_text err 'line 1'

expect_exit 2 "$PROGRAM" run missing
expect_text err 'no such file or folder'

# Neither command passes off output that it couldn't write.
for command in 'run flight' invent; do
  expect_exit 3 sh -c '"$PROGRAM" $0 > /dev/full' "$command"
  expect_text err 'the output is incomplete'
done

expect_exit 0 "$PROGRAM" --help
expect_text out usage
