#!/bin/sh
# Tests the output and exit codes of the built program, $PROGRAM. It runs in an empty folder.
set -eu

# Runs a command, saves what it prints in the files out and err, and checks its exit code.
expect_exit() {
  expected_code=$1
  shift
  code=0
  "$@" > out 2> err || code=$?
  if [ "$code" != "$expected_code" ]; then
    echo "$*: expected exit code $expected_code, but got $code: $(cat err)"
    exit 1
  fi
}

expect_text() {
  grep -qF -- "$2" "$1" || { echo "expected '$2' in $1, but got: $(cat "$1")"; exit 1; }
}

printf 'grid 10 9 6 1000\nlayer 0 4000\n' > crust
expect_exit 0 "$PROGRAM" model crust -o speeds

expect_exit 2 "$PROGRAM" model missing -o speeds
expect_text err 'no such file or folder'

expect_exit 0 "$PROGRAM" --help
expect_text out usage

# Runs locate, and this command while it has the times open. It opens the pipe of arrivals after
# the times, and can't finish before that pipe is closed.
locate_during() {
  "$PROGRAM" times speeds stations -o times
  touch -t 202001010000 times  # So that a change is never in the same tick of the disk's clock.
  timeout 60 sh -c 'exec > pipe; "$@"; cat arrivals' sh "$@" &
  "$PROGRAM" locate times pipe
}

printf 'A 0 0 0\nB 9500 0 0\nC 0 8500 0\nD 9500 8500 0\n' > stations
sort -r stations > reversed
"$PROGRAM" times speeds stations -o times
"$PROGRAM" times speeds reversed -o other
"$PROGRAM" simulate times > arrivals
"$PROGRAM" locate times arrivals > expected
mkfifo pipe

expect_exit 0 locate_during "$PROGRAM" times speeds reversed -o times
cmp expected out

expect_exit 2 locate_during cp other times
expect_text err 'it has changed'
test ! -s out

# This copy leaves the size and the modification time as they were. It waits for the disk's clock to
# tick.
touch -t 202001010000 other
expect_exit 2 locate_during sh -c 'sleep 1; cp -p other times'
expect_text err 'it has changed'
test ! -s out
