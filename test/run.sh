#!/bin/sh
# Tries the built program, $PROGRAM, on real files. It runs in an empty folder.
set -eu

examples=$(dirname "$0")/../examples

# Runs a command, saves what it prints in the files out and err, and checks its exit code.
expect_exit() {
  expected_code=$1
  shift
  code=0
  "$@" > out 2> err || code=$?
  if [ "$code" != "$expected_code" ]; then
    echo "$*: expected exit code $expected_code, but got $code: $(cat err)"
    exit 1
  fi
}

expect_exit 1 "$PROGRAM" "$examples/laptop.rules" "$examples/night.trace"
diff "$examples/night.report" out

printf 'true -> any\nfan = "on" -> none\n' > bad.rules
expect_exit 2 "$PROGRAM" bad.rules "$examples/night.trace"
grep -q 'bad.rules: line 2: `fan`' err
test ! -s out

printf 'true -> any\n' > old.rules
expect_exit 1 "$PROGRAM" --against old.rules "$examples/laptop.rules" "$examples/night.trace"
grep -qx 'Compared: 4 wakes, blocked 0 before and 2 after' out
expect_exit 0 "$PROGRAM" --against=old.rules old.rules "$examples/night.trace"

if [ -w /dev/full ]; then
  expect_exit 3 sh -c '"$@" > /dev/full' sh "$PROGRAM" "$examples/laptop.rules" "$examples/night.trace"
  expect_exit 3 sh -c '"$@" > /dev/full' sh "$PROGRAM" --against old.rules old.rules "$examples/night.trace"
fi
