#!/bin/sh
# The built program, $PROGRAM, exits with the right code, and says why, on real files.
set -eu

# Runs a command, saves what it prints in the files out and err, and checks its exit code.
expect_exit() {
  expected_code=$1
  shift
  code=0
  "$@" > out 2> err || code=$?
  if [ "$code" != "$expected_code" ]; then
    echo "$*: expected exit code $expected_code, but got $code: $(cat err)"
    exit 1
  fi
}

expect_text() {
  grep -qF -- "$2" "$1" || { echo "expected '$2' in $1, but got: $(cat "$1")"; exit 1; }
}

printf 'create table users name\nstart a\na: insert users 1 name=Ann\na: insert users 2\n' > fill
printf 'start a\na: get users 1\naudit\n' > show
expect_exit 0 "$PROGRAM" db fill
expect_exit 0 "$PROGRAM" db < show
expect_text out 'a: users 1 name="Ann"'

expect_exit 2 "$PROGRAM" db missing
expect_text err 'no such file or folder'

# A record that's damaged on disk is reported, and not passed over.
LC_ALL=C sed -i 's/Ann/Amy/' db/tables.*
expect_exit 3 "$PROGRAM" db show
expect_text err damaged

expect_exit 0 "$PROGRAM" --help
expect_text out usage
