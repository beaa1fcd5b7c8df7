#!/bin/sh
# Tests the output and exit codes of the built program, $PROGRAM. It runs in an empty folder.
set -eu

# Runs a command, saves what it prints in the files out and err, and checks its exit code.
expect_exit() {
  expected_code=$1
  shift
  code=0
  "$@" > out 2> err || code=$?
  if [ "$code" != "$expected_code" ]; then
    echo "$*: expected exit code $expected_code, but got $code: $(cat err)"
    exit 1
  fi
}

expect_text() {
  grep -qF -- "$2" "$1" || { echo "expected '$2' in $1, but got: $(cat "$1")"; exit 1; }
}

printf 'b 1\na 2\n' > rules
expect_exit 0 "$PROGRAM" index create rules
expect_exit 0 "$PROGRAM" index add a 1
expect_exit 0 "$PROGRAM" index add b 2
expect_exit 0 "$PROGRAM" index list
printf 'b\t2\na\t1\n' | diff - out

expect_exit 1 "$PROGRAM" index get c
expect_exit 2 "$PROGRAM" index add "$(printf '\377')" 3
expect_text err 'has to be UTF-8'
