#!/bin/sh
# Tests the output and exit codes of the built program, $PROGRAM. It runs in an empty folder.
set -eu

# Runs a command, saves what it prints in the files out and err, and checks its exit code.
expect_exit() {
  expected_code=$1
  shift
  code=0
  "$@" > out 2> err || code=$?
  if [ "$code" != "$expected_code" ]; then
    echo "$*: expected exit code $expected_code, but got $code: $(cat err)"
    exit 1
  fi
}

expect_text() {
  grep -qF -- "$2" "$1" || { echo "expected '$2' in $1, but got: $(cat "$1")"; exit 1; }
}

printf 'node a 10\ntask ann on a\ncreate x 5 by ann\nfinish ann\n' > in
expect_exit 0 "$PROGRAM" in
expect_text out 'a frees x (5 MB)'

echo 'free x' > in
expect_exit 1 "$PROGRAM" in
expect_text err 'line 1'

expect_exit 2 "$PROGRAM" missing
expect_text err 'no such file or folder'

# A long run prints as it goes, so it ends when its reader does.
printf 'node a 1\nnode b 1\ntask ann on a\ncreate x 5 by ann\nrun 4294967295\n' > in
{ timeout 5 "$PROGRAM" --show messages in 2> err || echo "exit code $?" > code; } | head -n 20 > out
expect_text code 'exit code 141'
expect_text out 'a -> b: need_room'

expect_exit 3 sh -c 'echo report | "$PROGRAM" > /dev/full'
expect_text err 'the output is incomplete'

expect_exit 0 "$PROGRAM" --help
expect_text out usage
