#!/bin/sh
# Tests the output and exit codes of the built program, $PROGRAM. It runs in an empty folder.
set -eu

# Runs a command, saves what it prints in the files out and err, and checks its exit code.
expect_exit() {
  expected_code=$1
  shift
  code=0
  "$@" > out 2> err || code=$?
  if [ "$code" != "$expected_code" ]; then
    echo "$*: expected exit code $expected_code, but got $code: $(cat err)"
    exit 1
  fi
}

expect_text() {
  grep -qF -- "$2" "$1" || { echo "expected '$2' in $1, but got: $(cat "$1")"; exit 1; }
}

printf 'record R\nu32 a\nend\narray rs R 1\nload u32 rs\n' > good.sim
expect_exit 0 "$PROGRAM" good.sim
expect_text out 'record R: 4 bytes'

echo 'load u8 0' > bad.sim
expect_exit 1 "$PROGRAM" < bad.sim
expect_text err 'line 1: the access at address 0'

expect_exit 2 "$PROGRAM" missing
expect_text err 'no such file or folder'

# Descriptor 4 is a pipe whose reader has gone, and 5 is a full disk.
mkfifo pipe
exec 3<> pipe 4> pipe 3<&- 5> /dev/full
for descriptor in 5 4; do
  expect_exit 3 sh -c '"$PROGRAM" good.sim >&"$1"' sh "$descriptor"
  expect_text err 'the output is incomplete'
done

expect_exit 0 "$PROGRAM" --help
expect_text out usage
