#!/bin/sh
# Tests the output and exit codes of the built program, $PROGRAM. It runs in an empty folder.
set -eu

# Runs a command, saves what it prints in the files out and err, and checks its exit code.
expect_exit() {
  expected_code=$1
  shift
  code=0
  "$@" > out 2> err || code=$?
  if [ "$code" != "$expected_code" ]; then
    echo "$*: expected exit code $expected_code, but got $code: $(cat err)"
    exit 1
  fi
}

expect_text() {
  grep -qF -- "$2" "$1" || { echo "expected '$2' in $1, but got: $(cat "$1")"; exit 1; }
}

printf 'height 2\nmargin 5\nstack A:24 B:20\nstack C:4\nstack\npickup A\n' > bay
expect_exit 0 "$PROGRAM" bay
expect_text out 'Shortest plan: 1 extra lift.'
expect_text out 'move B (20 t) from stack 1 to stack 3'

# The old planner runs out of layouts here in a twentieth of a second.
cat > jammed <<END
height 4
reach 2
margin 0
stack C1:16 C6:15 C9:12
stack C2:27 C3:26 C4:20
stack C0:12 C10:19 C11:19
stack C5:4 C7:11 C8:6
pickup C2 C4 C6 C7 C8 C10
END
expect_exit 1 "$PROGRAM" jammed
expect_text out 'Impossible: no sequence of allowed lifts serves every truck.'

# Every write to /dev/full fails, as on a full disk.
to_full_disk() { "$@" > /dev/full; }
expect_exit 3 to_full_disk "$PROGRAM" "$(dirname "$0")/../examples/bay.txt"
expect_text err 'the output is incomplete'

expect_exit 2 "$PROGRAM" missing
expect_text err 'no such file or folder'

expect_exit 0 "$PROGRAM" --help
expect_text out usage
