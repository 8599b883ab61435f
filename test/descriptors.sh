#!/bin/bash
# A correction refuses a ledger that's given as an open descriptor, and the other commands read it.
set -eu
. "$(dirname "$0")/helpers.sh"

"$PROGRAM" rate "$(dirname "$0")/../examples/club.txt" --save club.ledger > /dev/null
"$PROGRAM" disqualify club.ledger "Seniors 1" mallory > /dev/null
cp club.ledger before

expect_refusal() {
  expect_exit 3 "$PROGRAM" "$@"
  cmp before club.ledger
  test ! -s out
  expect_text err "own path"
}

# The ledger is due to be written afresh, and the new one wouldn't fit.
(trap '' XFSZ; ulimit -f 1; expect_refusal disqualify /dev/stdin "Seniors 1" brian < club.ledger)

ln club.ledger backup
expect_refusal disqualify /dev/fd/3 "Seniors 1" brian 3< club.ledger
cmp before backup

read_all() { "$PROGRAM" show "$1" && "$PROGRAM" history "$1" ada && "$PROGRAM" results "$1"; }
read_all club.ledger > expected
read_all /dev/stdin < club.ledger | cmp expected -
read_all /dev/fd/3 3< club.ledger | cmp expected -
