#!/bin/sh
# Tests the output and exit codes of the built program, $PROGRAM. It runs in an empty folder.
set -eu
. "$(dirname "$0")/helpers.sh"

printf 'contest 2024-01-06 duel\n1 ann\n2 bob\n' > in
printf 'ann\t1541\nbob\t1459\n' > expected
expect_exit 0 "$PROGRAM" rate in
diff expected out

expect_exit 3 "$PROGRAM" rate missing
expect_text err 'no such file or folder'

# Standings have to be UTF-8, so a contest's new name does too.
expect_exit 0 "$PROGRAM" rate in --save duels
expect_exit 2 "$PROGRAM" rename duels duel "$(printf 'caf\351')"
expect_exit 0 "$PROGRAM" rename duels duel café

expect_exit 0 "$PROGRAM" --help
expect_text out usage
