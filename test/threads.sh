#!/bin/sh
# The tests in src/ run on one thread. This checks the built program's real threads, on standings
# with unrelated contests and with contests that are large enough to split.
set -eu
. "$(dirname "$0")/helpers.sh"

make_standings
"$PROGRAM" rate standings --jobs 1 > expected
test "$(wc -l < expected)" = "$(awk '$1 != "contest" && !seen[$2]++' standings | wc -l)"
for jobs in 2 3 64; do
  "$PROGRAM" rate standings --jobs $jobs > ratings
  cmp expected ratings
done

# A pipe is read in other batches than a file is.
cat standings | "$PROGRAM" rate - > ratings
cmp expected ratings
