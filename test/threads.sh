#!/bin/sh
# The tests in src/ run on one thread. This checks the built program's real threads, on standings
# with unrelated contests and with contests that are large enough to split.
set -eu
here=$(dirname "$0")

awk -v contests="${CONTESTS:-200}" -v students="${STUDENTS:-100000}" -v largest=30000 \
  -f "$here/standings.awk" > standings

"$PROGRAM" rate standings --jobs 1 > expected
test "$(wc -l < expected)" = "$(awk '$1 != "contest" && !seen[$2]++' standings | wc -l)"
for jobs in 2 3 64; do
  "$PROGRAM" rate standings --jobs $jobs > ratings
  cmp expected ratings
done

# A pipe is read in other batches than a file is.
cat standings | "$PROGRAM" rate - > ratings
cmp expected ratings
