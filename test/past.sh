#!/bin/sh
# Keeps a site's copy of a large ledger's results up to date with the built program, while readers
# stall, and checks the past against one-thread replays.
set -eu
. "$(dirname "$0")/helpers.sh"
export LC_ALL=C
tab=$(printf '\t')

make_standings
"$PROGRAM" rate standings --save past > /dev/null

# Takes in a file from --entries, which mustn't have a line that the site has already.
update_site() {
  awk -F "$tab" '
    NR == FNR { listed[$2 FS $3] = $0; if ($4 != "dropped") print; next }
    !(($2 FS $3) in listed) { print; next }
    listed[$2 FS $3] == $0 { exit 1 }' "$1" site > updated
  mv updated site
}

# Starts a command, and leaves its reader stalled after one line until `resume` is called.
stall() {
  rm -f pipe
  mkfifo pipe
  "$PROGRAM" "$@" > pipe &
  stalled=$!
  exec 3< pipe
  IFS= read -r first_line <&3
}

# Prints all of that command's output.
resume() {
  printf '%s\n' "$first_line"
  cat <&3
  wait "$stalled"
}

# The lines are in order, and there's one for each entry.
"$PROGRAM" results past > site
sort -c -t "$tab" -k1,1 -k2,2 -k4,4n -k3,3 site
test "$(wc -l < site)" = "$(grep -cv '^contest' standings)"

# A past date has the ratings of the standings up to it.
awk '$1 == "contest" && $2 > "2015-06-10" { exit } 1' standings | "$PROGRAM" rate - --jobs 1 > expected
"$PROGRAM" show past --on 2015-06-10 | cmp expected -

# Corrections neither wait for a stalled listing nor alter it. The link has the second one write the
# ledger afresh.
cheat=$(winner_of 9)
stall results past
"$PROGRAM" disqualify past "round 9" "$cheat" --entries > first
ln past past_backup
round 19 | awk 'NR % 1000 != 0; END { print "7 Newcomer" }' | "$PROGRAM" correct past - --drop --entries > second
resume > listed
cmp site listed
update_site first
update_site second

# A stalled correction lists only its own changes, though the next one changes those lines again.
round 29 | sed '1s/ 2015-[0-9-]* / 2015-11-02 /' > fix
stall correct past fix --entries
"$PROGRAM" disqualify past "round 29" "$(winner_of 29)" --entries > second
resume > first
update_site first
"$PROGRAM" disqualify past "round 3" "$(winner_of 3)" --entries > third
test "$(grep -c disqualified first)" = 0
update_site second
update_site third

# A new name puts a large round before the other of its date, with its disqualification. The old name
# puts everything back.
"$PROGRAM" results past | cksum > before
"$PROGRAM" rename past "round 9" "open 9" --entries > first
grep -q "open 9$tab$cheat${tab}disqualified" first
grep -q "${tab}round 8$tab" first
update_site first
"$PROGRAM" rename past "open 9" "round 9" --entries > first
update_site first
"$PROGRAM" results past | cksum | cmp before -
"$PROGRAM" rename past "round 18" "second 18" --entries > first
update_site first

"$PROGRAM" results past > listed
sort site > sorted_site
sort listed | cmp sorted_site -
awk -F "$tab" -v name="$cheat" '$3 == name' listed > expected
"$PROGRAM" history past "$cheat" | cmp expected -
awk -F "$tab" '$2 == "round 29"' listed > expected
"$PROGRAM" results past "round 29" | cmp expected -

# Everyone's history adds up.
awk -F "$tab" '
  $4 == "disqualified" { next }
  $5 != ($3 in rating ? rating[$3] : 1500) { exit 1 }
  { rating[$3] = $6 }
  END { for (student in rating) print student FS rating[student] }' listed > ended
"$PROGRAM" show past | sort > expected
sort ended | cmp expected -
