#!/bin/sh
# Corrects a large ledger with the built program, and compares it with one-thread replays of
# standings that awk has edited.
set -eu
. "$(dirname "$0")/helpers.sh"
export LC_ALL=C

make_standings

# Prints the standings without the winners of these rounds.
without_winners() {
  awk -v rounds=" $* " '!skip; { skip = $1 == "contest" && index(rounds, " " $4 " ") }' standings
}

# Prints the changes from one list of ratings to another.
changes() {
  sort "$1" > sorted_before
  sort "$2" > sorted_after
  join -t "$(printf '\t')" -a 1 -a 2 -e unrated -o 0,1.2,2.2 sorted_before sorted_after | awk '$2 != $3'
}

"$PROGRAM" rate standings --save ledger > original

# An old disqualification spreads, and the list has just the ratings that it changed.
"$PROGRAM" disqualify ledger "round 3" "$(winner_of 3)" > listed
without_winners 3 | "$PROGRAM" rate - --jobs 1 > expected
"$PROGRAM" show ledger | cmp expected -
test -s listed
changes original expected | cmp listed -

# Nothing comes after the last contest.
last=$((contests - 1))
"$PROGRAM" disqualify ledger "round $last" "$(winner_of $last)" > listed 2> summary
test "$(cat summary)" = "recomputed 1 of $contests contests"

# Three more at the same time are all kept.
pids=
for round in 9 50 120; do
  "$PROGRAM" disqualify ledger "round $round" "$(winner_of $round)" > /dev/null &
  pids="$pids $!"
done
for pid in $pids; do wait "$pid"; done
without_winners 3 9 50 120 $last | "$PROGRAM" rate - --jobs 1 > expected
"$PROGRAM" show ledger | cmp expected -

# The first standings pardon nobody, and so have nothing to change.
"$PROGRAM" correct ledger standings > listed 2> summary
test ! -s listed
{
  for round in 120 $last 3 50 9; do echo "kept out of round $round: $(winner_of $round)"; done
  echo "recomputed 0 of $contests contests"
} | cmp summary -

# Reinstating those five puts everything back, and then there's nothing left to change.
pardons=$(for round in 3 9 50 120 $last; do echo "--reinstate $(winner_of $round)"; done)
"$PROGRAM" correct $pardons ledger standings > listed
changes expected original | cmp listed -
"$PROGRAM" correct ledger standings > listed 2> summary
test ! -s listed
test "$(cat summary)" = "recomputed 0 of $contests contests"

# Prints the standings without this round.
without_round() { awk -v n="$1" '$1 == "contest" { found = $4 == n } !found' standings; }

# Replaces a round with the one in the file `fix`, and compares the list with that of fresh replays.
check_fix() {
  "$PROGRAM" correct ledger fix > listed
  without_round "$1" | cat - fix > fixed
  mv fixed standings
  mv original before
  "$PROGRAM" rate standings --jobs 1 > original
  changes before original | cmp listed -
}

# A hard link keeps the old contents, so the first of these writes the ledger afresh, with its patches.
ln ledger backup
cp original backed_up

# A round moves to a later date. Another gains students from other years. A third is turned upside down.
round 19 | sed '1s/ 2015-[0-9-]* / 2015-11-02 /' > fix
check_fix 19
{ round 40; round $last | awk 'NR > 1 && NR % 100 == 0 { print 7, $2 }'; } | awk '!seen[$2]++' > fix
check_fix 40
round 29 | awk 'NR > 1 { $1 = 100000 - $1 } 1' > fix
check_fix 29
"$PROGRAM" show ledger | cmp original -
"$PROGRAM" show backup | cmp backed_up -

# Of three renames to one name at the same time, just one succeeds. Whichever it is, the name puts that
# round before the other of its date.
pids=
for round in 9 39 59; do
  { ! "$PROGRAM" rename ledger "round $round" open > "listed$round" || echo "$round"; } >> renamed &
  pids="$pids $!"
done
for pid in $pids; do wait "$pid"; done
test "$(wc -l < renamed)" = 1
round=$(cat renamed)
sed "s/ round $round\$/ open/" standings | "$PROGRAM" rate - --jobs 1 > expected
"$PROGRAM" show ledger | cmp expected -
test -s "listed$round"
changes original expected | cmp "listed$round" -
