# What the shell scripts here share. Each of them sources this file.

# Runs a command, saves what it prints in the files out and err, and checks its exit code.
expect_exit() {
  expected_code=$1
  shift
  code=0
  "$@" > out 2> err || code=$?
  if [ "$code" != "$expected_code" ]; then
    echo "$*: expected exit code $expected_code, but got $code: $(cat err)"
    exit 1
  fi
}

expect_text() {
  grep -qF -- "$2" "$1" || { echo "expected '$2' in $1, but got: $(cat "$1")"; exit 1; }
}

contests=${CONTESTS:-200}

# Writes a made-up history to the file `standings`. Its contests are "round 0", "round 1" and so on.
make_standings() {
  awk -v contests="$contests" -v students="${STUDENTS:-100000}" -v largest=30000 \
    -f "$(dirname "$0")/standings.awk" > standings
}

# Prints the round of those standings that has this number.
round() { awk -v n="$1" '$1 == "contest" { if (found) exit; found = $4 == n } found' standings; }

winner_of() { round "$1" | awk 'NR == 2 { print $2 }'; }
