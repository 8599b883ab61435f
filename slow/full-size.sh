#!/bin/sh
# Runs the scripts of test/ at the size of a large judge: 2,000 contests, nearly a million students
# and 14 million entries. It takes a few minutes.
#
#     PROGRAM=$PWD/tmp/main slow/full-size.sh
set -eu
scripts=$(cd "$(dirname "$0")/../test" && pwd)
work=$(mktemp -d)
trap 'rm -rf "$work"' EXIT
cd "$work"

export CONTESTS=2000 STUDENTS=1000000
"$scripts/threads.sh"
"$scripts/corrections.sh"
"$scripts/past.sh"
echo passed
