#!/bin/sh
# Tries the built program, $PROGRAM, in an empty folder.
set -eu

# Runs the program, saves what it prints in the files out and err, and checks its exit code.
expect_exit() {
  expected_code=$1
  shift
  code=0
  "$PROGRAM" "$@" > out 2> err || code=$?
  if [ "$code" != "$expected_code" ]; then
    echo "$*: expected exit code $expected_code, but got $code: $(cat err)"
    exit 1
  fi
}

expect_text() {
  grep -qF -- "$2" "$1" || { echo "expected '$2' in $1, but got: $(cat "$1")"; exit 1; }
}

expect_exit 0 --help
expect_text out usage

expect_exit 0 move --on 2021-01-01 --in Anna=1 --in Jürgen=2
expect_exit 1 move --out Dora
expect_text err "Dora doesn't live here"

expect_exit 0 buy Waschmaschine 487,00 --paid-by JÜRGEN --lasts 4y --on 2021-01-01
expect_text out 'Anna pays Jürgen 243.50 €'
expect_exit 0 paid 2
expect_exit 0 move --on 2021-10-28 --out Anna --in Emil=1
expect_text out 'Emil pays Anna 193.50 €'

# With no --on, the day is today in the machine's own time zone.
export TZ=XXX-14
before=$(date +%F)
expect_exit 0 shares
grep -qE "^Rooms on ($before|$(date +%F))$" out

# Twenty people record at once, and no entry is lost.
for number in $(seq 20); do
  "$PROGRAM" buy "chair $number" 10 --paid-by Emil --on 2022-01-01 > /dev/null &
done
wait
expect_exit 0 log
[ "$(grep -c chair out)" = 20 ]
