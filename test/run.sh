#!/bin/sh
# Tests the output and exit codes of the built program, $PROGRAM. It runs in an empty folder.
set -eu

# Runs a command, saves what it prints in the files out and err, and checks its exit code.
expect_exit() {
  expected_code=$1
  shift
  code=0
  "$@" > out 2> err || code=$?
  if [ "$code" != "$expected_code" ]; then
    echo "$*: expected exit code $expected_code, but got $code: $(cat err)"
    exit 1
  fi
}

expect_text() {
  grep -qF -- "$2" "$1" || { echo "expected '$2' in $1, but got: $(cat "$1")"; exit 1; }
}

printf 'water sea 9000\njunction end\ncanal cut sea end 1080 100\nintake farm end\n' > net
printf '2027-04-01 intake farm 100\n2027-04-02 end\n' > day
expect_exit 0 "$PROGRAM" net day
expect_text out '2027-04-01T03:00:00Z,farm,100.0,100.0,3.0'
expect_text out '2027-04-01T04:00:00Z,farm,9000.0,9000.0,3.0'

expect_exit 1 "$PROGRAM" day net
expect_text err 'day:1: expected water, junction, canal, pump, intake or rule'

expect_exit 2 "$PROGRAM" net missing
expect_text err 'no such file or folder'

# README.md's rules keep the example's farms under their limits, with nothing left in doubt.
example=$(dirname "$0")/../example
cat "$example/polder.network" "$example/polder.rules" > ruled
expect_exit 0 "$PROGRAM" ruled "$example/dry-summer.schedule"
[ "$(grep -c 'never over' err)" = 3 ] && ! grep -q merging err || { cat err; exit 1; }
expect_text err 'flush: first on at 2027-07-12T06:05:00Z, 1498.9 hours in all, starts 6'

# Its drought order lets the salt reach the bulbs alone, unless it's lifted on 15 August.
sort -s -k1,1 "$example/dry-summer.schedule" "$example/drought.orders" > drought
expect_exit 0 "$PROGRAM" ruled drought
[ "$(grep -c 'never over' err)" = 2 ] && ! grep -q merging err || { cat err; exit 1; }
expect_text err 'bulbs: first over 500 mg/L at 2027-08-30T07:05:00Z, 40.9 hours in all'
expect_text err 'starts 7, suspended 1152.0 hours'
sed 's/09-01 resume/08-15 resume/' drought > lifted
expect_exit 0 "$PROGRAM" ruled lifted
[ "$(grep -c 'never over' err)" = 3 ] && ! grep -q merging err || { cat err; exit 1; }

# An order that's lifted as the season ends is sorted in after `end`.
echo '2027-10-01 resume flush' | sort -s -k1,1 drought - > late
expect_exit 0 "$PROGRAM" ruled late
expect_text err 'starts 7, suspended 1152.0 hours'

# One from before the season doesn't move its start.
echo '2027-03-01 suspend flush' | sort -s -k1,1 drought - > early
expect_exit 0 "$PROGRAM" ruled early
! grep -q ^2027-03 out || { echo "there are rows before the season"; exit 1; }
expect_text out '2027-04-02T00:00:00Z,bulbs,180.0,180.0,24.0'
expect_text err 'suspended 3672.0 hours'

# A wrong file isn't echoed.
head -c 30000000 /dev/zero | tr '\0' x > wrong
expect_exit 1 "$PROGRAM" net wrong
[ "$(wc -c < err)" -lt 100 ] || { echo "the error has $(wc -c < err) bytes"; exit 1; }
expect_text err 'wrong:1: the line is longer than 10,000 bytes'

# Nor is it held in memory: nearly all of it is left in the pipe.
for inputs in 'net -' '/dev/stdin day'; do
  cat wrong | {
    expect_exit 1 "$PROGRAM" $inputs
    [ "$(wc -c)" -gt 29800000 ] || { echo "$inputs: the rest of the line was read"; exit 1; }
  }
  expect_text err ':1: the line is longer than 10,000 bytes'
done

# Neither the rows nor the summary, which has the warnings, may be lost unnoticed.
expect_exit 2 sh -c '"$PROGRAM" net day > /dev/full'
expect_text err 'the disk is full'
expect_exit 2 sh -c 'trap "" XFSZ; ulimit -f 1; "$PROGRAM" net day --every 1m > rows'
expect_exit 2 sh -c '"$PROGRAM" net day 2> /dev/full'
expect_exit 2 sh -c '"$PROGRAM" net day 2>&-'

expect_exit 0 "$PROGRAM" --help
expect_text out usage
