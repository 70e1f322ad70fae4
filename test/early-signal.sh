#!/bin/bash
# One signal comes while the built program is busy between pulses. It begins no further pulse,
# commands everything off, and reports.
set -e

sound_drawing() {
  echo output,input,current_ma,settle_ms,never_with
  seq "$1" | sed 's/.*/Q&,I&,50,10,/'
}

# A job in the background would otherwise ignore INT and QUIT.
wirecheck() { exec env --default-signal "$PROGRAM" drawing.csv --trace "$@" > report; }

# Waits for the job that `pid` names, which was sent this signal.
expect_report() {
  local signal=$1 wires=$2 code=0
  wait "$pid" || code=$?
  diff - <(tail -n 2 report) <<END
Interrupted.
$wires wires: 0 good, 0 to repair, $wires untested.
END
  test "$(kill -l "$code")" = "$signal"
  tail -n 1 trace | grep -q ' ms: all off$'
}

expect_no_pulse() {
  if grep ' ms: on ' trace; then
    echo "a pulse began after $1"
    exit 1
  fi
}

# These plans take 10 seconds or so.
interrupt_planning() {
  local signal=$1 wires=$2 limit=$3
  sound_drawing "${wires/,/}" > drawing.csv
  wirecheck --limit-ma "$limit" 2> trace & pid=$!
  sleep 2
  kill -s "$signal" "$pid"
  expect_report "$signal" "$wires"
  expect_no_pulse "$signal"
}

interrupt_planning INT 20,000 2000
interrupt_planning INT 40,000 50
