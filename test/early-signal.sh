#!/bin/bash
# One signal comes while the built program is busy or blocked between pulses. It begins no further
# pulse, commands everything off, and reports. A simulation can't show this, since it gives that
# work no time.
set -e

sound_drawing() {
  echo output,input,current_ma,settle_ms,never_with
  seq "$1" | sed 's/.*/Q&,I&,50,10,/'
}

# A job in the background would otherwise ignore INT.
wirecheck() { exec env --default-signal "$PROGRAM" drawing.csv --trace "$@" > report; }

# Waits for the latest job, which was sent this signal.
expect_report() {
  local signal=$1 summary=$2 code=0
  wait $! || code=$?
  test "$(grep -v '^May be welded' report | tail -n 2)" = "Interrupted."$'\n'"$summary" || {
    echo "$signal didn't give the report of $summary"
    exit 1
  }

  test "$(kill -l "$code")" = "$signal"
  tail -n 1 trace | grep -q ' ms: all off$'
}

expect_no_pulse() {
  if grep ' ms: on '; then
    echo "that pulse began after the signal"
    exit 1
  fi
}

# Each of these plans takes 10 seconds or more.
interrupt_planning() {
  local signal=$1 wires=$2 summary=$3
  shift 3
  sound_drawing "$wires" > drawing.csv
  wirecheck "$@" 2> trace &
  sleep 2
  kill -s "$signal" $!
  expect_report "$signal" "$summary"
  expect_no_pulse < trace
}

# Every output but RIVAL may be welded. Once Q1 has been retested, the planner and then the report
# have to find what each of the others holds back.
interrupt_among_welds() {
  { sound_drawing 39999; echo RIVAL,X,50,10,Q1; } > drawing.csv
  seq 39999 | sed 's/^/invert I/' > defects
  : > trace
  wirecheck --limit-ma 2000 --defects defects 2> trace &
  until test -s trace; do kill -0 $!; sleep 0.1; done
  sleep 2
  kill -s INT $!
  expect_report INT '40,000 wires: 0 good, 0 to repair, 40,000 untested.'
  grep -v ' ms: on Q1$' trace | expect_no_pulse
}

# The line of progress before the first pulse is held up by a full pipe, as it would be by Ctrl-S.
interrupt_progress() {
  local signal=$1 defect=$2
  { sound_drawing 1; echo RIVAL,X,50,10,Q1; } > drawing.csv
  echo "$defect" > defects
  exec 3<> progress 4< progress
  yes '' | dd of=progress bs=1 oflag=nonblock 2> /dev/null || true
  wirecheck --limit-ma 100 --defects defects 2> progress &
  sleep 1
  kill -s "$signal" $!
  sleep 0.1
  exec 3>&-
  cat <&4 > trace
  exec 4<&-
  expect_report "$signal" '2 wires: 0 good, 0 to repair, 2 untested.'
  expect_no_pulse < trace
}

mkfifo progress
interrupt_planning INT 20000 '20,000 wires: 0 good, 0 to repair, 20,000 untested.' --limit-ma 2000
for signal in INT TERM TSTP; do
  interrupt_planning $signal 40000 '40,000 wires: 0 good, 0 to repair, 40,000 untested.' \
    --limit-ma 50
  interrupt_progress $signal ''
  interrupt_progress $signal 'invert I1'
done

interrupt_planning INT 40000 \
  '40,000 wires: 0 good, 0 to repair, 30,000 untested, 10,000 left out.' \
  --limit-ma 50 $(seq -f '--only=Q%.0f' 10001 40000)
interrupt_among_welds
