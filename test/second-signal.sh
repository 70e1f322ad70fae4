#!/bin/bash
# A second signal comes while the report is waiting for its reader, who still gets all of it.
set -e
ulimit -c 0  # QUIT and XCPU would dump core.

# Long names make the report too big for a pipe to hold.
awk 'BEGIN {
  print "output,input,current_ma,settle_ms,never_with"
  for (n = 1; n <= 1000; n++) printf "Q%01000d,I%01000d,10,100,\n", n, n
}' > drawing.csv
mkfifo report progress

interrupt_twice() {
  # A job in the background would otherwise ignore INT and QUIT.
  env --default-signal "$PROGRAM" drawing.csv --limit-ma 400 > report 2> progress &
  exec 3< report 4< progress
  read -r -u 4 _  # The run has begun.
  kill -s "$1" $!
  read -r -u 3 _  # So has the report.
  kill -s "$2" $!
  sleep 0.1
  summary=$(tail -n 1 <&3)
  wait $! || true
  exec 3<&- 4<&-
  test "$summary" = '1,000 wires: 0 good, 0 to repair, 1,000 untested.' || {
    echo "$1 and then $2 lost the report"
    exit 1
  }
}

# A second INT is left out, since Ctrl-C is meant to end a program that's slow to stop.
for first in INT TERM HUP QUIT XCPU USR1 TSTP; do
  for second in TERM HUP QUIT XCPU USR1 TSTP; do interrupt_twice "$first" "$second"; done
done
