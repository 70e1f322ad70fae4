#!/bin/sh
# A second signal comes while the report is waiting for its reader, who still gets all of it.
set -e
ulimit -c 0  # QUIT and XCPU would dump core.

# Long names make the report too big for a pipe to hold.
awk 'BEGIN {
  print "output,input,current_ma,settle_ms,never_with"
  for (n = 1; n <= 1000; n++) printf "Q%01000d,I%01000d,10,1000,\n", n, n
}' > drawing.csv

# The inner timeout passes the outer one's signal on.
interrupt_twice() {
  timeout --foreground --signal "$2" 2.5 timeout --foreground --signal "$1" 2 \
    "$PROGRAM" drawing.csv --limit-ma 400 | { sleep 3; cat; } > report
  tail -n 1 report | grep -qx '1,000 wires: 0 good, 0 to repair, 1,000 untested.' || {
    echo "$1 and then $2 lost the report"
    exit 1
  }
}

interrupt_twice QUIT QUIT
