#!/bin/sh
# Interrupts the built program with real signals.
set -e
. "$(dirname "$0")/common.sh"

write_faulty_cabinet
ulimit -c 0  # QUIT and XCPU would dump core.
for signal in INT TERM HUP QUIT XCPU USR1 USR2 ALRM RTMIN TSTP; do
  code=0
  timeout --foreground --preserve-status --kill-after 20 --signal "$signal" 2 \
    "$PROGRAM" $arguments > report 2> trace || code=$?
  test "$(kill -l "$code")" = "$signal"
  audit_trace
  grep -qx 'Interrupted.' report
done
