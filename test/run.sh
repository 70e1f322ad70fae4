#!/bin/sh
# Runs the built program on 600 wires in real time, and audits the commands that the rig received.
set -e

limit=5000
awk 'BEGIN {
  print "output,input,current_ma,settle_ms,never_with"
  for (n = 1; n <= 600; n++)
    print "Q" n ",I" n "," 20 + n % 7 * 10 "," (n % 100 ? 5 : 60) "," (n % 2 ? "Q" n + 1 : "")
}' > drawing.csv

cat > defects <<END
open Q17
swap Q101 Q102
invert I250
bridge Q333 Q590
slow Q401 120
sticky Q420 300
flicker I450 5
flicker I500 50
END

# Each round starts from all off, keeps to the limit and has no incompatible pair, and the last
# command is all off.
audit_trace() {
  awk -F '[, ]+' -v limit="$limit" '
    function refuse(why) { print why ": " $0; is_bad = 1 }
    NR == FNR { current[$1] = $3; rival[$1] = $5; next }
    $2 == "ms:" && $3 == "all" { is_on = 0 }
    $2 == "ms:" && $3 == "on" {
      if (is_on) refuse("earlier outputs are still on")
      is_on = 1; rounds++; total = 0; split("", live)
      for (i = 4; i <= NF; i++) { live[$i] = 1; total += current[$i] }
      if (total > limit) refuse("over the limit")
      for (output in live) if (rival[output] in live) refuse("incompatible")
    }
    END {
      if (!rounds) refuse("nothing was switched")
      if (is_on) refuse("outputs were left on")
      exit is_bad
    }' drawing.csv trace
}

set -- "$PROGRAM" drawing.csv --limit-ma "$limit" --defects defects --trace

code=0
"$@" > report 2> trace || code=$?
test "$code" = 1
audit_trace
diff - report <<END
Repairs
open or swapped  Q17 -> I17    no steady input answers
swapped          Q101 -> I101  reaches I102 instead
swapped          Q102 -> I102  reaches I101 instead
inverted         Q250 -> I250  I250 is on at rest, and goes off
bridged          Q333 -> I333  reaches I333, I590 together
bridged          Q590 -> I590  reaches I333, I590 together

Untested
Q500 -> I500  I500 flickers too much to read

600 wires: 593 good, 6 to repair, 1 untested.
END

ulimit -c 0  # QUIT and XCPU would dump core.
for signal in INT TERM HUP QUIT XCPU USR1 USR2 ALRM RTMIN TSTP; do
  code=0
  timeout --foreground --preserve-status --kill-after 20 --signal "$signal" 2 "$@" \
    > report 2> trace || code=$?
  test "$(kill -l "$code")" = "$signal"
  audit_trace
  grep -qx 'Interrupted.' report
done
