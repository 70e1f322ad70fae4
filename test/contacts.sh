#!/bin/sh
# Runs the built program on 450 contactors, each with an NO and an NC wire, in real time.
set -e
. "$(dirname "$0")/common.sh"

awk 'BEGIN {
  print "output,input,current_ma,settle_ms,never_with,contact"
  for (n = 1; n <= 450; n++) print "K" n ",A" n ",100,5," (n % 2 ? "K" n + 1 : "") ",NO"
  for (n = 1; n <= 450; n++) print "K" n ",B" n ",100,5," (n % 2 ? "K" n + 1 : "") ",NC"
}' > drawing.csv

cat > defects <<END
welded K7
swap K100/NO K100/NC
open K201/NC
invert B450
END

expect_repairs <<END
Repairs
stuck on  K7 -> A7      A7 stays on
swapped   K100 -> A100  reaches B100 instead
open      K7 -> B7      no input answers
swapped   K100 -> B100  reaches A100 instead
open      K201 -> B201  no input answers
inverted  K450 -> B450  B450 is off at rest, and goes on

Untested
K8 -> A8  can't be on with K7
K8 -> B8  can't be on with K7

May be welded: K7.
900 wires: 892 good, 6 to repair, 2 untested.
END

if grep -qw K8 trace; then
  echo "K8 was switched, though K7 is welded"
  exit 1
fi
