#!/bin/sh
# Rechecks five of 600 wires with the built program, in real time.
set -e
. "$(dirname "$0")/common.sh"

write_faulty_cabinet

# Q250's input is inverted, and only a retest could tell that from a weld.
expect_repairs --only Q590 --only Q2 --only Q101 --only Q1 --only Q401 <<END
Repairs
swapped  Q101 -> I101  reaches I102 instead
bridged  Q590 -> I590  reaches I333, I590 together

Flickering, so a fault may be hidden: I500.
May be welded: Q250.
600 wires: 3 good, 2 to repair, 0 untested, 595 left out.
END

switched=$(grep ' ms: on ' trace | grep -o 'Q[0-9]*' | LC_ALL=C sort -u | paste -s -d ' ' -)
test "$switched" = 'Q1 Q101 Q2 Q401 Q590'
