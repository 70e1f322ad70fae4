#!/bin/sh
# Runs the built program on 600 wires in real time, and audits the commands that the rig received.
set -e
. "$(dirname "$0")/common.sh"

write_faulty_cabinet
expect_repairs <<END
Repairs
open or swapped  Q17 -> I17    no steady input answers
swapped          Q101 -> I101  reaches I102 instead
swapped          Q102 -> I102  reaches I101 instead
inverted         Q250 -> I250  I250 is on at rest, and goes off
bridged          Q333 -> I333  reaches I333, I590 together
bridged          Q590 -> I590  reaches I333, I590 together

Untested
Q500 -> I500  I500 flickers too much to read

600 wires: 593 good, 6 to repair, 1 untested.
END
