# Reviews

## 2027-01-08, of 93d68e5 (after `--only`)

**Tried,** all with the built program:
- 3,500 random cabinets of 2 to 9 outputs, with up to five defects of every kind, about half of them
  as rechecks. A separate model judged each report, exit code and trace. None switched a left-out
  output, miscounted a wire or panicked. What else it flagged is under "For the owner".
- Odd files and options: byte-order marks, CR LF, stray quotes and commas, short rows, huge currents,
  pipes, names such as `--help` and `A=1`, and a full, closed or stalled output.
- Every signal during a recheck's pulse, and Ctrl-C at many moments on 900 to 30,000 wires.
- Times on 400, 900 and 20,000 wires. README.md's 60 rounds and 11 seconds hold.

### Bug: on a very large drawing, an early Ctrl-C loses the report, and can leave outputs on
Make 20,000 sound wires, and press Ctrl-C once, before "coded rounds to run" appears. That took
about 10 seconds here.

    awk 'BEGIN { print "output,input,current_ma,settle_ms,never_with"
      for (n = 1; n <= 20000; n++) print "Q" n ",I" n ",50,10," }' > tmp/big.csv
    tmp/main tmp/big.csv --limit-ma 2000 --trace

**Right:** it stops, with every output commanded off (SPEC.md, and rule 3 of NOTES.md). It then
reports what it knows (README.md): `20,000 wires: 0 good, 0 to repair, 20,000 untested.` The spec
speaks of hundreds of wires, but nothing limits a drawing's size, and this one is accepted.

**Seen,** by how long before that line the signal came:

| Signal | What the program did |
|-|-|
| about 5 s before | It **switched the first round on, and ended with it on**, with no report or trace. The stack that it prints shows the worker at src/probe.stet:94, the wait just after `Rig.switch_on`. |
| earlier, such as 1 s after the start | It went on for 5 s, and ended with `stopped: the grace period after a signal ran out` and no report. Nothing had been switched. SIGTERM does the same. |
| later | It reported, but only after up to 5 s, and after switching the first round on and off again. That switching shows from 5,000 wires, at `--limit-ma 50`. |

The first row needs luck. I hit it in 4 of 40 runs, at limits of 2000 and 50, by signaling 0.3 s
later after each lost report, and 0.3 s earlier after each printed one. The others repeat at will.
With 900 or 3,000 wires, it stopped at once.

### For the owner
These follow the tickets or NOTES.md, so I don't count them as bugs, but each could hurt a user.
In 1 to 3, K1 has X1 (NO) and X2 (NC), and K2 has X3. In 4 to 8, FWD, REV and LAMP have X1, X2 and
X3, and FWD is never with REV. All draw 50 mA and settle in 10 ms, and the limit is 1000 mA.

Not in README.md's limits, or wider than it says:
1. **A bridged wire passes with no input inverted,** despite rule 5. With `swap K1/NO K2` and
   `bridge K1/NC K2`, K1 -> X2 is good, X1 is called inverted, and K2 open. It exits with 1. With
   six more outputs, K1 and K2 share two of K1's three rounds, and the wire still passes.
2. **A sound wire is listed for repair.** With `swap K1/NO K2` and `invert X3`, K1 -> X2 is
   "bridged", though the cabinet has no bridge. The inversion isn't listed.
3. **A whole check can exit with 0 for an open, bridged wire:** `open K1/NC`, `bridge K1/NO K1/NC`
   and `invert X2`. No reading could show it. README.md only says so of a swap.

Named in README.md, and seen:

4. **A hidden weld's rival is switched.** With `welded FWD` and `swap FWD REV`, REV is switched
   first, and the report mentions no weld. With `welded FWD`, `--only REV` switches REV and exits
   with 0 if there's also `open FWD`, `flicker X1 50` or `swap FWD LAMP`.
5. **A sticking relay overlaps its rival, with no warning:** `open FWD` with `sticky FWD 5000`, or
   `flicker X1 40` with `sticky FWD 60000`. In a random cabinet, 458 ms was enough when two NC
   wires were bridged.
6. **A recheck passes a bridged wire,** and exits with 0: `bridge FWD LAMP`, `flicker X3 50` and
   `--only FWD`. The report doesn't mention the flicker. This is the open question in NOTES.md.
7. **A sound, slow wire is called open:** `slow FWD 400`.
8. **Bridged rivals are both switched** in turn, with `bridge FWD REV`, since a bridge feeds no load.

Other surprises:

9. **Rechecking a slow valve can take longer than a whole check.** It's worked eight times, against
   three. With one 10-second valve among 400 wires, that's 171 s against 74 s. With eight 2-second
   valves, rechecking one takes 35 s, and the whole check 46 s.
10. **A heading `Contact` is silently ignored,** like any other column, so its NC wires count as NO.
