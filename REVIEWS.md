# Reviews

## 2027-01-08, of 93d68e5 (after `--only`)

**Tried,** all with the built program:
- 3,500 random cabinets of 2 to 9 outputs, with up to five defects of every kind, about half of them
  as rechecks. A separate model judged each report, exit code and trace. None switched a left-out
  output, miscounted a wire or panicked. What else it flagged is under "For the owner".
- Odd files and options: byte-order marks, CR LF, stray quotes and commas, short rows, huge currents,
  pipes, names such as `--help` and `A=1`, and a full, closed or stalled output.
- Every signal during a recheck's pulse, and Ctrl-C at many moments on 900 to 30,000 wires.
- Times on 400, 900 and 20,000 wires. README.md's 60 rounds and 11 seconds hold.

### Bug: on a very large drawing, an early Ctrl-C loses the report, and can leave outputs on
Make 20,000 sound wires, and press Ctrl-C once, before "coded rounds to run" appears. That took
about 10 seconds here.

    awk 'BEGIN { print "output,input,current_ma,settle_ms,never_with"
      for (n = 1; n <= 20000; n++) print "Q" n ",I" n ",50,10," }' > tmp/big.csv
    tmp/main tmp/big.csv --limit-ma 2000 --trace

**Right:** it stops, with every output commanded off (SPEC.md, and rule 3 of NOTES.md). It then
reports what it knows (README.md): `20,000 wires: 0 good, 0 to repair, 20,000 untested.` The spec
speaks of hundreds of wires, but nothing limits a drawing's size, and this one is accepted.

**Seen,** by how long before that line the signal came:

| Signal | What the program did |
|-|-|
| about 5 s before | It **switched the first round on, and ended with it on**, with no report or trace. The stack that it prints shows the worker at src/probe.stet:94, the wait just after `Rig.switch_on`. |
| earlier, such as 1 s after the start | It went on for 5 s, and ended with `stopped: the grace period after a signal ran out` and no report. Nothing had been switched. SIGTERM does the same. |
| later | It reported, but only after up to 5 s, and after switching the first round on and off again. That switching shows from 5,000 wires, at `--limit-ma 50`. |

The first row needs luck. I hit it in 4 of 40 runs, at limits of 2000 and 50, by signaling 0.3 s
later after each lost report, and 0.3 s earlier after each printed one. The others repeat at will.
With 900 or 3,000 wires, it stopped at once.

### For the owner
These follow the tickets or NOTES.md, so I don't count them as bugs, but each could hurt a user.
In 1 to 3, K1 has X1 (NO) and X2 (NC), and K2 has X3. In 4 to 8, FWD, REV and LAMP have X1, X2 and
X3, and FWD is never with REV. All draw 50 mA and settle in 10 ms, and the limit is 1000 mA.

Not in README.md's limits, or wider than it says:
1. **A bridged wire passes with no input inverted,** despite rule 5. With `swap K1/NO K2` and
   `bridge K1/NC K2`, K1 -> X2 is good, X1 is called inverted, and K2 open. It exits with 1. With
   six more outputs, K1 and K2 share two of K1's three rounds, and the wire still passes.
2. **A sound wire is listed for repair.** With `swap K1/NO K2` and `invert X3`, K1 -> X2 is
   "bridged", though the cabinet has no bridge. The inversion isn't listed.
3. **A whole check can exit with 0 for an open, bridged wire:** `open K1/NC`, `bridge K1/NO K1/NC`
   and `invert X2`. No reading could show it. README.md only says so of a swap.

Named in README.md, and seen:

4. **A hidden weld's rival is switched.** With `welded FWD` and `swap FWD REV`, REV is switched
   first, and the report mentions no weld. With `welded FWD`, `--only REV` switches REV and exits
   with 0 if there's also `open FWD`, `flicker X1 50` or `swap FWD LAMP`.
5. **A sticking relay overlaps its rival, with no warning:** `open FWD` with `sticky FWD 5000`, or
   `flicker X1 40` with `sticky FWD 60000`. In a random cabinet, 458 ms was enough when two NC
   wires were bridged.
6. **A recheck passes a bridged wire,** and exits with 0: `bridge FWD LAMP`, `flicker X3 50` and
   `--only FWD`. The report doesn't mention the flicker. This is the open question in NOTES.md.
7. **A sound, slow wire is called open:** `slow FWD 400`.
8. **Bridged rivals are both switched** in turn, with `bridge FWD REV`, since a bridge feeds no load.

Other surprises:

9. **Rechecking a slow valve can take longer than a whole check.** It's worked eight times, against
   three. With one 10-second valve among 400 wires, that's 171 s against 74 s. With eight 2-second
   valves, rechecking one takes 35 s, and the whole check 46 s.
10. **A heading `Contact` is silently ignored,** like any other column, so its NC wires count as NO.

## 2027-01-08, a second review of the same code (48b9810)

**No new bug found.** The one above is still open, and I didn't try it again.

**Tried,** all with the built program:
- 2,300 random runs on up to 642 wires, with up to 22 defects crowded onto a few wires, mixed
  currents and settle times, and relays at the very edge of the grace and of the 2 seconds. Of these,
  200 were suspended and resumed again and again, and 469 were interrupted at a random moment. A
  separate model judged the kinds of fault, the welds, the exit code, and which relays were closed
  together. It flagged five runs, all within README.md's limits: two like 14 below, and three where a
  bridge answered in a sticking relay's place, like 5 above.
- 540 runs on 200 wires, with 32 inputs flickering at 15% to 50%, on sound, open or welded wires.
  No sound wire was listed for repair, no open one passed, and no run stopped.
- Files through links, emptied during a run, doubled, in other encodings, with long rows, or with
  padded or repeated headings. Odd numbers, huge times, and options in other orders or given twice.
- Ctrl-Z, Ctrl-\ and Ctrl-S in a real terminal, `| tee`, and two different signals at once.
- Times with 32 open wires, with 200 wires all swapped or all bridged, and with 400 outputs that
  are all incompatible.

### For the owner
As above, these aren't counted as bugs. Unless it's said otherwise, outputs draw 50 mA and settle in
10 ms, and the limit is 1000 mA, or 2000 mA for 400 wires.

Not in README.md. In 11 and 12, the drawing has a last column `note`, and is valid CSV:

11. **Ditto marks in a note drop a wire, and the check exits with 0.** The rows `FWD,X1,50,10,,"` and
    `REV,X2,50,10,FWD,"` are read as one, with a note of two lines. Only the count shows it.
12. **A comma in `never_with` can drop a safety rule,** if the row also omits its note. With
    `FWD,X1,50,10,REV,BRAKE`, BRAKE is the note, and FWD and BRAKE are switched on together.
13. **The last of a repeated option wins, silently.** `--limit-ma 10 --limit-ma 1000` allows 1000 mA,
    and a second `--defects` replaces the first.

Named in README.md or NOTES.md, and seen:

14. **A sticking relay turns a swap and a bridge into "open".** A, K and B have X1, X2 (NC) and X3.
    With `bridge A K`, `swap K B` and `sticky A 1500`, K is called open and maybe welded, and no
    bridge is listed. Without the last line, K is swapped and bridged.
15. **A bridge of two NC wires hides a weld, and its rival is switched.** FWD and REV are NC and
    incompatible. With `bridge FWD REV`, and `welded FWD` or `sticky FWD 60000`, REV is switched four
    times while FWD is closed. Both wires are listed, but with no "May be welded" or "Stopped".
16. **Flicker needn't be heavy to hide a fault.** A welded output's rival wasn't held back in 1 of
    960 cases at 20%, in 9% of them at 25%, and in 26% at 30%. The recheck in 6 exits with 0 in 37 of
    50 runs at 25%, and in none at 20% (with graces of 200 to 400 ms).
17. **Flicker can pass for a weld.** With 32 sound wires flickering at 50%, 3 of 30 runs said "May be
    welded", and left that output's rival untested.
18. **One sticking relay costs the whole report.** `sticky Q400 3000` leaves all 400 wires untested.
    To check the rest, you'd have to name the other 399 with `--only`, or edit the drawing.

Slow, though they follow the design:

19. **A wide bridge has most of the cabinet retested.** Bridging every 37th of 400 wires, ten in all,
    makes 220 retests and takes 266 s. At 20,000 mA, it's 336 and 403 s. Ten neighbors take 18 s.
20. **The order of the rows changes the time.** Eight 2-second valves among 400 wires take 41 s as
    the first eight rows, and 73 s as every 50th. With no valves, it's 7 s.
