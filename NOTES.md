# Notes

## Rules that must always hold
1. Outputs that I declared incompatible are never on together.
2. The outputs that are on never draw more than my limit.
3. Every output is commanded off when the run ends, even if I interrupt it. Once I have, no further
   pulse begins, however large the drawing.
4. I'm never sent to repair a wire unless a retest of its output alone confirmed the fault.
5. A wire that's miswired, or that couldn't be tested, is never reported as good.
6. Every output that can be switched, and isn't left out, has its own pattern, which no mix of other
   outputs can imitate.
7. While an output may be welded, nothing incompatible with it is commanded on.
8. A wire is never good unless its input rests at its drawn level, and follows its own output.
9. With `--only`, an output that I didn't name is never commanded on.
10. The summary counts every wire of the drawing exactly once.
11. A drawing with any of the slips that README.md lists is refused, and nothing is switched.
12. A recheck never exits with 0 if it found any input flickering too much to read.

## Other rules
- An output may be welded if any of its inputs is steadily at the wrong level before anything is
  switched, even if that input flickers later. That ends for good once a retest of it alone confirms
  that it moves an input which is steady at the time. It adds nothing to the current while it's off.
- An output that may be welded, and has incompatible outputs, is retested before the rounds, so that
  those it frees can take part in them. Two such outputs that are incompatible are never switched.
- A left-out output that may be welded can't be retested, so it holds back the named outputs that
  are incompatible with it. It's listed after "May be welded" even if it holds back none, which
  doesn't change the exit code.
- A recheck still watches every input, so it first waits for the slowest relay of the whole drawing
  to drop out. A named wire's faults can name left-out inputs, and one that doesn't return to rest
  stops the run.
- A named wire that's bridged to a left-out input that flickers reads just like a sound one. It's
  counted as good despite rule 5, and the recheck names that input.
- A wire that's held back is untested, and names its incompatible outputs that may still be welded.
  If it's over the limit, that's the only reason given.
- An output with two wires shares out the inputs that its retest moves. Each of its own goes to its
  own wire, unless both move the wrong way: then they trade, and both wires are swapped. Any other
  goes to the NO wire if it comes on, and to the NC wire if it goes off.
- An input is inverted if it moves the wrong way for the contact of the wire that reaches it.
- A plan of fewer than six rounds is repeated, so that flicker is unlikely to imitate a pattern.
- The outputs stay on until two readings in a row agree, or for eight readings. The last one counts.
- A retest confirms an answer when two pulses in a row agree. After four without that, the wire is
  listed as untested.
- A suspect that answers as drawn in its retest is good, even if it was too slow for the rounds.
  But a wire is never good once its input has answered a pulse that its output wasn't in, or has
  failed to return to rest. It's untested, unless a retest names its fault.
- After each pulse, everything stays off for as long as it was on, and then until the inputs are
  back at rest. If one isn't after 2 more seconds, the run stops, since a relay may be stuck on.
- If a round leaves one of its own inputs silent or flickering, all of its relays count as closed
  for those 2 seconds. So does the relay of a retest that moves no steady input. Only outputs that
  can't be on with them have to wait, and so does the retest of an NC wire whose input is on at
  rest, since a bridge would let them change its answer.
- An input that's unsteady in four windows of 16 samples in a row is ignored from then on, and so
  are its earlier answers. So is one whose three readings at rest don't agree. Its wire is untested,
  unless its output is seen to reach another input.
- An input that starts to flicker before it's back at rest is watched to the end of that wait. It
  stops the run if it has been read as moved ten times, and not at rest since.
- While any input flickers, a wire that would be open is listed as "open or swapped", since it may
  land on the flickering one.
- A run that ends before the rounds have been run and compared with the drawing leaves every wire
  untested that isn't left out.
- A wire that moves nothing is "stuck on" if its input is steadily on at rest, whatever its contact.
- The report follows the drawing's order, and an output's place is that of its first row. A swap or
  a bridge has a line for each of its wires. An inverted input in a bridge is listed under its own
  wire alone, if that wire finds it inverted too.
- A drawing may have other columns, which are ignored. It's refused if it has no wires, repeats a
  heading or an input, or makes an output incompatible with itself or with an unknown one. So is one
  with an unknown contact, or with two rows for an output that have the same kind of contact, or
  that differ in `current_ma` or `settle_ms`.
