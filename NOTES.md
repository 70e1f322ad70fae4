# Notes

## Rules that must always hold
README.md explains the terms, and its limits give each exception in full.

1. Outputs that I declared incompatible are never on together. So while an output may be welded,
   nothing incompatible with it is commanded on. The exception is a weld or a sticking relay that
   the inputs don't show.
2. The outputs that are on never draw more than my limit, with the same exception for a sticking
   relay. One that may be welded adds nothing while it's commanded off.
3. Every output is commanded off when the run ends, even if I interrupt it. Once I have, no further
   pulse begins, however large the drawing. The exceptions are a signal that can't be caught, and a
   pulse that begins in the same instant, which is switched off at once.
4. I'm never sent to repair a wire unless a retest of its output alone confirmed the fault. If the
   output has two wires and several faults meet on it, the wrong wire may be blamed.
5. A wire that's miswired, or that couldn't be tested, is never reported as good: its input has to
   rest at its drawn level, and follow its own output. The exception is a fault that the readings
   hide, such as faults that cancel, several that meet on an output with two wires, a loose
   terminal, or a bridge to an input that flickers. That's why no run, not even a recheck, exits
   with 0 if it found any input flickering too much to read.
6. With `--only`, an output that I didn't name is never commanded on.
7. Every other output that can be switched has its own pattern, which no mix of other outputs can
   imitate.
8. The summary counts every wire of the drawing exactly once.
9. A drawing with any of the slips that README.md lists is refused, and nothing is switched.

## Other rules
**The drawing**
- It's refused if it has no wires, repeats a heading or an input, or makes an output incompatible
  with itself or with an unknown one. So is one with an unknown contact, or with two rows for an
  output that have the same kind of contact, or that differ in `current_ma` or `settle_ms`.

**Pulses**
- Before it reads the inputs at rest, a run waits for the slowest relay of the whole drawing to drop
  out, even if that output is left out.
- A plan of fewer than six rounds is repeated, so that flicker is unlikely to imitate a pattern.
- The outputs stay on until two readings in a row agree, or for eight readings. The last one counts.
- After each pulse, everything stays off for as long as it was on, and then until the inputs are
  back at rest, including left-out ones. If one isn't after 2 more seconds, the run stops, since a
  relay may be stuck on. An input that starts to flicker in that wait only stops the run if, by the
  end of it, it has been read as moved ten times, and not at rest since.
- If a round leaves one of its own inputs silent or flickering, all of its relays count as closed
  for those 2 seconds. So does the relay of a retest that moves no steady input. Only outputs that
  can't be on with them have to wait, and so does the retest of an NC wire whose input is on at
  rest, since a bridge would let them change its answer.
- An input that's unsteady in four windows of 16 samples in a row is ignored from then on, and so
  are its earlier answers. So is one whose three readings at rest don't agree. Its wire is untested,
  unless its output is seen to reach another input.

**Welds**
- An output still may be welded if the input that showed it starts to flicker. Once a retest has
  freed it, by moving an input that's steady at the time, it's free for good.
- An output that may be welded, and has incompatible outputs, is retested before the rounds, so that
  those it frees can take part in them. Two such outputs that are incompatible are never switched.

**Verdicts**
- After four pulses of a retest with no two in a row that agree, the wire is untested.
- A wire whose input has answered a pulse that its output wasn't in, or has failed to return to
  rest, is untested, unless a retest names its fault.
- A run that ends before the rounds have been run and compared with the drawing leaves every wire
  untested that isn't left out.
- An output with two wires shares out the inputs that its retest moves. Each of its own goes to its
  own wire, unless both move the wrong way: then they trade, and both wires are swapped. Any other
  goes to the NO wire if it comes on, and to the NC wire if it goes off.
- An input is inverted if it moves the wrong way for the contact of the wire that reaches it. In a
  bridge, it's listed under its own wire alone, if that wire finds it inverted too.
- A wire that moves nothing is "stuck on" if its input is steadily on at rest, whatever its contact.

**The report**
- It follows the drawing's order, and an output's place is that of its first row. A swap or a bridge
  has a line for each of its wires that's checked, which can name left-out inputs.
- If a wire is both held back and over the limit, the limit is the only reason given.
- The line "Flickering, so a fault may be hidden" names only left-out inputs, and changes no verdict
  or count. It comes after any "Interrupted" or "Stopped" line, and before "May be welded".
