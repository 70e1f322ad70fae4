# Notes

## Open questions
- Should one flickering input leave every wire untested? It can hide a bridge from any other wire,
  which then passes despite rule 5 if the flickering wire's own output isn't seen to reach it.
  For now the other wires are judged by the steady inputs, and the run doesn't exit with 0.
- Should a relay that no input shows be trusted to drop out? For now it's given 2 seconds. A welded
  one behind an open wire or heavy flicker then breaks rules 1 and 2, and so does a sticking one
  whose silence a bridge covers up. Never switching its rivals would leave many wires untested, and
  waiting after every round would take 900 wires from 11 seconds to over 2 minutes.
- Should a wire pass if it was silent in one pulse of its retest, and then answered twice? For now
  it does, though it may have a loose terminal.
- Should a silent wire get a longer pulse before it's called open? For now a sound wire whose relay
  is slower than the grace is listed as open.
- Can a drawing have normally closed contacts, or several outputs for one input? For now each output
  has one input of its own, which is off at rest. A normally closed contact is reported as inverted.
- Can a bridge feed another output's load? For now a bridge only joins signals, so the rules on
  incompatible outputs and on current are about the outputs that the worker switches.
- Should an input that's on before anything is switched stop the run? It could be a welded relay,
  but an inverted wire looks the same at rest, so for now the run goes on.

## Rules that must always hold
1. Outputs that I declared incompatible are never on together.
2. The outputs that are on never draw more than my limit.
3. Every output is commanded off when the run ends, even if I interrupt it.
4. I'm never sent to repair a wire unless a retest of its output alone confirmed the fault.
5. A wire that's miswired, or that couldn't be tested, is never reported as good.
6. Every output that can be switched has its own pattern, which no mix of other outputs can imitate.

## Other rules
- A plan of fewer than six rounds is repeated, so that flicker is unlikely to imitate a pattern.
- The outputs stay on until two readings in a row agree, or for eight readings. The last one counts.
- A retest confirms an answer when two pulses in a row agree. After four without that, the wire is
  listed as untested.
- A suspect that answers as drawn in its retest is good, even if it was too slow for the rounds.
  But a wire is never good once its input has answered a pulse that its output wasn't in, or has
  stuck on. It's untested, unless a retest names its fault.
- After each pulse, everything stays off for as long as it was on, and then until the inputs are
  back at rest. If one isn't after 2 more seconds, the run stops, since a relay may be stuck on.
- If a round leaves one of its own inputs silent or flickering, all of its relays count as closed for
  those 2 seconds. So does the relay of a retest that moves no steady input. Only outputs that
  can't be on with them have to wait.
- An input that's unsteady in four windows of 16 samples in a row is ignored from then on, and so
  are its earlier answers. So is one whose three readings at rest don't agree. Its wire is untested,
  unless its output is seen to reach another input.
- An input that starts to flicker before it's back at rest is watched to the end of that wait. It
  stops the run if it has been read as moved ten times, and not at rest since.
- While any input flickers, a wire that reaches no steady input is listed as "open or swapped", since
  it may land on the flickering one.
- A run that ends during the rounds leaves every wire untested.
- An input that's always on is reported as open. It's only inverted if an output turns it off.
- The report follows the drawing's order. A swap or a bridge has a line for each of its wires.
  An inverted input in a bridge is listed under its own wire, unless that wire doesn't reach it.
- A drawing may have other columns, which are ignored. It's refused if it has no wires, repeats a
  heading, an output or an input, or makes an output incompatible with itself or with an unknown one.
