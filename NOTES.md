# Notes

## Open questions
- Can a drawing have normally closed contacts, or several outputs for one input? For now each output
  has one input of its own, which is off at rest. A normally closed contact is reported as inverted.
- Can a bridge feed another output's load? For now a bridge only joins signals, so the rules on
  incompatible outputs and on current are about the outputs that the worker switches.
- Should an input that's on before anything is switched stop the run? It could be a welded relay,
  but an inverted wire looks the same at rest, so for now the run goes on.

## Rules that must always hold
1. Outputs that I declared incompatible are never on together.
2. The outputs that are on never draw more than my limit.
3. Every output is commanded off when the run ends, even if I interrupt it.
4. I'm never sent to repair a wire unless a retest of its output alone confirmed the fault.
5. A wire that's miswired, or that couldn't be tested, is never reported as good.
6. Every output that can be switched has its own pattern, which no mix of other outputs can imitate.
