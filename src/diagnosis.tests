import ./samples { drawing_with, plain_drawing }

// Without `contacts`, every wire is NO.
fn verdicts(evidence: [Evidence], at_rest: [Level], contacts: Str = "") -> List<Verdict> {
  drawing = if contacts.is_empty() { plain_drawing(at_rest.size) } else { drawing_with(contacts) }
  Findings { drawing, evidence: copy evidence, at_rest: copy at_rest }.verdicts()
}

test "names each kind of fault" {
  expect verdicts([:confirmed([]), :confirmed([1]), :cleared], [:off, :off, :off])
    == [:faulty([:open]), :good, :good]
  expect verdicts([:confirmed([1]), :confirmed([0])], [:off, :off])
    == [:faulty([:swapped([1])]), :faulty([:swapped([0])])]
  expect verdicts([:confirmed([0, 1]), :confirmed([0, 1])], [:off, :off])
    == [:faulty([:bridged([0, 1])]), :faulty([:bridged([0, 1])])]
  expect verdicts([:confirmed([0])], [:on]) == [:faulty([:inverted(0)])]
}

test "an input that's always on is stuck on, whatever its contact, and even if another flickers" {
  expect verdicts([:confirmed([])], [:on], each("NO", "NC")) == [:faulty([:stuck_on])]
  expect verdicts([:confirmed([]), :pending], [:on, :flickering])[0] == :faulty([:stuck_on])
}

test "a wire can have several faults" {
  expect verdicts([:confirmed([1]), :confirmed([0])], [:off, :on])
    == [:faulty([:swapped([1]), :inverted(1)]), :faulty([:swapped([0])])]
  expect verdicts([:confirmed([1]), :confirmed([1])], [:off, :off])
    == [:faulty([:swapped([1]), :shares_input([1])]), :faulty([:shares_input([0])])]
}

test "in a bridge, an inverted input is listed once" {
  expect verdicts([:confirmed([0, 1]), :confirmed([0, 1])], [:off, :on])
    == [:faulty([:bridged([0, 1])]), :faulty([:bridged([0, 1]), :inverted(1)])]
  expect verdicts([:confirmed([0, 1]), :confirmed([])], [:off, :on])
    == [:faulty([:bridged([0, 1]), :inverted(1)]), :faulty([:stuck_on])]
}

test "without a retest, a suspect wire is neither good nor faulty" {
  expect verdicts([:pending, :cleared, :inconsistent, :over_limit], [:off, :on, :off, :off]) == [
    :untested(:unfinished),
    :untested(:unfinished),
    :untested(:inconsistent),
    :untested(:over_limit),
  ]
}

test "a flickering input is no evidence of a fault" {
  expect verdicts([:confirmed([])], [:flickering]) == [:untested(:flickering)]
  expect verdicts([:confirmed([0, 1]), :cleared], [:off, :flickering])
    == [:untested(:unfinished), :untested(:flickering)]
  expect verdicts([:confirmed([1]), :confirmed([1])], [:flickering, :off])
    == [:faulty([:strays([1]), :shares_input([1])]), :faulty([:shares_input([0])])]
}

test "a retest that moves a cleared input makes its wire a suspect" {
  drawing = plain_drawing(2)
  var evidence: List<Evidence> = [:cleared, :pending]
  expect next_suspect(drawing, evidence, [:off, :off], []) == 1
  add_retest(drawing, edit evidence, 1, :confirmed([0, 1]))
  expect next_suspect(drawing, evidence, [:off, :off], []) == 0
  add_retest(drawing, edit evidence, 0, :confirmed([0]))
  expect next_suspect(drawing, evidence, [:off, :off], []) is none
  expect next_suspect(drawing, evidence, [:flickering, :off], []) == 0
}

test "an NC wire's input has to be on at rest" {
  expect verdicts([:cleared, :confirmed([1])], [:on, :on], "NC NC") == [:good, :good]
  expect verdicts([:cleared, :confirmed([1]), :confirmed([])], [:off, :off, :off], "NC NC NC")
    == [:untested(:unfinished), :faulty([:inverted(1)]), :faulty([:open])]
}

test "an input is inverted for the contact of the wire that reaches it" {
  expect verdicts([:confirmed([1]), :confirmed([0])], [:on, :off], "NO NC")
    == [:faulty([:swapped([1])]), :faulty([:swapped([0])])]
  expect verdicts([:confirmed([1]), :confirmed([0])], [:off, :off], "NO NC")
    == [:faulty([:swapped([1])]), :faulty([:swapped([0]), :inverted(0)])]
}

test "an inversion isn't left to a wire that wouldn't list it" {
  expect verdicts([:confirmed([0, 1]), :confirmed([0, 1])], [:off, :on], "NO NC")
    == [:faulty([:bridged([0, 1]), :inverted(1)]), :faulty([:bridged([0, 1]), :inverted(0)])]
}

test "each of an output's own inputs goes to its own wire" {
  expect verdicts([:confirmed([0, 1])], [:off, :on], "NO+NC") == [:good, :good]
  expect verdicts([:confirmed([0, 1])], [:off, :off], "NO+NC") == [:good, :faulty([:inverted(1)])]
  expect verdicts([:confirmed([1])], [:on, :off], "NO+NC")
    == [:faulty([:stuck_on]), :faulty([:inverted(1)])]
  expect verdicts([:confirmed([0])], [:off, :flickering], "NO+NC")
    == [:good, :untested(:flickering)]
}

test "an output's own inputs trade if both move the wrong way" {
  expect verdicts([:confirmed([0, 1])], [:on, :off], "NO+NC")
    == [:faulty([:swapped([1])]), :faulty([:swapped([0])])]
}

test "another input goes to the NO wire if it comes on, and to the NC wire if it goes off" {
  expect verdicts([:confirmed([0, 1, 2]), :over_limit], [:off, :on, :off], "NO+NC NC")[..2]
    == [:faulty([:bridged([0, 2])]), :good]
  expect verdicts([:confirmed([0, 1, 2]), :over_limit], [:on, :off, :on], "NC+NO NO")[..2]
    == [:faulty([:bridged([0, 2])]), :good]
}

test "a shared input names the other output, and not its wire" {
  expect verdicts([:confirmed([0, 1]), :confirmed([0, 2])], [:off, :on, :off], "NO+NC NO")
    == [:faulty([:shares_input([1])]), :good, :faulty([:bridged([0, 2])])]
}

test "a run passes if every wire is good or left out, and no input flickers" {
  expect passes([:good, :left_out], [:off, :on])
  expect not passes([:good, :left_out], [:off, :flickering])
  expect not passes([:good, each(:faulty([:open]), :untested(:over_limit))], [:off, :off])
}
