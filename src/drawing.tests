const heading = "output,input,current_ma,settle_ms,never_with\n"

fn refusal(text: Str) -> Text {
  _ = parse(text) catch e { return "{e}" }
  "accepted"
}

test "reads each wire, with incompatible outputs from any line" {
  parsed = parse(heading + "Q0, I0 ,120,15,Q2 Q1\r\n\nQ1,I1,0,0,\nQ2,I2,5,80,Q1")
  expect parsed.wires == List.filled_by(3, n => Wire { output: n, input: "I{n}" })
  expect parsed.outputs == [
    Output { name: "Q0", current: 120, settle: 15ms, never_with: Set.of([1, 2]) },
    Output { name: "Q1", current: 0, settle: 0ms },
    Output { name: "Q2", current: 5, settle: 80ms, never_with: Set.of([1]) },
  ]
}

test "refuses a drawing that contradicts itself" {
  expect refusal("") == "line 1: the drawing has no wires"
  expect refusal(heading) == "line 1: the drawing has no wires"
  expect refusal(heading + "Q0,I0,1,1,\nQ0,I1,1,1,") == "line 3: output Q0 is drawn twice"
  expect refusal(heading + "Q0,I0,1,1,\nQ1,I0,1,1,") == "line 3: input I0 is drawn twice"
  expect refusal(heading + "Q0,I0,1,1,Q9") == "line 2: there's no output Q9"
  expect refusal(heading + "Q0,I0,1,1,Q0") == "line 2: Q0 is incompatible with itself"
}

test "refuses a bad cell, and names its column" {
  expect refusal(heading + "Q0,I0,-1,1,").contains("current_ma")
  expect refusal(heading + "Q0,I0,,1,").contains("current_ma")
  expect refusal(heading + "Q0,I0,1,soon,").contains("settle_ms")
  expect refusal(heading + "Q 0,I0,1,1,").contains("output")
  expect refusal(heading + "Q0,,1,1,").contains("input")
}

test "an incompatibility isn't lost to a misspelled heading or a stray comma" {
  expect refusal("output,input,current_ma,settle_ms,neverwith\nQ0,I0,1,1,").contains("never_with")
  expect refusal(heading + "Q0,I0,1,1,Q1,Q2\nQ1,I1,1,1,\nQ2,I2,1,1,").contains("line 2")
}

const contact_heading = "output,input,current_ma,settle_ms,never_with,contact\n"

test "a contact is NO or NC in any letter case, and NO if it's blank" {
  rows = "Q0,I0,1,1,,NO\nQ1,I1,1,1,, nC \nQ2,I2,1,1,,\nQ3,I3,1,1,, \nQ4,I4,1,1,,no"
  expect parse(contact_heading + rows).wires.map(wire => wire.contact.label).join(" ")
    == "NO NC NO NO NO"
  expect refusal(contact_heading + "Q0,I0,1,1,,{each("N", "N C", "NO NC", "closed")}")
    == "line 2: the contact of output Q0 has to be NO or NC"
}

test "an output's two rows can be anywhere, and both rows' incompatibilities apply" {
  parsed = parse(contact_heading + "K1,X1,5,8,K2,NC\nK2,X2,1,1,,\nK3,X3,1,1,,\nK1,X4,5,8,K3,")
  expect parsed.outputs.map(output => output.name).join(" ") == "K1 K2 K3"
  expect parsed.outputs[0]
    == Output { name: "K1", current: 5, settle: 8ms, never_with: Set.of([1, 2]) }
  expect parsed.wires.map(wire => "{wire.output} {wire.input} {wire.contact.label}").join(", ")
    == "0 X1 NC, 1 X2 NO, 2 X3 NO, 0 X4 NO"
}

test "refuses an output whose rows don't fit together" {
  first = contact_heading + "K1,X1,5,8,,NO\n"
  expect refusal(first + "K1,X2,5,8,,") == "line 3: output K1 is drawn twice"
  expect refusal(first + "K1,X2,5,8,,no") == "line 3: output K1 is drawn twice as NO"
  expect refusal(first + "K1,X2,5,8,,NC\nK1,X3,5,8,,NC") == "line 4: output K1 is drawn twice as NC"
  expect refusal(first + "K1,X2,6,8,,NC") == "line 3: the rows of output K1 differ in current_ma"
  expect refusal(first + "K1,X2,5,9,,NC") == "line 3: the rows of output K1 differ in settle_ms"
  expect refusal(first + "K1,X1,5,8,,NC") == "line 3: input X1 is drawn twice"
  expect refusal(first + "K1,X2,5,8,K1,NC") == "line 3: K1 is incompatible with itself"
}

// A list for each rank of mistake. Each mistake has two rows that make it, and part of its message.
const ranked_mistakes: List<List<(Text, Text)>> = [
  [("A1,X1,1,1,,\",\nA2,X2,1,1,,\",", "swallowed")],
  [("B1,X3,1,1,,,\nB2,X4,1,soon,,,", "settle_ms")],
  [
    ("C1,X5,1,1,,,\nC2,X6,1,1,,,shut", "has to be NO or NC"),
    ("D1,X7,1,1,,,\nD1,X8,1,1,,,", "output D1 is drawn twice"),
    ("E1,X9,1,1,,,\nE1,X10,2,1,,,NC", "differ in current_ma"),
    ("F1,X11,1,1,,,\nF2,X11,1,1,,,", "input X11 is drawn twice"),
  ],
  [
    ("G1,X12,1,1,,,\nG2,X13,1,1,G2,,", "incompatible with itself"),
    ("H1,X14,1,1,,,\nH2,X15,1,1,H3,,", "there's no output H3"),
    ("I1,X16,1,1,,,\nI2,X17,1,1,I1,I1,", "a comma may have cut"),
  ],
]

const full_heading = "output,input,current_ma,settle_ms,never_with,note,contact\n"

test "of two mistakes, that of the earlier rank is reported, or else that on the earlier line" {
  (upper_rank, lower_rank) = (each(0..4), each(0..4))
  (upper, lower) = (each(ranked_mistakes[upper_rank]), each(ranked_mistakes[lower_rank]))
  if upper == lower { return }

  reported = if upper_rank <= lower_rank { upper } else { lower }
  expect refusal("{full_heading}{upper.0}\n{lower.0}").contains(reported.1)
}

test "of several mistakes in one row, the same one is always reported" {
  first = full_heading + "K1,X1,5,8,,,NO\nK2,X2,5,8,,,\n"
  expect refusal(first + "K1,X1,6,9,K1,K2,shut").contains("has to be NO or NC")
  expect refusal(first + "K1,X1,6,9,K1,K2,NO").contains("output K1 is drawn twice")
  expect refusal(first + "K1,X1,6,9,K1,K2,NC").contains("differ in current_ma")
  expect refusal(first + "K1,X1,5,9,K1,K2,NC").contains("differ in settle_ms")
  expect refusal(first + "K1,X1,5,8,K1,K2,NC").contains("input X1 is drawn twice")
  expect refusal(first + "K1,X3,5,8,K1,K2,NC").contains("incompatible with itself")
  expect refusal(first + "K1,X3,5,8,K9,K2,NC").contains("there's no output K9")
}

test "a heading's slip is reported after a swallowed row, and before any other mistake" {
  slipped = full_heading.replace("contact", "Contact")
  expect refusal(slipped + ranked_mistakes[0][0].0).contains("swallowed")
  expect refusal(slipped + each("", ranked_mistakes[1][0].0)).contains("the heading Contact")
}
