// Which outputs may be on together.
import ./drawing { Milliamps, Output }

pub spec fn total_current(drawn: [Output], outputs: [Size]) -> Int {
  outputs.sum(output => drawn.get(output)?.current else 0)
}

// The two safety rules, as the spec gives them.
pub spec fn is_safe(drawn: [Output], limit: Int, outputs: [Size]) -> Bool {
  total_current(drawn, outputs) <= limit and every one in outputs {
    one < drawn.size
      and every other in outputs { one == other or not drawn[one].never_with.has(other) }
  }
}

pub fn can_switch(output: Output, limit: Milliamps) -> Bool { output.current <= limit }

// Either output declares that it's never on with the other. This is for claims, and is kept apart
// from the code below, so that one slip can't change both.
pub spec fn are_incompatible_spec(drawn: [Output], one: Size, other: Size) -> Bool {
  (one < drawn.size and drawn[one].never_with.has(other))
    or (other < drawn.size and drawn[other].never_with.has(one))
}

pub fn are_incompatible(drawn: [Output], one: Size, other: Size) -> Bool {
  claim result == are_incompatible_spec(drawn, one, other)

  drawn[one].never_with.has(other) or drawn[other].never_with.has(one)
}

pub fn can_join(drawn: [Output], limit: Milliamps, group: [Size], output: Size) -> Bool {
  claim if result and is_safe(drawn, limit, group) { is_safe(drawn, limit, group + [output]) }

  // Counting down from the limit can't overflow, however large the currents are.
  var spare = limit - drawn[output].current
  for member in group {
    if spare < 0 { return false }
    if are_incompatible(drawn, member, output) { return false }
    spare -= drawn[member].current
  }

  spare >= 0
}

// Whether `others` may be on along with `group`. An output that's in both counts once.
pub fn can_overlap(drawn: [Output], limit: Milliamps, group: [Size], others: [Size]) -> Bool {
  var together = copy group
  for output in others {
    if together.has(output) { continue }
    if not can_join(drawn, limit, together, output) { return false }
    together.push(output)
  }

  true
}
