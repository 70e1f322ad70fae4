// Which outputs may be on together.
import ./drawing { Milliamps, Wire }

pub spec fn total_current(wires: [Wire], outputs: [Size]) -> Int {
  outputs.sum(output => wires.get(output)?.current else 0)
}

// The two safety rules, as the spec gives them.
pub spec fn is_safe(wires: [Wire], limit: Int, outputs: [Size]) -> Bool {
  total_current(wires, outputs) <= limit and every one in outputs {
    one < wires.size
      and every other in outputs { one == other or not wires[one].never_with.has(other) }
  }
}

pub fn can_switch(wire: Wire, limit: Milliamps) -> Bool { wire.current <= limit }

pub fn can_join(wires: [Wire], limit: Milliamps, group: [Size], output: Size) -> Bool {
  claim if result and is_safe(wires, limit, group) { is_safe(wires, limit, group + [output]) }

  // Counting down from the limit can't overflow, however large the currents are.
  var spare = limit - wires[output].current
  for member in group {
    if spare < 0 { return false }
    if wires[member].never_with.has(output) or wires[output].never_with.has(member) { return false }
    spare -= wires[member].current
  }

  spare >= 0
}

// Whether `others` may be on along with `group`. An output that's in both counts once.
pub fn can_overlap(wires: [Wire], limit: Milliamps, group: [Size], others: [Size]) -> Bool {
  var together = copy group
  for output in others {
    if together.has(output) { continue }
    if not can_join(wires, limit, together, output) { return false }
    together.push(output)
  }

  true
}
