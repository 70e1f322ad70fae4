// Compares what the inputs did in the rounds with the patterns that the drawing predicts.
import ./patterns { Round }

// Returns the wires that the rounds cast doubt on: each whose input didn't follow its pattern, and
// each whose output may have driven such an input. `answers` has the inputs that each round moved.
pub fn suspects(wire_count: Size, rounds: [Round], answers: [List<Size>]) -> Set<Size> {
  switched_in = rounds_by_wire(wire_count, rounds)
  answered_in = rounds_by_wire(wire_count, answers)

  var found = Set<Size>()
  for input, seen in answered_in {
    if seen == switched_in[input] { continue }
    found.add(input)
    for output, pattern in switched_in {
      if not pattern.is_empty() and seen.has_all(pattern) { found.add(output) }
    }
  }

  found
}

fn rounds_by_wire(wire_count: Size, wires_by_round: [List<Size>]) -> List<Set<Size>> {
  var rounds = List.filled(wire_count, Set<Size>())
  for round, wires in wires_by_round {
    for wire in wires { rounds[wire].add(round) }
  }

  rounds
}
