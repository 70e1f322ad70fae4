// Compares what the inputs did in the rounds with the patterns that the drawing predicts.
import ./patterns { Round, has_own_pattern }

// The input moved in each round that switched the output, and in no other.
pub spec fn follows(rounds: [Round], answers: [List<Size>], output: Size, input: Size) -> Bool {
  rounds.size == answers.size
    and every at, round in rounds { round.has(output) == answers[at].has(input) }
}

// The input stayed at rest in some round that switched the output.
pub spec fn ignores(rounds: [Round], answers: [List<Size>], output: Size, input: Size) -> Bool {
  rounds.size == answers.size
    and any at, round in rounds { round.has(output) and not answers[at].has(input) }
}

// Returns the wires that the rounds cast doubt on: each whose input didn't follow its pattern, and
// each whose output may have driven such an input. `answers` has the inputs that each round moved.
pub fn suspects(wire_count: Size, rounds: [Round], answers: [List<Size>]) -> Set<Size> {
  proved require rounds.size == answers.size
  claim every wire in 0..wire_count { result.has(wire) or follows(rounds, answers, wire, wire) }
  claim every wire in 0..wire_count {
    if has_own_pattern(rounds, wire) and not result.has(wire) {
      every input in 0..wire_count { input == wire or ignores(rounds, answers, wire, input) }
    }
  }

  // A cabinet that answers as drawn has no suspects.
  claim if every wire in 0..wire_count { follows(rounds, answers, wire, wire) } {
    result.is_empty()
  }

  switched_in = rounds_by_wire(wire_count, rounds)
  answered_in = rounds_by_wire(wire_count, answers)

  var found = Set<Size>()
  for input, seen in answered_in {
    invariant every wire in 0..input {
      follows(rounds, answers, wire, wire)
        or (found.has(wire) and every output, pattern in switched_in {
          found.has(output) or pattern.is_empty() or ignores(rounds, answers, output, wire)
        })
    }

    invariant found.is_empty() or any wire in 0..input { not follows(rounds, answers, wire, wire) }

    prove (seen == switched_in[input]) == follows(rounds, answers, input, input)
    if seen == switched_in[input] { continue }
    prove every output, pattern in switched_in {
      seen.has_all(pattern) or ignores(rounds, answers, output, input)
    }

    found.add(input)
    spec earlier = found
    for output, pattern in switched_in {
      invariant found.has_all(earlier)
      invariant every done in 0..output {
        found.has(done) or switched_in[done].is_empty() or ignores(rounds, answers, done, input)
      }

      if not pattern.is_empty() and seen.has_all(pattern) { found.add(output) }
    }
  }

  found
}

fn rounds_by_wire(wire_count: Size, wires_by_round: [List<Size>]) -> List<Set<Size>> {
  claim result.size == wire_count
  claim every wire, found in result {
    every round: Size {
      found.has(round) == (round < wires_by_round.size and wires_by_round[round].has(wire))
    }
  }

  var rounds = List.filled(wire_count, Set<Size>())
  for round, wires in wires_by_round {
    invariant every wire, found in rounds {
      every at: Size {
        found.has(at) == (at < round and wires_by_round[at].has(wire))
      }
    }

    for done, wire in wires {
      invariant every one, found in rounds {
        every at: Size {
          found.has(at)
            == (at < round and wires_by_round[at].has(one)
              or at == round and wires[..done].has(one))
        }
      }

      rounds[wire].add(round)
    }
  }

  rounds
}
