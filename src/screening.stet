// Compares what the inputs did in the rounds with the patterns that the drawing predicts.
import ./drawing { Drawing }
import ./patterns { Round, has_own_pattern }

// The input moved in each round that switched the output, and in no other.
pub spec fn follows(rounds: [Round], answers: [List<Size>], output: Size, input: Size) -> Bool {
  rounds.size == answers.size
    and every at, round in rounds { round.has(output) == answers[at].has(input) }
}

// The input stayed at rest in some round that switched the output.
pub spec fn ignores(rounds: [Round], answers: [List<Size>], output: Size, input: Size) -> Bool {
  rounds.size == answers.size
    and any at, round in rounds { round.has(output) and not answers[at].has(input) }
}

// Returns the outputs that the rounds cast doubt on: each with an input that didn't follow its
// pattern, and each that may have driven such an input. `answers` has the inputs that each round
// moved.
pub fn suspects(drawing: Drawing, rounds: [Round], answers: [List<Size>]) -> Set<Size> {
  proved require rounds.size == answers.size
  claim every input, wire in drawing.wires {
    result.has(wire.output) or follows(rounds, answers, wire.output, input)
  }

  claim every output in 0..drawing.outputs.size {
    if has_own_pattern(rounds, output) and not result.has(output) {
      every input, wire in drawing.wires {
        wire.output == output or ignores(rounds, answers, output, input)
      }
    }
  }

  // A cabinet that answers as drawn has no suspects.
  claim if every input, wire in drawing.wires { follows(rounds, answers, wire.output, input) } {
    result.is_empty()
  }

  wires = drawing.wires
  switched_in = rounds_of_each(drawing.outputs.size, rounds)
  answered_in = rounds_of_each(wires.size, answers)

  var found = Set<Size>()
  for input, seen in answered_in {
    invariant every wire in 0..input {
      follows(rounds, answers, wires[wire].output, wire)
        or (found.has(wires[wire].output) and every output, pattern in switched_in {
          found.has(output) or pattern.is_empty() or ignores(rounds, answers, output, wire)
        })
    }

    invariant found.is_empty()
      or any wire in 0..input { not follows(rounds, answers, wires[wire].output, wire) }

    own = wires[input].output
    prove (seen == switched_in[own]) == follows(rounds, answers, own, input)
    if seen == switched_in[own] { continue }
    prove every output, pattern in switched_in {
      seen.has_all(pattern) or ignores(rounds, answers, output, input)
    }

    found.add(own)
    spec earlier = found
    for output, pattern in switched_in {
      invariant found.has_all(earlier)
      invariant every done in 0..output {
        found.has(done) or switched_in[done].is_empty() or ignores(rounds, answers, done, input)
      }

      if not pattern.is_empty() and seen.has_all(pattern) { found.add(output) }
    }
  }

  found
}

// Lists the rounds that each output, or each input, was in.
fn rounds_of_each(count: Size, by_round: [List<Size>]) -> List<Set<Size>> {
  claim result.size == count
  claim every member, found in result {
    every round: Size {
      found.has(round) == (round < by_round.size and by_round[round].has(member))
    }
  }

  var rounds = List.filled(count, Set<Size>())
  for round, members in by_round {
    invariant every member, found in rounds {
      every at: Size { found.has(at) == (at < round and by_round[at].has(member)) }
    }

    for done, member in members {
      invariant every one, found in rounds {
        every at: Size {
          found.has(at)
            == (at < round and by_round[at].has(one) or at == round and members[..done].has(one))
        }
      }

      rounds[member].add(round)
    }
  }

  rounds
}
