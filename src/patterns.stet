// Plans the rounds, so that each output has its own pattern across them.
//
// The rounds come in passes, and a pass switches every output exactly once. Outputs that have
// shared all their rounds so far are lookalikes, and the next pass deals them into different
// rounds, much as the next digit tells numbers apart. Passes are added until none are left.
//
// Every pattern then has the same number of rounds, so none is contained in another. That's why
// bridged outputs, whose patterns add up, can never imitate a single one.
import ./drawing { Milliamps, Output }
import ./safety { can_join, can_switch, is_safe }
import ./scope { Scope }
import ./welds { is_held_back_spec }

// A flickering input can follow a pattern of a round or two by chance, so a short plan is repeated.
const min_rounds = 6

// More passes could save a few rounds, but each one doubles the suspects that a bridge can make.
const max_passes = 3

// The outputs that are on together.
pub type Round = List<Size>

// Some round switches `one` and leaves `other` off.
spec fn is_on_without(rounds: [Round], one: Size, other: Size) -> Bool {
  any round in rounds { round.has(one) and not round.has(other) }
}

// The output is switched, and no other is on in all of its rounds.
pub spec fn has_own_pattern(rounds: [Round], output: Size) -> Bool {
  (any round in rounds { round.has(output) })
    and every other: Size { other == output or is_on_without(rounds, output, other) }
}

spec fn times_in(groups: [List<Size>], output: Size) -> Int {
  claim every group in groups { group.count_of(output) <= result }

  groups.sum(group => group.count_of(output))
}

spec fn are_together(groups: [List<Size>], one: Size, other: Size) -> Bool {
  any group in groups { group.has(one) and group.has(other) }
}

pub spec fn is_switchable(
  drawn: [Output],
  limit: Int,
  may_be_welded: [Size],
  scope: Scope,
  output: Size,
) -> Bool {
  output < drawn.size
    and scope.has(output)
    and drawn[output].current <= limit
    and not is_held_back_spec(drawn, may_be_welded, output)
}

fn switchable(
  drawn: [Output],
  limit: Milliamps,
  may_be_welded: [Size],
  scope: Scope,
) -> List<Size> {
  claim every output: Size {
    result.count_of(output)
      == if is_switchable(drawn, limit, may_be_welded, scope, output) { 1 } else { 0 }
  }

  holders = welds.holders(drawn, may_be_welded)
  var outputs = List<Size>()
  for output in 0..drawn.size {
    invariant every one: Size {
      outputs.count_of(one)
        == if one < output and is_switchable(drawn, limit, may_be_welded, scope, one) {
          1
        } else {
          0
        }
    }

    if not scope.has(output) { continue }
    if can_switch(drawn[output], limit) and holders[output].is_empty() { outputs.push(output) }
  }

  outputs
}

// An output that's over the limit by itself, held back or left out is in no round.
pub fn plan(
  drawn: [Output],
  limit: Milliamps,
  may_be_welded: [Size] = [],
  scope: Scope = :whole,
) -> List<Round> {
  claim every round in result { is_safe(drawn, limit, round) }
  claim every output in 0..drawn.size {
    if is_switchable(drawn, limit, may_be_welded, scope, output) { has_own_pattern(result, output) }
  }

  claim every round in result {
    every output in round {
      scope.has(output) and not is_held_back_spec(drawn, may_be_welded, output)
    }
  }

  outputs = switchable(drawn, limit, may_be_welded, scope)

  // More passes of a few large rounds suit a generous limit, and fewer suit a tight one.
  var best = plan_in_base(drawn, limit, outputs, base_for(outputs.size, max_passes))
  for passes in 1..max_passes {
    rounds = plan_in_base(drawn, limit, outputs, base_for(outputs.size, passes))
    if rounds.size < best.size { best = rounds }
  }

  while 0 < best.size < min_rounds { best.append(best) }
  best
}

// A mix of bridged outputs is on whenever any of them is. Some round tells it from any other
// output.
pub proof fn no_mix_imitates(
  drawn: [Output],
  limit: Milliamps,
  may_be_welded: [Size],
  scope: Scope,
  output: Size,
  mix: [Size],
) {
  require is_switchable(drawn, limit, may_be_welded, scope, output) and not mix.has(output)
  claim if plan(drawn, limit, may_be_welded, scope) returns rounds {
    any round in rounds { round.has(output) != mix.any(other => round.has(other)) }
  }

  // Bridged NC wires only answer when all of their outputs are on.
  claim if not mix.is_empty() and plan(drawn, limit, may_be_welded, scope) returns rounds {
    any round in rounds { round.has(output) and not mix.all(other => round.has(other)) }
  }
}

// The smallest base that can number `count` outputs with this many digits.
fn base_for(count: Size, digits: Int) -> Int {
  var base = 2
  while base.pow(digits) < count { base += 1 }
  base
}

fn plan_in_base(drawn: [Output], limit: Milliamps, outputs: [Size], base: Int) -> List<Round> {
  proved require every output: Size { outputs.count_of(output) <= 1 }
  claim every round in result { is_safe(drawn, limit, round) }
  claim every output in outputs { has_own_pattern(result, output) }
  claim every round in result {
    every output in round { outputs.has(output) }
  }

  var rounds = List<Round>(), families: List<List<Size>> = [copy outputs]
  loop {
    // Each output is in one family, and some round has told it from those in each other family.
    invariant every output: Size { times_in(families, output) == outputs.count_of(output) }
    invariant every one in outputs {
      every other in outputs {
        are_together(families, one, other) or is_on_without(rounds, one, other)
      }
    }

    (pass, smaller) = plan_pass(drawn, limit, families, base)
    prove every round in pass {
      every output in round { times_in(pass, output) > 0 and outputs.has(output) }
    }

    prove every output in outputs {
      times_in(pass, output) > 0 and any round in pass { round.has(output) }
    }

    rounds.append(pass)
    if smaller.all(lookalikes => lookalikes.size == 1) { return rounds }
    families = smaller
  }
}

// Returns the rounds of one pass, and the families that still look alike after it.
fn plan_pass(
  drawn: [Output],
  limit: Milliamps,
  families: [List<Size>],
  base: Int,
) -> (List<Round>, List<List<Size>>) {
  proved require every output: Size { times_in(families, output) <= 1 }
  claim every round in result.0 { is_safe(drawn, limit, round) }
  claim every output: Size { times_in(result.0, output) == times_in(families, output) }
  claim every output: Size { times_in(result.1, output) == times_in(families, output) }
  claim every one: Size, other: Size {
    if are_together(families, one, other) and are_together(result.0, one, other) {
      are_together(result.1, one, other)
    }
  }

  var pass = List<Round>(), smaller = List<List<Size>>()
  for at, lookalikes in families {
    // Lookalikes that share a round of this pass stay in one family.
    invariant every one: Size, other: Size {
      if are_together(families, one, other) and are_together(pass, one, other) {
        are_together(smaller, one, other)
      }
    }

    proof families_are_apart(families, at)
    smaller.append(deal(drawn, limit, lookalikes, lookalikes.size.ceil_div(base), edit pass))
  }

  (pass, smaller)
}

// The members of one family are in no other.
proof fn families_are_apart(families: [List<Size>], at: Size) {
  require at < families.size, every output: Size { times_in(families, output) <= 1 }
  claim every output in families[at] { times_in(families[..at], output) == 0 }
  claim every one: Size, other: Size {
    if are_together(families, one, other) { families[at].has(one) == families[at].has(other) }
  }
}

// Puts each lookalike in the first round of the pass that can take it, with at most `share` of them
// in any round. Returns the sets that still look alike.
fn deal(
  drawn: [Output],
  limit: Milliamps,
  lookalikes: [Size],
  share: Int,
  edit pass: List<Round>,
) -> List<List<Size>> {
  proved require every round in pass { is_safe(drawn, limit, round) }
  claim every round in pass { is_safe(drawn, limit, round) }
  claim every output: Size {
    times_in(pass, output) == times_in(old pass, output) + lookalikes.count_of(output)
  }

  claim every output: Size { times_in(result, output) == lookalikes.count_of(output) }
  claim every one: Size, other: Size {
    if are_together(pass, one, other) and not lookalikes.has(one) and not lookalikes.has(other) {
      are_together(old pass, one, other)
    }
  }

  claim every one: Size, other: Size {
    if are_together(pass, one, other)
        and times_in(old pass, one) == 0
        and times_in(old pass, other) == 0 {
      are_together(result, one, other)
    }
  }

  var dealt = List.filled(pass.size, List<Size>())
  for done, output in lookalikes {
    invariant dealt.size == pass.size >= (old pass).size
    invariant every one: Size { times_in(dealt, one) == lookalikes[..done].count_of(one) }
    invariant every one: Size {
      times_in(pass, one) == times_in(old pass, one) + lookalikes[..done].count_of(one)
    }

    invariant every n, round in pass {
      every one in round {
        dealt[n].has(one) or (n < (old pass).size and (old pass)[n].has(one))
      }
    }

    var at = 0
    while at < pass.size
        and not (dealt[at].size < share and can_join(drawn, limit, pass[at], output)) {
      at += 1
    }

    if at == pass.size {
      if not can_switch(drawn[output], limit) { panic("only outputs within the limit are dealt") }
      pass.push([output])
      dealt.push([output])
    } else {
      pass[at].push(output)
      dealt[at].push(output)
    }
  }

  prove every one: Size, other: Size {
    if are_together(pass, one, other)
        and times_in(old pass, one) == 0
        and times_in(old pass, other) == 0 {
      are_together(dealt, one, other)
    }
  }

  dealt.filter(outputs => not outputs.is_empty())
}
