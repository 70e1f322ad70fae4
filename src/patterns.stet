// Plans the rounds, so that each output has its own pattern across them.
//
// The rounds come in passes, and a pass switches every output exactly once. Outputs that have
// shared all their rounds so far are lookalikes, and the next pass deals them into different
// rounds, much as the next digit tells numbers apart. Passes are added until none are left.
//
// Every pattern then has the same number of rounds, so none is contained in another. That's why
// bridged outputs, whose patterns add up, can never imitate a single one.
import ./drawing { Milliamps, Wire }
import ./safety { can_join, can_switch, is_safe }

// A flickering input can follow a pattern of a round or two by chance, so a short plan is repeated.
const min_rounds = 6

// The outputs that are on together.
pub type Round = List<Size>

// An output that's over the limit by itself is in no round.
pub fn plan(wires: [Wire], limit: Milliamps) -> List<Round> {
  claim every round in result { is_safe(wires, limit, round) }

  var outputs = List<Size>()
  for output, wire in wires {
    if can_switch(wire, limit) { outputs.push(output) }
  }

  // Many passes of a few large rounds suit a generous limit, and few passes suit a tight one.
  var best = plan_in_base(wires, limit, outputs, 2)
  for base in bases_to_try(outputs.size) {
    rounds = plan_in_base(wires, limit, outputs, base)
    if rounds.size < best.size { best = rounds }
  }

  while 0 < best.size < min_rounds { best.append(best) }
  best
}

// For 1, 2, 3 or more digits, the smallest base that can number `count` outputs, down to base 3.
fn bases_to_try(count: Size) -> List<Int> {
  var bases = List<Int>(), digits = 1
  loop {
    var base = 2
    while base.pow(digits) < count { base += 1 }
    if base == 2 { return bases }
    bases.push_unique(base)
    digits += 1
  }
}

fn plan_in_base(wires: [Wire], limit: Milliamps, outputs: [Size], base: Int) -> List<Round> {
  claim every round in result { is_safe(wires, limit, round) }

  var rounds = List<Round>(), families: List<List<Size>> = [copy outputs]
  loop {
    var pass = List<Round>(), smaller = List<List<Size>>()
    for lookalikes in families {
      smaller.append(deal(wires, limit, lookalikes, lookalikes.size.ceil_div(base), edit pass))
    }

    rounds.append(pass)
    if smaller.all(lookalikes => lookalikes.size == 1) { return rounds }
    families = smaller
  }
}

// Puts each lookalike in the first round of the pass that can take it, with at most `share` of them
// in any round. Returns the sets that still look alike.
fn deal(
  wires: [Wire],
  limit: Milliamps,
  lookalikes: [Size],
  share: Int,
  edit pass: List<Round>,
) -> List<List<Size>> {
  proved require every round in pass { is_safe(wires, limit, round) }
  claim every round in pass { is_safe(wires, limit, round) }

  var dealt = List.filled(pass.size, List<Size>())
  for output in lookalikes {
    var at = 0
    while at < pass.size
        and not (dealt[at].size < share and can_join(wires, limit, pass[at], output)) {
      at += 1
    }

    if at == pass.size {
      if not can_switch(wires[output], limit) { panic("only outputs within the limit are dealt") }
      pass.push([output])
      dealt.push([output])
    } else {
      pass[at].push(output)
      dealt[at].push(output)
    }
  }

  dealt.filter(outputs => not outputs.is_empty())
}
