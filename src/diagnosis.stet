// Turns the evidence of a run into a verdict on each wire.
import ./drawing { Drawing }
import ./levels { Level, rest_level }
import ./safety { are_incompatible_spec }
import ./welds

// What's known about an output.
pub type Evidence =
  | left_out               // the user asked for other outputs only
  | over_limit             // it can't be switched at all
  | pending                // it's waiting for the rounds to end, for its retest, or to be freed
  | cleared                // the rounds cast no doubt on it
  | confirmed(List<Size>)  // switched alone, it moved these inputs twice in a row
  | inconsistent           // switched alone, it never did the same twice in a row

// The lists hold inputs, apart from the outputs in `shares_input`.
pub type Fault =
  | open
  | open_or_swapped           // it reaches no steady input, but may land on one that flickers
  | stuck_on                  // it reaches no steady input, and its own is on at rest
  | swapped(List<Size>)       // it reaches these, and not its own input
  | bridged(List<Size>)       // it reaches all of these
  | shares_input(List<Size>)  // it reaches one input, and so do these other outputs
  | strays(List<Size>)        // it reaches these, and flicker hides whether it reaches its own
  | inverted(Size)            // this input moves the wrong way for the wire's contact

pub type Reason =
  | over_limit
  | held_back(List<Size>)  // it can't be on with these outputs, which may be welded
  | flickering
  | erratic
  | inconsistent
  | unfinished

pub type Verdict = good | faulty(List<Fault>) | untested(Reason) | left_out

// All that a run has found, once it has ended.
pub data Findings {
  drawing: Drawing,
  evidence: List<Evidence>,  // for each output
  at_rest: List<Level>,  // for each input
  erratic: Set<Size> = Set(),  // the inputs that were seen to move while their own output was off
  may_be_welded: List<Size> = [],  // outputs, in order
}

pub fn Findings.verdicts(self) -> List<Verdict> {
  claim result.size == @drawing.wires.size
  claim every wire, verdict in result { verdict == @verdict(wire) }

  holders = @holders()
  List.filled_by(@drawing.wires.size, wire => @judge(wire, holders))
}

spec fn Findings.is_flickering_left_out(self, input: Size) -> Bool {
  @drawing.wires.get(input) is some(wire)
    and @evidence.get(wire.output) is some(:left_out)
    and @at_rest.get(input) is some(:flickering)
}

// The left-out wires' inputs that flicker. A named wire may be bridged to one of them unseen.
pub fn Findings.flickering_left_out(self) -> List<Size> {
  claim every input: Size { result.has(input) == @is_flickering_left_out(input) }

  var inputs = List<Size>()
  for input in 0..@drawing.wires.size {
    if @evidence_on(input) is :left_out and @at_rest[input] == :flickering { inputs.push(input) }
  }

  inputs
}

// A run passes just if each wire that it checks is good, and no input at all was found to flicker.
pub fn passes(verdicts: [Verdict], at_rest: [Level]) -> Bool {
  claim result == every wire, verdict in verdicts {
    verdict is :good | :left_out and at_rest.get(wire) is not some(:flickering)
  }

  for wire, verdict in verdicts {
    if verdict is not :good | :left_out or at_rest[wire] == :flickering { return false }
  }

  true
}

// A wire whose input flickers is never good. So if flicker alone fails a run, it's at a left-out
// input, and those are the only ones that the report has to name apart from the verdicts.
pub proof fn only_left_out_flicker_needs_naming(findings: Findings) {
  claim if findings.verdicts() returns verdicts
      and findings.flickering_left_out() returns inputs
      and passes(verdicts, findings.at_rest) returns has_passed
      and verdicts.all(verdict => verdict is :good | :left_out) {
    has_passed == inputs.is_empty()
  }
}

fn Findings.holders(self) -> List<Set<Size>> { welds.holders(@drawing.outputs, @may_be_welded) }
fn Findings.output_of(self, wire: Size) -> Size { @drawing.wires[wire].output }
fn Findings.evidence_on(self, wire: Size) -> Evidence { @evidence[@output_of(wire)] }

spec fn Findings.is_steady(self, input: Size) -> Bool { @at_rest.get(input) is some(:off | :on) }

// The input rests at the level that this wire's contact should give it.
spec fn Findings.is_upright(self, wire: Size, input: Size) -> Bool {
  (@drawing.wires.get(wire)?.contact, @at_rest.get(input)) is (some(:normally_open), some(:off))
    | (some(:normally_closed), some(:on))
}

spec fn Findings.moves_wrong_way(self, wire: Size, moved: [Size]) -> Bool {
  moved.has(wire) and not @is_upright(wire, wire)
}

spec fn Findings.has_reached(self, output: Size, input: Size) -> Bool {
  @evidence.get(output) is some(:confirmed(inputs)) and inputs.has(input)
}

// What each kind of fault means, for a wire that reaches just these inputs.
spec fn Findings.shows(self, fault: Fault, wire: Size, inputs: [Size]) -> Bool {
  stays_off = inputs.is_empty() and @at_rest.get(wire) is some(:off)
  goes_elsewhere = not inputs.is_empty() and not inputs.has(wire)
  match fault {
    :open => stays_off and every level in @at_rest { level != :flickering }
    :open_or_swapped => stays_off and @at_rest.has(:flickering)
    :stuck_on => inputs.is_empty() and @at_rest.get(wire) is some(:on)
    :swapped(named) => named == inputs and goes_elsewhere and @is_steady(wire)
    :strays(named) => named == inputs and goes_elsewhere and not @is_steady(wire)
    :bridged(named) => named == inputs and inputs.size >= 2
    :inverted(input) => inputs.has(input) and @is_steady(input) and not @is_upright(wire, input)
    :shares_input(others) => inputs is [input] and not others.is_empty() and every other in others {
      not @drawing.is_driven_by([other], wire) and @has_reached(other, input)
    }
  }
}

// An inverted input may be left to its own wire, if that wire finds it inverted too.
spec fn Findings.lists_all(self, faults: [Fault], wire: Size, inputs: [Size]) -> Bool {
  named = copy inputs
  kinds: List<Fault> = [
    :open,
    :open_or_swapped,
    :stuck_on,
    :swapped(named),
    :strays(named),
    :bridged(named),
  ]
  (every fault in kinds {
    if @shows(fault, wire, inputs) { faults.has(fault) }
  })
    and every input in inputs {
      if @shows(:inverted(input), wire, inputs) {
        faults.has(:inverted(input))
          or (input != wire
            and @evidence_on(input) is :confirmed(moved)
            and @shows(:inverted(input), input, @share(input, moved)))
      }
    }
}

pub fn Findings.verdict(self, wire: Size) -> Verdict {
  // A fault is only named once a retest has confirmed it.
  claim if result is :faulty(faults) {
    @evidence_on(wire) is :confirmed(_) and not faults.is_empty()
  }

  // Each fault is what that retest shows, and none rests on a flickering input.
  claim if result is :faulty(faults) and @evidence_on(wire) is :confirmed(moved) {
    (every fault in faults { @shows(fault, wire, @share(wire, moved)) })
      and every input in moved { @is_steady(input) }
  }

  // A steady answer that differs from the drawing is always a fault.
  claim if @evidence_on(wire) is :confirmed(moved)
      and every input in moved + [wire] { @is_steady(input) } {
    result is :faulty(_) or (@share(wire, moved) == [wire] and @is_upright(wire, wire))
  }

  // No fault that the retest shows by itself is left out.
  claim if result is :faulty(faults) and @evidence_on(wire) is :confirmed(moved) {
    @lists_all(faults, wire, @share(wire, moved))
  }

  // A wire that's held back names each incompatible output that may be welded, and no other.
  claim if result is :untested(:held_back(named)) {
    not named.is_empty() and every other: Size {
      named.has(other)
        == (@may_be_welded.has(other)
          and are_incompatible_spec(@drawing.outputs, other, @output_of(wire)))
    }
  }

  claim (result is :left_out) == (@evidence_on(wire) is :left_out)

  // A cleared wire is good, unless its input has gone wrong.
  claim if @evidence_on(wire) is :cleared and @is_upright(wire, wire) {
    result is :good or @erratic.has(wire)
  }

  // A good wire's input rests at its drawn level, and has answered as drawn.
  claim if result is :good { @is_upright(wire, wire) and not @erratic.has(wire) }
  claim if result is :good {
    @evidence_on(wire) is :cleared
      or (@evidence_on(wire) is :confirmed(moved) and @share(wire, moved) == [wire])
  }

  @judge(wire, @holders())
}

fn Findings.judge(self, wire: Size, holders: [Set<Size>]) -> Verdict {
  match @evidence_on(wire) {
    :left_out => return :left_out
    :over_limit => return :untested(:over_limit)
    :pending => {
      rivals = holders[@output_of(wire)].keys().sorted()
      return :untested(if rivals.is_empty() { :unfinished } else { :held_back(rivals) })
    }
    :inconsistent => return :untested(:inconsistent)
    :cleared => {}
    :confirmed(moved) => {
      // An input may have been caught flickering since the retest, which has to be done again.
      if has_flickering(@at_rest, moved) { return :untested(:unfinished) }
      faults = @faults(wire, @share(wire, moved))
      if not faults.is_empty() { return :faulty(faults) }
    }
  }

  if @at_rest[wire] == :flickering { return :untested(:flickering) }
  if not @rests_as_drawn(wire) { return :untested(:unfinished) }
  if @erratic.has(wire) { :untested(:erratic) } else { :good }
}

fn Findings.suits_contact(self, wire: Size, input: Size) -> Bool {
  @at_rest[input] == rest_level(@drawing.wires[wire].contact)
}

fn Findings.rests_as_drawn(self, wire: Size) -> Bool { @suits_contact(wire, wire) }

fn has_flickering(at_rest: [Level], inputs: [Size]) -> Bool {
  inputs.any(input => at_rest[input] == :flickering)
}

// Which of the inputs that its output moved are put down to this wire.
fn Findings.share(self, wire: Size, moved: [Size]) -> List<Size> {
  claim every input in result { moved.has(input) }
  claim match @drawing.partner(wire) {
    none => result == moved
    some(partner) => every input in moved {
      are_traded = @moves_wrong_way(wire, moved) and @moves_wrong_way(partner, moved)
      result.has(input)
        == if input == wire {
          not are_traded
        } else if input == partner {
          are_traded
        } else {
          @is_upright(wire, input)
        }
    }
  }

  partner = @drawing.partner(wire) else return copy moved
  own: [Size] = [wire, partner]
  are_traded = own.all(input => moved.has(input) and not @rests_as_drawn(input))
  moved.filter(input => {
    if own.has(input) { (input == wire) != are_traded } else { @suits_contact(wire, input) }
  })
}

// Sharing out loses no input, and blames none on both wires.
pub proof fn shares_each_once(findings: Findings, one: Size, other: Size, moved: [Size]) {
  wires = findings.drawing.wires

  require one < wires.size and other < wires.size and wires[one].contact != wires[other].contact
  require findings.drawing.partner(one) == other and findings.drawing.partner(other) == one

  claim if findings.share(one, moved) returns mine and findings.share(other, moved) returns theirs {
    every input in moved {
      if findings.is_steady(input) { mine.has(input) != theirs.has(input) }
    }
  }
}

fn Findings.faults(self, wire: Size, inputs: [Size]) -> List<Fault> {
  proved require every input in inputs { @is_steady(input) }
  claim every fault in result { @shows(fault, wire, inputs) }
  claim @lists_all(result, wire, inputs)
  claim if result.is_empty() and @at_rest[wire] != :flickering {
    inputs == [wire] and @is_upright(wire, wire)
  }

  var faults = List<Fault>()
  reaches_own = inputs.has(wire)
  if @at_rest[wire] == :flickering {
    if not inputs.is_empty() { faults.push(:strays(copy inputs)) }
  } else if inputs.is_empty() and @at_rest[wire] == :on {
    faults.push(:stuck_on)
  } else if inputs.is_empty() {
    faults.push(if @at_rest.has(:flickering) { :open_or_swapped } else { :open })
  } else if not reaches_own {
    faults.push(:swapped(copy inputs))
  }

  if inputs.size > 1 { faults.push(:bridged(copy inputs)) }
  if inputs is [input] {
    others = @outputs_reaching(input).filter(output => output != @output_of(wire))
    if not others.is_empty() { faults.push(:shares_input(others)) }
  }

  // In a bridge, an inverted input is listed under its own wire alone, if that wire finds it so.
  for at, input in inputs {
    invariant if faults.is_empty() and inputs[..at].has(wire) { @is_upright(wire, wire) }

    if @suits_contact(wire, input) { continue }
    if input == wire or not reaches_own or not @finds_own_input_inverted(input) {
      faults.push(:inverted(input))
    }
  }

  faults
}

fn Findings.finds_own_input_inverted(self, wire: Size) -> Bool {
  @evidence_on(wire) is :confirmed(moved)
    and @share(wire, moved).has(wire)
    and not @rests_as_drawn(wire)
}

fn Findings.outputs_reaching(self, input: Size) -> List<Size> {
  claim every output in result { @has_reached(output, input) }

  var outputs = List<Size>()
  for output, evidence in @evidence {
    if evidence is :confirmed(inputs) and inputs.has(input) { outputs.push(output) }
  }

  outputs
}

// The next output to retest alone, if any.
pub fn next_suspect(
  drawing: Drawing,
  evidence: [Evidence],
  at_rest: [Level],
  may_be_welded: [Size],
) -> Size? {
  claim if result is some(output) {
    not welds.is_held_back_spec(drawing.outputs, may_be_welded, output)
  }

  claim if result is some(output) { output < evidence.size and evidence[output] is not :left_out }

  holders = welds.holders(drawing.outputs, may_be_welded)
  for input, wire in drawing.wires {
    needs_retest = match evidence[wire.output] {
      :pending => true
      :cleared => at_rest[input] != rest_level(wire.contact)
      :confirmed(inputs) => has_flickering(at_rest, inputs)
      :left_out | :over_limit | :inconsistent => false
    }

    if needs_retest and holders[wire.output].is_empty() { return wire.output }
  }

  none
}

// A relay that was too slow for the rounds may move an input that they cleared. That input's output
// then becomes a suspect too.
pub fn add_retest(
  drawing: Drawing,
  edit evidence: List<Evidence>,
  output: Size,
  take found: Evidence,
) {
  claim evidence.size == (old evidence).size and every other, filed in evidence {
    if other == output {
      filed == found
    } else {
      filed == (old evidence)[other] or (filed is :pending and (old evidence)[other] is :cleared)
    }
  }

  if found is :confirmed(inputs) {
    for input in inputs {
      own = drawing.wires[input].output
      if evidence[own] is :cleared { evidence[own] = :pending }
    }
  }

  evidence[output] = found
}
