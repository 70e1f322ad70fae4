// Which outputs may have been welded before the run, and which are held back because of them. An
// output may be welded from when it looks welded at rest until a retest sees it move.
import ./drawing { Drawing, Milliamps, Output }
import ./levels { Level, rest_level }
import ./safety { are_incompatible_spec, can_switch }

// The input is steadily on though its contact is NO, or off though it's NC.
spec fn rests_wrong(drawing: Drawing, at_rest: [Level], input: Size) -> Bool {
  (drawing.wires.get(input)?.contact, at_rest.get(input)) is (some(:normally_open), some(:on))
    | (some(:normally_closed), some(:off))
}

pub spec fn looks_welded(drawing: Drawing, at_rest: [Level], output: Size) -> Bool {
  any input, wire in drawing.wires {
    wire.output == output and rests_wrong(drawing, at_rest, input)
  }
}

// In the order of the outputs. `at_rest` has to be read before anything is switched.
pub fn outputs_that_look_welded(drawing: Drawing, at_rest: [Level]) -> List<Size> {
  claim every output: Size { result.has(output) == looks_welded(drawing, at_rest, output) }

  var outputs = Set<Size>()
  for input, wire in drawing.wires {
    invariant every output: Size {
      outputs.has(output) == any done in 0..input {
        drawing.wires[done].output == output and rests_wrong(drawing, at_rest, done)
      }
    }

    level = at_rest[input]
    if level != :flickering and level != rest_level(wire.contact) { outputs.add(wire.output) }
  }

  outputs.keys().sorted()
}

// For claims only. The code asks `holders`.
pub spec fn is_held_back_spec(drawn: [Output], may_be_welded: [Size], output: Size) -> Bool {
  any other in may_be_welded { are_incompatible_spec(drawn, other, output) }
}

// For each output, those that hold it back: they may be welded, and it can't be on with them.
// They're found in one pass, since a report has only a few seconds after a signal.
pub fn holders(drawn: [Output], may_be_welded: [Size]) -> List<Set<Size>> {
  claim result.size == drawn.size
  claim every output, found in result {
    every other: Size {
      found.has(other) == (may_be_welded.has(other) and are_incompatible_spec(drawn, other, output))
    }
  }

  may_be_welded_set = Set.of(may_be_welded)
  var by_output = List.filled(drawn.size, Set<Size>())
  for one, output in drawn {
    invariant every held, found in by_output {
      every other: Size {
        found.has(other)
          == (may_be_welded_set.has(other) and are_incompatible_spec(drawn[..one], other, held))
      }
    }

    rivals = output.never_with.keys()
    for done, rival in rivals {
      invariant every held, found in by_output {
        every other: Size {
          found.has(other)
            == (may_be_welded_set.has(other)
              and (are_incompatible_spec(drawn[..one], other, held)
                or (held == one and rivals[..done].has(other))
                or (other == one and rivals[..done].has(held))))
        }
      }

      if may_be_welded_set.has(rival) { by_output[one].add(rival) }
      if may_be_welded_set.has(one) { by_output[rival].add(one) }
    }
  }

  by_output
}

// The outputs that may be welded, and whose retest is allowed and could free another. No retest
// adds to these, since two that may be welded and are incompatible hold back each other for good.
pub fn worth_retesting(drawn: [Output], limit: Milliamps, may_be_welded: [Size]) -> List<Size> {
  claim every output in result { not is_held_back_spec(drawn, may_be_welded, output) }

  by_output = holders(drawn, may_be_welded)
  var holding = Set<Size>()
  for found in by_output { holding.add_all(found) }
  may_be_welded.filter(output => {
    holding.has(output) and by_output[output].is_empty() and can_switch(drawn[output], limit)
  })
}
