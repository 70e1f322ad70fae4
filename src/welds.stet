// Which outputs may have been welded before the run.
import ./drawing { Drawing }
import ./scanner { Level }

// One of the output's inputs is steadily on though its contact is NO, or off though it's NC.
pub spec fn looks_welded(drawing: Drawing, at_rest: [Level], output: Size) -> Bool {
  any input, wire in drawing.wires {
    wire.output == output
      and at_rest.get(input) == if wire.contact == :normally_open { Level.on } else { Level.off }
  }
}

// In the order of the outputs. `at_rest` has to be read before anything is switched.
pub fn doubtful_outputs(drawing: Drawing, at_rest: [Level]) -> List<Size> {
  claim every output: Size { result.has(output) == looks_welded(drawing, at_rest, output) }

  var outputs = Set<Size>()
  for input, wire in drawing.wires {
    if (wire.contact, at_rest[input]) is (:normally_open, :on) | (:normally_closed, :off) {
      outputs.add(wire.output)
    }
  }

  outputs.keys().sorted()
}
