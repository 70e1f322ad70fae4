import sim
import ./cabinet { Cabinet, Defect }
import ./rig { SimulatedRig }
import ./samples { plain_drawing }
import ./scanner { History, Scans }

// Pulses the first and then the second of three outputs, and returns the answers to each.
fn answers(defects: [Defect]) -> List<List<Size>> {
  sim.set_max_delay(0ms)
  cabinet = Cabinet.new(plain_drawing(3), defects)
  with Rig = SimulatedRig { cabinet }, Scans = History.new(3) {
    tasks.cancel_when(() => pulse_in_turn(), () => scanner.keep_scanning())
  }
}

fn pulse_in_turn() -> List<List<Size>> {
  var probe = Probe.new(plain_drawing(3), 300)
  probe.read_rest(10ms)
  first = probe.pulse([0], 10ms)
  [first, probe.pulse([1], 10ms)]
}

test "an answer is a change from rest, either way" {
  expect answers([]) == [[0], [1]]
  expect answers([:invert(0)]) == [[0], [1]]
  expect answers([:open(0), :bridge(1, 2)]) == [[], [1, 2]]
}

test "the next pulse waits for a relay that's late to drop out" {
  expect answers([:sticky(0, each(1500ms, 2s))]) == [[0], [1]]
}

test "nothing more is switched after a relay sticks" {
  expect answers([:sticky(0, each(2200ms, 1h))]) fails Stuck { inputs: [0] }
}

// Its one input is off, apart from its first samples.
shared type NoisyRig { misread_samples: Int }

NoisyRig is Rig {
  fn switch_on(self, _outputs: [Size]) {}
  fn switch_all_off(self) {}

  fn sample(edit self) -> List<Bool> {
    @misread_samples -= 1
    [@misread_samples >= 0]
  }
}

test "an input that's misread at rest isn't taken for a stuck relay" {
  sim.set_max_delay(0ms)
  with Rig = NoisyRig { misread_samples: each(16, 32) }, Scans = History.new(1) {
    at_rest = tasks.cancel_when(
      () => {
        var probe = Probe.new(plain_drawing(1), 100)
        probe.read_rest(0ms)
        expect probe.pulse([0], 10ms).is_empty()
        probe.at_rest
      },
      () => scanner.keep_scanning(),
    )

    expect at_rest == [:flickering]
  }
}
