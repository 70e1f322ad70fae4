import sim
import ./cabinet { Cabinet, Defect }
import ./rig { SimulatedRig }
import ./samples { plain_drawing }

// Switches on the first two of three outputs, and reads the inputs after their drawn time.
fn reading(defects: [Defect]) -> List<Level> {
  sim.set_max_delay(0ms)
  with Rig = SimulatedRig { cabinet: Cabinet.new(plain_drawing(3), defects) },
      Scans = History.new(3) {
    tasks.cancel_when(
      () => {
        Rig.switch_on([0, 1])
        _ = tasks.sleep(10ms)
        read(_ => true)
      },
      () => keep_scanning(),
    )
  }
}

test "light flicker is filtered out" {
  expect reading([:flicker(0, 10), :flicker(2, 10)]) == [:on, :on, :off]
}

// Its first input changes at every sample, and its second is wrong at every fourth.
shared type ChatteringRig { samples: Int = 0 }

ChatteringRig is Rig {
  fn switch_on(self, _outputs: [Size]) {}
  fn switch_all_off(self) {}

  fn sample(edit self) -> List<Bool> {
    @samples += 1
    [@samples % 2 == 0, @samples % 4 == 0]
  }
}

test "an input that never settles is called flickering"
    with Rig = ChatteringRig {}, Scans = History.new(2) {
  expect tasks.cancel_when(() => read(_ => true), () => keep_scanning()) == [:flickering, :off]
}

// Its first input chatters for this many samples and then stays on. Its second does the reverse,
// and is on for just the first 16.
shared type SettlingRig { chatters_for: Int, samples: Int = 0 }

SettlingRig is Rig {
  fn switch_on(self, _outputs: [Size]) {}
  fn switch_all_off(self) {}

  fn sample(edit self) -> List<Bool> {
    @samples += 1
    chatter = @samples % 2 == 0
    [@samples > @chatters_for or chatter, @samples <= 16 or chatter]
  }
}

test "an input gets four whole windows to settle, and keeps its first steady level" {
  (chatters_for, level): (Int, Level) = each((48, :on), (64, :flickering))
  sim.set_max_delay(0ms)
  with Rig = SettlingRig { chatters_for }, Scans = History.new(2) {
    expect tasks.cancel_when(() => read(_ => true), () => keep_scanning()) == [level, :on]
    expect Rig.samples == 64
  }
}

test "a relay that closes in the middle of a window isn't taken for flicker" {
  expect reading([:slow(0, 26ms)]) == [:on, :on, :off]
}

test "an interrupted reading gives no levels" {
  expect tasks.limit_waits(20ms, () => reading([])) fails Interrupted {}
}
