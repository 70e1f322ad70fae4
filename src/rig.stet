// The test rig, which is the worker's only way to reach the cabinet.
import ./cabinet { Cabinet }

// No operation waits, so an interruption can't cancel the command that switches everything off.
pub port Rig {
  switch_on(outputs: [Size])
  switch_all_off()
  sample() -> List<Bool>
}

pub shared type SimulatedRig { pub cabinet: Cabinet }

pub SimulatedRig is Rig {
  fn switch_on(edit self, outputs: [Size]) { @cabinet.switch_on(outputs, Clock.monotonic()) }
  fn switch_all_off(edit self) { @cabinet.switch_all_off(Clock.monotonic()) }
  fn sample(edit self) -> List<Bool> { @cabinet.sample(Clock.monotonic()) }
}
