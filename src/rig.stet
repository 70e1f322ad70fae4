// The test rig, which is the worker's only way to reach the cabinet.
import ./cabinet { Cabinet }

// No operation waits, so an interruption can't cancel the command that switches everything off.
pub port Rig {
  switch_on(outputs: [Size])
  switch_all_off()
  sample() -> List<Bool>
}

pub type Command = on(outputs: List<Size>) | all_off
pub data Received { at: MonotonicTime, command: Command }

// It keeps its trace for later, since printing could block while outputs are on.
pub shared type SimulatedRig { pub cabinet: Cabinet, pub received: List<Received> = [] }

pub SimulatedRig is Rig {
  fn switch_on(edit self, outputs: [Size]) {
    now = Clock.monotonic()
    @cabinet.switch_on(outputs, now)
    @received.push(Received { at: now, command: :on(copy outputs) })
  }

  fn switch_all_off(edit self) {
    now = Clock.monotonic()
    @cabinet.switch_all_off(now)
    @received.push(Received { at: now, command: :all_off })
  }

  fn sample(edit self) -> List<Bool> { @cabinet.sample(Clock.monotonic()) }
}
