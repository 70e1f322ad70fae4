// Fake rigs for the worker's tests, and a run that's watched for breaches of the safety rules.
import sim
import tasks
import ./cabinet { Cabinet, Defect }
import ./diagnosis { Verdict }
import ./drawing { Drawing }
import ./model { starts_wrong, true_rivals }
import ./rig { Rig }
import ./samples { expect_safe }
import ./worker { Job, Outcome }

// For a while, the input changes at every sample. Unlike random flicker, that never looks steady.
pub data Chatter { input: Size, start: MonotonicTime, end: MonotonicTime }

// Fails the test as soon as a command breaks a safety rule, counting relays that are still closed.
pub shared type WatchedRig {
  job: Job,
  pub cabinet: Cabinet,
  pub commanded: List<Size> = [],
  pub pulses: List<List<Size>> = [],
  unwatchable: List<Size> = [],  // These only count while they're commanded on.
  welded: List<Size> = [],
  chatter: List<Chatter> = [],
  samples: Int = 0,
}

pub WatchedRig is Rig {
  fn switch_on(edit self, outputs: [Size]) {
    now = Clock.monotonic()
    expect outputs.all(output => @job.scope.has(output))
    @pulses.push(copy outputs)
    @commanded.extend(outputs)
    var live = copy @commanded
    for output in 0..@job.drawing.outputs.size {
      if @unwatchable.has(output) { continue }
      if @welded.has(output) {
        // It draws no current unless it's commanded on.
        expect true_rivals(@job.drawing, output).all(rival => not outputs.has(rival))
      } else if @cabinet.is_relay_closed(output, now) {
        live.push_unique(output)
      }
    }

    expect_safe(@job.drawing.outputs, @job.limit, live)
    @cabinet.switch_on(outputs, now)
  }

  fn switch_all_off(edit self) {
    @commanded.clear()
    @cabinet.switch_all_off(Clock.monotonic())
  }

  fn sample(edit self) -> List<Bool> {
    now = Clock.monotonic()
    @samples += 1
    var levels = @cabinet.sample(now)
    for spell in @chatter {
      if spell.start <= now < spell.end { levels[spell.input] = @samples % 2 == 0 }
    }

    levels
  }
}

pub fn watched(job: Job, defects: [Defect], chatter: [Chatter] = []) -> WatchedRig {
  welded = defects.filter_map(defect => if defect is :welded(output) { output } else { none })

  // Nothing warns of a weld that leaves its own output's inputs at their drawn levels.
  unwatchable = welded.filter(output => not starts_wrong(job.drawing, defects, output))
  WatchedRig {
    job,
    cabinet: Cabinet.new(job.drawing, defects),
    welded,
    unwatchable,
    chatter: copy chatter,
  }
}

// Nothing that's incompatible with an output that looked welded was switched before that output had
// been pulsed alone twice, nor at all if it really is welded.
fn expect_no_rival_of_a_weld(drawing: Drawing, defects: [Defect], pulses: [List<Size>]) {
  for output in 0..drawing.outputs.size {
    if not starts_wrong(drawing, defects, output) { continue }
    rivals = true_rivals(drawing, output)
    first = pulses.find_where(outputs => outputs.any(other => rivals.has(other))) else continue
    expect pulses[..first].count(outputs => outputs == [output]) >= 2
    expect not defects.has(:welded(output))
  }
}

pub data WatchedRun { outcome: Outcome, pulses: List<List<Size>> }

// Runs a job under watch, and expects what has to hold of any run. `unwatchable` has the relays
// that may stay closed without the worker being to blame.
pub fn run_watched(
  job: Job,
  defects: [Defect],
  stop_after: Duration,
  unwatchable: [Size] = [],
) -> WatchedRun {
  sim.set_max_delay(0ms)
  var rig = watched(job, defects)
  rig.unwatchable.extend(unwatchable)
  outcome = with Rig = edit rig { tasks.limit_waits(stop_after, () => worker.run(job)) }
  expect rig.commanded.is_empty()
  expect_no_rival_of_a_weld(job.drawing, defects, rig.pulses)

  for at, wire in job.drawing.wires {
    verdict = outcome.findings.verdict(at)
    if verdict is :faulty(_) {
      expect rig.pulses.count(outputs => outputs == [wire.output]) >= 2
    }

    expect (verdict is :left_out) == not job.scope.has(wire.output)
  }

  WatchedRun { outcome, pulses: rig.pulses }
}

// Runs a job under watch, and returns the verdicts that aren't good or left out.
pub fn problems(
  job: Job,
  defects: [Defect],
  stop_after: Duration = forever,
) -> List<(Size, Verdict)> {
  var found = List<(Size, Verdict)>()
  for wire, verdict in run_watched(job, defects, stop_after).outcome.findings.verdicts() {
    if verdict is not :good | :left_out { found.push((wire, verdict)) }
  }

  found
}

// One wire with a loose terminal, which only makes contact in these pulses, counting from 1.
pub shared type LooseRig { pub contact_in: List<Int>, pub pulses: Int = 0, pub is_on: Bool = false }

pub LooseRig is Rig {
  fn switch_on(edit self, _outputs: [Size]) {
    @pulses += 1
    @is_on = true
  }

  fn switch_all_off(edit self) { @is_on = false }
  fn sample(self) -> List<Bool> { [@is_on and @contact_in.has(@pulses)] }
}

pub type Failing = follows | sticks | chatters

// Nine wires, of which the first is open. The second is sound until the first's retest, when its
// input goes wrong.
pub shared type FailingRig {
  pub failing: Failing,
  pub on: List<Size> = [],
  pub retests: Int = 0,
  pub samples: Int = 0,
}

pub FailingRig is Rig {
  fn switch_on(edit self, outputs: [Size]) {
    @on = copy outputs
    if outputs == [0] { @retests += 1 }
  }

  fn switch_all_off(edit self) { @on.clear() }

  fn sample(edit self) -> List<Bool> {
    @samples += 1
    var levels = List.filled_by(9, input => input != 0 and @on.has(input))
    if @retests == 1 {
      levels[1] = match @failing {
        :follows => @on.has(0)
        :sticks => true
        :chatters => @samples % 2 == 0
      }
    }

    levels
  }
}

// Once an output is on, it makes the scanner panic by reporting too many inputs.
pub shared type BrokenRig { pub is_on: Bool = false }

pub BrokenRig is Rig {
  fn switch_on(edit self, _outputs: [Size]) { @is_on = true }
  fn switch_all_off(edit self) { @is_on = false }
  fn sample(self) -> List<Bool> {
    List.filled(if @is_on { 10 } else { 9 }, false)
  }
}
