import sim
import ./cabinet { Cabinet, Defect }
import ./diagnosis { Verdict }
import ./samples { expect_safe, plain_wires }

// Fails the test as soon as a command breaks a safety rule, counting relays that are still closed.
shared type WatchedRig {
  job: Job,
  cabinet: Cabinet,
  commanded: List<Size> = [],
  pulses: List<List<Size>> = [],
}

WatchedRig is Rig {
  fn switch_on(edit self, outputs: [Size]) {
    now = Clock.monotonic()
    @pulses.push(copy outputs)
    @commanded.extend(outputs)
    var live = copy @commanded
    for output in 0..@job.wires.size {
      if @cabinet.is_relay_closed(output, now) { live.push_unique(output) }
    }

    expect_safe(@job.wires, @job.limit, live)
    @cabinet.switch_on(outputs, now)
  }

  fn switch_all_off(edit self) {
    @commanded.clear()
    @cabinet.switch_all_off(Clock.monotonic())
  }

  fn sample(edit self) -> List<Bool> { @cabinet.sample(Clock.monotonic()) }
}

fn watched(job: Job, defects: [Defect]) -> WatchedRig {
  WatchedRig { job, cabinet: Cabinet.new(job.wires, defects) }
}

// Nine wires, of which the first two are incompatible.
fn small_job() -> Job {
  var wires = plain_wires(9)
  wires[0].never_with.add(1)
  Job { wires, limit: 300, grace: 200ms }
}

// Runs a job under watch, and returns the verdicts that aren't good.
fn problems(job: Job, defects: [Defect], stop_after: Duration = forever) -> List<(Size, Verdict)> {
  sim.set_max_delay(0ms)
  var rig = watched(job, defects)
  outcome = with Rig = edit rig { tasks.limit_waits(stop_after, () => run(job)) }
  expect rig.commanded.is_empty()

  var found = List<(Size, Verdict)>()
  for wire in 0..job.wires.size {
    verdict = outcome.findings.verdict(wire)
    if verdict is :faulty(_) { expect rig.pulses.count(outputs => outputs == [wire]) >= 2 }
    if verdict is not :good { found.push((wire, verdict)) }
  }

  found
}

test "a good cabinet needs only the rounds" with Rig = watched(small_job(), []) {
  outcome = run(small_job())
  expect outcome.ending == :finished
  expect outcome.findings.evidence.all(evidence => evidence is :cleared)
  expect Rig.pulses == patterns.plan(small_job().wires, 300)
}

test "finds open, swapped, inverted and bridged wires in one run" {
  expect problems(small_job(), [:swap(0, 1), :open(2), :invert(4), :bridge(5, 8)]) == [
    (0, :faulty([:swapped([1])])),
    (1, :faulty([:swapped([0])])),
    (2, :faulty([:open])),
    (4, :faulty([:inverted(4)])),
    (5, :faulty([:bridged([5, 8])])),
    (8, :faulty([:bridged([5, 8])])),
  ]
}

test "slow relays and light flicker aren't faults" {
  expect problems(small_job(), [:slow(0, 210ms), :sticky(1, 1s), :flicker(2, 10)]).is_empty()
}

test "a slow relay on a broken wire has dropped out before its rival is switched" {
  expect problems(small_job(), [:slow(0, each(40ms, 240ms)), :open(0), :open(1)])
    == [(0, :faulty([:open])), (1, :faulty([:open]))]
}

test "heavy flicker leaves just its own wire untested" {
  wire: Size = each(0..9)
  expect problems(small_job(), [:flicker(wire, each(40, 50))]) == [(wire, :untested(:flickering))]
}

test "an output over the limit is never switched, even if its input answers another" {
  var job = small_job()
  job.wires[3].current = 301
  expect problems(job, [:bridge(2, 3)])
    == [(2, :faulty([:bridged([2, 3])])), (3, :untested(:over_limit))]
}

test "a stuck relay stops the run" with Rig = watched(small_job(), [:sticky(0, 1h)]) {
  expect run(small_job()).ending == :stuck([0])
  expect Rig.pulses.size == 1 and Rig.commanded.is_empty()
}
