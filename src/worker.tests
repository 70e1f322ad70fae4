// Examples of whole runs. mild_cabinets.tests and harsh_cabinets.tests have the generated ones.
import sim
import ./cabinet { Defect }
import ./diagnosis { Reason, Verdict }
import ./rigs { BrokenRig, Chatter, Failing, FailingRig, LooseRig, problems, watched }
import ./samples { drawing_with, job_for, only, plain_drawing }

// Nine wires, of which the first two are incompatible.
fn small_job() -> Job {
  var drawing = plain_drawing(9)
  drawing.outputs[0].never_with.add(1)
  job_for(drawing)
}

fn recheck(outputs: [Size]) -> Job { Job { ..small_job(), scope: only(outputs) } }

test "a good cabinet needs only the rounds" with Rig = watched(small_job(), []) {
  outcome = run(small_job())
  expect outcome.ending == :finished
  expect outcome.findings.evidence.all(evidence => evidence is :cleared)
  expect Rig.pulses == patterns.plan(small_job().drawing.outputs, 300)
}

test "a good cabinet with NC contacts needs no retests" {
  job = job_for(drawing_with("NC NO+NC NC NC+NO NO"))
  with Rig = watched(job, []) {
    expect run(job).findings.verdicts().all(verdict => verdict is :good)
    expect Rig.pulses == patterns.plan(job.drawing.outputs, 300)
  }
}

test "finds open, swapped, inverted and bridged wires in one run" {
  expect problems(small_job(), [:swap(0, 1), :open(2), :invert(4), :bridge(5, 8)]) == [
    (0, :faulty([:swapped([1])])),
    (1, :faulty([:swapped([0])])),
    (2, :faulty([:open])),
    (4, :faulty([:inverted(4)])),
    (5, :faulty([:bridged([5, 8])])),
    (8, :faulty([:bridged([5, 8])])),
  ]
}

test "a fault in one of an output's wires leaves the other good" {
  job = job_for(drawing_with("NO+NC NO+NC NO+NC NO"))
  expect problems(job, [:open(1), :invert(3), :bridge(4, 6)]) == [
    (1, :faulty([:open])),
    (3, :faulty([:inverted(3)])),
    (4, :faulty([:bridged([4, 6])])),
    (6, :faulty([:bridged([4, 6])])),
  ]
}

test "a sticking relay doesn't change what a retest finds of an NC wire that it's bridged to" {
  sticky = Defect.sticky(0, 100ms * each(0..=20))
  expect problems(job_for(drawing_with("NO NC")), [:bridge(0, 1), sticky])
    == [(0, :faulty([:stuck_on])), (1, :faulty([:bridged([0, 1])]))]
  expect problems(job_for(drawing_with("NC NC")), [:bridge(0, 1), sticky])
    == [(0, :faulty([:stuck_on])), (1, :faulty([:stuck_on]))]
}

test "a bridge between neighbors doesn't get the whole cabinet retested" {
  job = job_for(plain_drawing(256), limit: 30_000)
  expect problems(job, [:bridge(127, 128)], stop_after: 20s).map(((wire, _)) => wire) == [127, 128]
}

test "slow relays and light flicker aren't faults" {
  expect problems(small_job(), [:slow(0, 210ms), :sticky(1, 1s), :flicker(2, 10)]).is_empty()
}

test "a slow relay on a broken wire has dropped out before its rival is switched" {
  expect problems(small_job(), [:slow(0, each(40ms, 240ms)), :open(0), :open(1)])
    == [(0, :faulty([:open])), (1, :faulty([:open]))]
}

test "a sticking relay that no input shows has dropped out before its rival is switched" {
  sticky = Defect.sticky(0, each(300ms, 2s))
  (hidden_by, verdict): (Defect, Verdict) =
    each((:open(0), :faulty([:open])), (:flicker(0, 50), :untested(:flickering)))
  expect problems(small_job(), [sticky, hidden_by]) == [(0, verdict)]
}

test "an unseen relay only holds up the outputs that it can't be on with" {
  var job = job_for(plain_drawing(2), limit: 200)
  expect problems(job, [:open(0)], stop_after: 3s) == [(0, :faulty([:open]))]
  job.limit = 199
  expect problems(job, [:open(0)], stop_after: 3s).size == 2
}

test "heavy flicker leaves just its own wire untested" {
  wire: Size = each(0..9)
  expect problems(small_job(), [:flicker(wire, each(40, 50))]) == [(wire, :untested(:flickering))]
}

test "a wire that's swapped onto a flickering input isn't called open" {
  job = job_for(plain_drawing(2))
  expect problems(job, [:swap(0, 1), :flicker(1, 50)])
    == [(0, :faulty([:open_or_swapped])), (1, :faulty([:strays([0])]))]
}

test "a short plan doesn't pass an open wire whose input flickers" {
  set_time_limit(120s)
  var drawing = plain_drawing(each(1, 2))
  drawing.outputs[0].settle = 2ms * each(0..60)
  found = problems(job_for(drawing), [:open(0), :flicker(0, each(35..=50))])
  expect found.any(((wire, _)) => wire == 0)
}

test "an output over the limit is never switched, even if its input answers another" {
  var job = small_job()
  job.drawing.outputs[3].current = 301
  expect problems(job, [:bridge(2, 3)])
    == [(2, :faulty([:bridged([2, 3])])), (3, :untested(:over_limit))]
}

test "a bridged wire doesn't pass when its slow relay closes in the middle of a reading" {
  var job = job_for(plain_drawing(2))
  job.drawing.outputs[0].current = 301
  job.drawing.outputs[0].settle = 2ms * each(0..40)
  expect problems(job, [:bridge(0, 1), :slow(1, 32ms), :flicker(0, 5), :flicker(1, 5)])
    == [(0, :untested(:over_limit)), (1, :faulty([:bridged([0, 1])]))]
}

test "a bridge is found whenever its relay closes, and however long a reading takes" {
  set_time_limit(120s)
  (own, other) = each((0, 10), (10, 0), (10, 10))
  defects: [Defect] = [
    :bridge(0, 1),
    :open(0),
    :slow(1, 2ms * each(5..=105)),
    :flicker(0, other),
    :flicker(1, own),
    :flicker(2, each(0, 25)),  // This makes readings take several windows.
  ]
  found = problems(job_for(plain_drawing(3)), defects)
  expect found.has((1, :faulty([:bridged([0, 1])])))
}

test "an inverted input is listed, even if only a bridge can reach it" {
  var job = small_job()
  job.drawing.outputs[3].current = 301
  expect problems(job, [:bridge(2, 3), :invert(3)])
    == [(2, :faulty([:bridged([2, 3]), :inverted(3)])), (3, :untested(:over_limit))]
}

test "a welded relay's rival is never switched, and everything else is checked" {
  expect problems(small_job(), [:welded(0), :open(4)])
    == [(0, :faulty([:stuck_on])), (1, :untested(:held_back([0]))), (4, :faulty([:open]))]
  expect problems(small_job(), [:welded(1)])
    == [(0, :untested(:held_back([1]))), (1, :faulty([:stuck_on]))]
}

test "a retest that moves an input frees the output's rival" {
  expect problems(small_job(), [:invert(0)]) == [(0, :faulty([:inverted(0)]))]
  expect problems(small_job(), [:invert(1), :open(0)])
    == [(0, :faulty([:open])), (1, :faulty([:inverted(1)]))]
}

test "the outputs that a retest frees take part in the rounds, and it isn't repeated" {
  sim.set_max_delay(0ms)
  var job = job_for(plain_drawing(100), limit: 1000)
  for rival in 1..100 { job.drawing.outputs[0].never_with.add(rival) }
  with Rig = watched(job, [:invert(0)]) {
    expect run(job).findings.verdicts().count(verdict => verdict is :good) == 99
    expect Rig.pulses[..2] == [[0], [0]]
    expect Rig.pulses[2..] == patterns.plan(job.drawing.outputs, job.limit)
  }
}

test "a run that stops in the rounds leaves every wire untested, even after an early retest" {
  found = problems(small_job(), [:invert(0), :sticky(8, 1h)])
  expect found.count(((_, verdict)) => verdict == :untested(:unfinished)) == 9
}

test "an output over the limit can't be retested, so it holds back its rival for good" {
  var job = small_job()
  job.drawing.outputs[0].current = 301
  expect problems(job, [:invert(0)])
    == [(0, :untested(:over_limit)), (1, :untested(:held_back([0])))]
}

test "an output still may be welded after its input starts to flicker" {
  sim.set_max_delay(0ms)
  start = Clock.monotonic() + 330ms + 50ms * each(0..40)
  chatter = Chatter { input: 0, start, end: start + 1h }
  findings = with Rig = watched(small_job(), [:welded(0)], [chatter]) { run(small_job()).findings }
  expect findings.may_be_welded == [0] and findings.verdict(1) == :untested(:held_back([0]))
}

test "a stuck relay stops the run" with Rig = watched(small_job(), [:sticky(0, 1h)]) {
  expect run(small_job()).ending == :stuck([0])
  expect Rig.pulses.size == 1 and Rig.commanded.is_empty()
}

test "a stuck relay stops the run, even if its input is lost to flicker during the wait"
    with Rig = watched(small_job(), [:sticky(0, 1h), :flicker(0, 22)]) {
  sim.set_max_delay(0ms)
  expect run(small_job()).ending == :stuck([0])
}

test "a relay that was seen closed, and is never seen to open, stops the run" {
  sim.set_max_delay(0ms)
  job = job_for(plain_drawing(1))
  (chatter_ends, ending): (Duration, Ending) = each((2s, :finished), (3s, :stuck([0])))
  now = Clock.monotonic()
  chatter = Chatter { input: 0, start: now + 1s, end: now + chatter_ends }
  with Rig = watched(job, [:sticky(0, 1s)], [chatter]) { expect run(job).ending == ending }
}

test "an interruption at any moment leaves everything off, and no verdict wrong" {
  defects: [Defect] = [:swap(0, 1), :invert(4)]
  whole = problems(small_job(), defects)
  partial = problems(small_job(), defects, stop_after: 23ms * each(0..560))

  expect partial.all(
    ((wire, verdict)) => verdict == :untested(:unfinished) or whole.has((wire, verdict))
  )
  expect whole.all(faulty => partial.any(listed => listed.0 == faulty.0))
}

test "an interruption doesn't pass a wire whose bridge is hidden from its own retest" {
  found = problems(small_job(), [:bridge(2, 3), :flicker(3, 50)], stop_after: 100ms * each(0..80))
  expect found.any(((wire, _)) => wire == 2)
}

test "the order and lateness of the tasks change nothing"
    with Rig = watched(small_job(), [:swap(0, 1)]) {
  outcome = simulate(only: [], () => run(small_job()))
  expect outcome.findings.evidence[..2] == [:confirmed([1]), :confirmed([0])]
  expect outcome.findings.evidence[2..].all(evidence => evidence is :cleared)
}

test "a recheck of good wires needs no retests, whatever is wrong with the others" {
  var job = recheck([0, 2])
  job.drawing.outputs[8].current = 301
  with Rig = watched(job, [:open(1), :swap(3, 4), :bridge(4, 5), :invert(6), :welded(7)]) {
    expect run(job).findings.verdicts().filter(verdict => verdict is not :left_out)
      == [:good, :good]
    expect Rig.pulses == [[0], [2], [0], [2], [0], [2], [0], [2]]
  }
}

test "a recheck sees a wire reach a left-out input, and doesn't switch that input's output" {
  expect problems(recheck([2]), [:swap(2, 3)]) == [(2, :faulty([:swapped([3])]))]
  expect problems(recheck([2]), [:bridge(2, 3), :slow(2, each(10ms, 200ms))])
    == [(2, :faulty([:bridged([2, 3])]))]
  expect problems(recheck([2]), [:bridge(2, 3), :invert(3)])
    == [(2, :faulty([:bridged([2, 3]), :inverted(3)]))]
}

test "a left-out output that may be welded holds back its rival, and isn't retested to free it" {
  defect: Defect = each(:welded(0), :invert(0))
  expect problems(recheck([1, 2]), [defect]) == [(1, :untested(:held_back([0])))]
}

test "a named output that may be welded is retested, and frees its rival" {
  expect problems(recheck([0, 1]), [:invert(0)]) == [(0, :faulty([:inverted(0)]))]
}

test "a recheck lets a slow left-out rival drop out, if it was on before the run" {
  var job = recheck([0])
  job.drawing.outputs[1].settle = 2s
  var rig = watched(job, [])
  rig.cabinet.switch_on([1], Clock.monotonic())
  expect tasks.sleep(2s) is :woke
  with Rig = edit rig { expect run(job).findings.verdict(0) == :good }
}

test "a recheck that's interrupted at any moment still leaves the other wires out" {
  found = problems(recheck([2]), [:swap(2, 3)], stop_after: 23ms * each(0..200))
  expect found == [(2, :untested(:unfinished))] or found == [(2, :faulty([:swapped([3])]))]
}

// It makes no contact in the rounds, and then does in these pulses of its retest.
fn loose_verdict(contact_in: [Int]) -> Verdict {
  job = job_for(plain_drawing(1))
  rounds = patterns.plan(job.drawing.outputs, job.limit).size
  with Rig = LooseRig { contact_in: contact_in.map(pulse => rounds + pulse) } {
    run(job).findings.verdict(0)
  }
}

test "a fault has to repeat in its retest" {
  expect loose_verdict([]) == :faulty([:open])
  expect loose_verdict([2, 3]) == :good
  expect loose_verdict([1, 3, 4]) == :good
  expect loose_verdict([1, 3]) == :untested(:inconsistent)
}

test "a cleared wire isn't good once its input goes wrong, even if that retest never ends" {
  (failing, reason): (Failing, Reason) =
    each((:follows, :erratic), (:sticks, :erratic), (:chatters, :flickering))
  retests_allowed = each(1, 4)
  with Rig = FailingRig { failing } {
    outcome = tasks.cancel_when(
      () => run(small_job()),
      () => {
        while Rig.retests <= retests_allowed and tasks.sleep(10ms) is :woke {}
      },
    )

    expect outcome.findings.verdict(1) == :untested(reason)
    expect outcome.findings.verdict(2) == :good
  }
}

test "a panic still switches everything off" with Rig = BrokenRig {} {
  sim.allow_panics(1)
  expect run(small_job()) fails
  expect Rig.switch_on called and not Rig.is_on
}
