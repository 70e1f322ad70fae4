import sim
import ./cabinet { Cabinet, Defect }
import ./diagnosis { Fault, Findings, Reason, Verdict }
import ./model {
  drawn_answer, flickers_heavily, has_masking_relay, is_unwatchable, others_reaching, share_of,
  starts_wrong, sticks_longer, true_answers, true_holders, true_rest, true_rivals, wrong_at_rest,
}
import ./rigs {
  BrokenRig, Chatter, Failing, FailingRig, LooseRig, WatchedRun, problems, run_watched, watched,
}
import ./samples {
  Contacts, Limit, Sketch, drawing_with, expect_safe, plain_drawing, sketched_drawing,
  with_contacts,
}

// Nine wires, of which the first two are incompatible.
fn small_job() -> Job {
  var drawing = plain_drawing(9)
  drawing.outputs[0].never_with.add(1)
  Job { drawing, limit: 300, grace: 200ms }
}

test "a good cabinet needs only the rounds" with Rig = watched(small_job(), []) {
  outcome = run(small_job())
  expect outcome.ending == :finished
  expect outcome.findings.evidence.all(evidence => evidence is :cleared)
  expect Rig.pulses == patterns.plan(small_job().drawing.outputs, 300)
}

test "a good cabinet with NC contacts needs no retests" {
  job = Job { ..small_job(), drawing: drawing_with("NC NO+NC NC NC+NO NO") }
  with Rig = watched(job, []) {
    expect run(job).findings.verdicts().all(verdict => verdict is :good)
    expect Rig.pulses == patterns.plan(job.drawing.outputs, 300)
  }
}

test "finds open, swapped, inverted and bridged wires in one run" {
  expect problems(small_job(), [:swap(0, 1), :open(2), :invert(4), :bridge(5, 8)]) == [
    (0, :faulty([:swapped([1])])),
    (1, :faulty([:swapped([0])])),
    (2, :faulty([:open])),
    (4, :faulty([:inverted(4)])),
    (5, :faulty([:bridged([5, 8])])),
    (8, :faulty([:bridged([5, 8])])),
  ]
}

test "a fault in one of an output's wires leaves the other good" {
  job = Job { ..small_job(), drawing: drawing_with("NO+NC NO+NC NO+NC NO") }
  expect problems(job, [:open(1), :invert(3), :bridge(4, 6)]) == [
    (1, :faulty([:open])),
    (3, :faulty([:inverted(3)])),
    (4, :faulty([:bridged([4, 6])])),
    (6, :faulty([:bridged([4, 6])])),
  ]
}

test "a sticking relay doesn't change what a retest finds of an NC wire that it's bridged to" {
  sticky = Defect.sticky(0, 100ms * each(0..=20))
  expect problems(Job { ..small_job(), drawing: drawing_with("NO NC") }, [:bridge(0, 1), sticky])
    == [(0, :faulty([:stuck_on])), (1, :faulty([:bridged([0, 1])]))]
  expect problems(Job { ..small_job(), drawing: drawing_with("NC NC") }, [:bridge(0, 1), sticky])
    == [(0, :faulty([:stuck_on])), (1, :faulty([:stuck_on]))]
}

test "a bridge between neighbors doesn't get the whole cabinet retested" {
  job = Job { drawing: plain_drawing(256), limit: 30_000, grace: 200ms }
  expect problems(job, [:bridge(127, 128)], stop_after: 20s).map(((wire, _)) => wire) == [127, 128]
}

test "slow relays and light flicker aren't faults" {
  expect problems(small_job(), [:slow(0, 210ms), :sticky(1, 1s), :flicker(2, 10)]).is_empty()
}

test "a slow relay on a broken wire has dropped out before its rival is switched" {
  expect problems(small_job(), [:slow(0, each(40ms, 240ms)), :open(0), :open(1)])
    == [(0, :faulty([:open])), (1, :faulty([:open]))]
}

test "a sticking relay that no input shows has dropped out before its rival is switched" {
  sticky = Defect.sticky(0, each(300ms, 2s))
  (hidden_by, verdict): (Defect, Verdict) =
    each((:open(0), :faulty([:open])), (:flicker(0, 50), :untested(:flickering)))
  expect problems(small_job(), [sticky, hidden_by]) == [(0, verdict)]
}

test "an unseen relay only holds up the outputs that it can't be on with" {
  var job = Job { drawing: plain_drawing(2), limit: 200, grace: 200ms }
  expect problems(job, [:open(0)], stop_after: 3s) == [(0, :faulty([:open]))]
  job.limit = 199
  expect problems(job, [:open(0)], stop_after: 3s).size == 2
}

test "heavy flicker leaves just its own wire untested" {
  wire: Size = each(0..9)
  expect problems(small_job(), [:flicker(wire, each(40, 50))]) == [(wire, :untested(:flickering))]
}

test "a wire that's swapped onto a flickering input isn't called open" {
  job = Job { ..small_job(), drawing: plain_drawing(2) }
  expect problems(job, [:swap(0, 1), :flicker(1, 50)])
    == [(0, :faulty([:open_or_swapped])), (1, :faulty([:strays([0])]))]
}

test "a short plan doesn't pass an open wire whose input flickers" {
  set_time_limit(120s)
  var drawing = plain_drawing(each(1, 2))
  drawing.outputs[0].settle = 2ms * each(0..60)
  found = problems(Job { ..small_job(), drawing }, [:open(0), :flicker(0, each(35..=50))])
  expect found.any(((wire, _)) => wire == 0)
}

test "an output over the limit is never switched, even if its input answers another" {
  var job = small_job()
  job.drawing.outputs[3].current = 301
  expect problems(job, [:bridge(2, 3)])
    == [(2, :faulty([:bridged([2, 3])])), (3, :untested(:over_limit))]
}

test "a bridged wire doesn't pass when its slow relay closes in the middle of a reading" {
  var job = Job { ..small_job(), drawing: plain_drawing(2) }
  job.drawing.outputs[0].current = 301
  job.drawing.outputs[0].settle = 2ms * each(0..40)
  expect problems(job, [:bridge(0, 1), :slow(1, 32ms), :flicker(0, 5), :flicker(1, 5)])
    == [(0, :untested(:over_limit)), (1, :faulty([:bridged([0, 1])]))]
}

test "a bridge is found whenever its relay closes, and however long a reading takes" {
  set_time_limit(120s)
  (own, other) = each((0, 10), (10, 0), (10, 10))
  defects: [Defect] = [
    :bridge(0, 1),
    :open(0),
    :slow(1, 2ms * each(5..=105)),
    :flicker(0, other),
    :flicker(1, own),
    :flicker(2, each(0, 25)),  // This makes readings take several windows.
  ]
  found = problems(Job { ..small_job(), drawing: plain_drawing(3) }, defects)
  expect found.has((1, :faulty([:bridged([0, 1])])))
}

test "an inverted input is listed, even if only a bridge can reach it" {
  var job = small_job()
  job.drawing.outputs[3].current = 301
  expect problems(job, [:bridge(2, 3), :invert(3)])
    == [(2, :faulty([:bridged([2, 3]), :inverted(3)])), (3, :untested(:over_limit))]
}

test "a welded relay's rival is never switched, and everything else is checked" {
  expect problems(small_job(), [:welded(0), :open(4)])
    == [(0, :faulty([:stuck_on])), (1, :untested(:held_back([0]))), (4, :faulty([:open]))]
  expect problems(small_job(), [:welded(1)])
    == [(0, :untested(:held_back([1]))), (1, :faulty([:stuck_on]))]
}

test "a retest that moves an input frees the output's rival" {
  expect problems(small_job(), [:invert(0)]) == [(0, :faulty([:inverted(0)]))]
  expect problems(small_job(), [:invert(1), :open(0)])
    == [(0, :faulty([:open])), (1, :faulty([:inverted(1)]))]
}

test "the outputs that a retest frees take part in the rounds, and it isn't repeated" {
  sim.set_max_delay(0ms)
  var job = Job { drawing: plain_drawing(100), limit: 1000, grace: 200ms }
  for rival in 1..100 { job.drawing.outputs[0].never_with.add(rival) }
  with Rig = watched(job, [:invert(0)]) {
    expect run(job).findings.verdicts().count(verdict => verdict is :good) == 99
    expect Rig.pulses[..2] == [[0], [0]]
    expect Rig.pulses[2..] == patterns.plan(job.drawing.outputs, job.limit)
  }
}

test "a run that stops in the rounds leaves every wire untested, even after an early retest" {
  found = problems(small_job(), [:invert(0), :sticky(8, 1h)])
  expect found.count(((_, verdict)) => verdict == :untested(:unfinished)) == 9
}

test "an output over the limit can't be retested, so it holds back its rival for good" {
  var job = small_job()
  job.drawing.outputs[0].current = 301
  expect problems(job, [:invert(0)])
    == [(0, :untested(:over_limit)), (1, :untested(:held_back([0])))]
}

test "an output still may be welded after its input starts to flicker" {
  sim.set_max_delay(0ms)
  start = Clock.monotonic() + 330ms + 50ms * each(0..40)
  chatter = Chatter { input: 0, start, end: start + 1h }
  findings = with Rig = watched(small_job(), [:welded(0)], [chatter]) { run(small_job()).findings }
  expect findings.may_be_welded == [0] and findings.verdict(1) == :untested(:held_back([0]))
}

test "a stuck relay stops the run" with Rig = watched(small_job(), [:sticky(0, 1h)]) {
  expect run(small_job()).ending == :stuck([0])
  expect Rig.pulses.size == 1 and Rig.commanded.is_empty()
}

test "a stuck relay stops the run, even if its input is lost to flicker during the wait"
    with Rig = watched(small_job(), [:sticky(0, 1h), :flicker(0, 22)]) {
  sim.set_max_delay(0ms)
  expect run(small_job()).ending == :stuck([0])
}

test "an interruption at any moment leaves everything off, and no verdict wrong" {
  defects: [Defect] = [:swap(0, 1), :invert(4)]
  whole = problems(small_job(), defects)
  partial = problems(small_job(), defects, stop_after: 23ms * each(0..560))

  expect partial.all(
    ((wire, verdict)) => verdict == :untested(:unfinished) or whole.has((wire, verdict))
  )
  expect whole.all(faulty => partial.any(listed => listed.0 == faulty.0))
}

test "an interruption doesn't pass a wire whose bridge is hidden from its own retest" {
  found = problems(small_job(), [:bridge(2, 3), :flicker(3, 50)], stop_after: 100ms * each(0..80))
  expect found.any(((wire, _)) => wire == 2)
}

test "the order and lateness of the tasks change nothing"
    with Rig = watched(small_job(), [:swap(0, 1)]) {
  outcome = simulate(only: [], () => run(small_job()))
  expect outcome.findings.evidence[..2] == [:confirmed([1]), :confirmed([0])]
  expect outcome.findings.evidence[2..].all(evidence => evidence is :cleared)
}

fn recheck(outputs: [Size]) -> Job { Job { ..small_job(), scope: :only(Set.of(outputs)) } }

test "a recheck of good wires needs no retests, whatever is wrong with the others" {
  var job = recheck([0, 2])
  job.drawing.outputs[8].current = 301
  with Rig = watched(job, [:open(1), :swap(3, 4), :bridge(4, 5), :invert(6), :welded(7)]) {
    expect run(job).findings.verdicts().filter(verdict => verdict is not :left_out)
      == [:good, :good]
    expect Rig.pulses == [[0], [2], [0], [2], [0], [2], [0], [2]]
  }
}

test "a recheck sees a wire reach a left-out input, and doesn't switch that input's output" {
  expect problems(recheck([2]), [:swap(2, 3)]) == [(2, :faulty([:swapped([3])]))]
  expect problems(recheck([2]), [:bridge(2, 3), :slow(2, each(10ms, 200ms))])
    == [(2, :faulty([:bridged([2, 3])]))]
  expect problems(recheck([2]), [:bridge(2, 3), :invert(3)])
    == [(2, :faulty([:bridged([2, 3]), :inverted(3)]))]
}

test "a left-out output that may be welded holds back its rival, and isn't retested to free it" {
  defect: Defect = each(:welded(0), :invert(0))
  expect problems(recheck([1, 2]), [defect]) == [(1, :untested(:held_back([0])))]
}

test "a named output that may be welded is retested, and frees its rival" {
  expect problems(recheck([0, 1]), [:invert(0)]) == [(0, :faulty([:inverted(0)]))]
}

test "a recheck lets a slow left-out rival drop out, if it was on before the run" {
  var job = recheck([0])
  job.drawing.outputs[1].settle = 2s
  var rig = watched(job, [])
  rig.cabinet.switch_on([1], Clock.monotonic())
  expect tasks.sleep(2s) is :woke
  with Rig = edit rig { expect run(job).findings.verdict(0) == :good }
}

test "a recheck that's interrupted at any moment still leaves the other wires out" {
  found = problems(recheck([2]), [:swap(2, 3)], stop_after: 23ms * each(0..200))
  expect found == [(2, :untested(:unfinished))] or found == [(2, :faulty([:swapped([3])]))]
}

// It makes no contact in the rounds, and then does in these pulses of its retest.
fn loose_verdict(contact_in: [Int]) -> Verdict {
  job = Job { ..small_job(), drawing: plain_drawing(1) }
  rounds = patterns.plan(job.drawing.outputs, job.limit).size
  with Rig = LooseRig { contact_in: contact_in.map(pulse => rounds + pulse) } {
    run(job).findings.verdict(0)
  }
}

test "a fault has to repeat in its retest" {
  expect loose_verdict([]) == :faulty([:open])
  expect loose_verdict([2, 3]) == :good
  expect loose_verdict([1, 3, 4]) == :good
  expect loose_verdict([1, 3]) == :untested(:inconsistent)
}

test "a cleared wire isn't good once its input goes wrong, even if that retest never ends" {
  (failing, reason): (Failing, Reason) =
    each((:follows, :erratic), (:sticks, :erratic), (:chatters, :flickering))
  retests_allowed = each(1, 4)
  with Rig = FailingRig { failing } {
    outcome = tasks.cancel_when(
      () => run(small_job()),
      () => {
        while Rig.retests <= retests_allowed and tasks.sleep(10ms) is :woke {}
      },
    )

    expect outcome.findings.verdict(1) == :untested(reason)
    expect outcome.findings.verdict(2) == :good
  }
}

test "a panic still switches everything off" with Rig = BrokenRig {} {
  sim.allow_panics(1)
  expect run(small_job()) fails
  expect Rig.switch_on called and not Rig.is_on
}

type Kind = open | swap | bridge | invert | slow | sticky | flicker | welded
data Planted { kind: Kind, one: u8, other: u8 }

fn Planted.defect(self, drawing: Drawing) -> Defect {
  (one, other) = (Int(@one) % drawing.wires.size, Int(@other) % drawing.wires.size)
  output = drawing.wires[one].output
  match @kind {
    :open => :open(one)
    :swap => :swap(one, other)
    :bridge => :bridge(one, other)
    :invert => :invert(one)
    :slow => :slow(output, 1ms * (Int(@other) % 201))
    :sticky => :sticky(output, 30ms)
    :flicker => :flicker(one, 5)
    :welded => :welded(output)
  }
}

fn expect_as_if_alone(job: Job, defects: [Defect]) {
  drawing = job.drawing
  found = Map.of_pairs(problems(job, defects))
  for wire, drawn in drawing.wires {
    if not job.scope.has(drawn.output) { continue }
    verdict = found.get(wire) else Verdict.good
    truth = share_of(drawing, wire, true_answers(drawing, defects, drawn.output))
    inputs = truth.map(answer => answer.0)
    sharers = if inputs is [input] {
      others_reaching(job, defects, drawn.output, input)
    } else {
      []
    }

    holders = true_holders(job, defects, drawn.output)
    if drawing.outputs[drawn.output].current > job.limit {
      expect verdict == :untested(:over_limit)
    } else if not holders.is_empty() {
      expect verdict == :untested(:held_back(holders))
    } else if truth == [drawn_answer(drawing, wire)] and sharers.is_empty() {
      expect verdict == :good
    } else {
      :faulty(faults) = verdict else panic("wire {wire} is miswired, but was called {verdict}")
      is_on = true_rest(drawing, defects)[wire]
      wrong_rest = drawn.contact == :normally_open
      expect faults.has(:open) == (inputs.is_empty() and not is_on)
      expect faults.has(:stuck_on) == (inputs.is_empty() and is_on)
      expect faults.has(:swapped(inputs)) == (not inputs.is_empty() and not inputs.has(wire))
      expect faults.has(:bridged(inputs)) == (inputs.size > 1)
      expect faults.has(:shares_input(sharers)) == not sharers.is_empty()
      if truth.has((wire, wrong_rest)) { expect faults.has(:inverted(wire)) }
      expect faults.all(fault => match fault {
        :open | :stuck_on => true
        :swapped(named) | :bridged(named) => named == inputs
        :shares_input(named) => named == sharers
        :inverted(input) => truth.has((input, wrong_rest))
        :open_or_swapped | :strays(_) => false
      })
    }
  }
}

test "finds just what switching every output alone would" (
  first: Sketch,
  more: List<Sketch>,
  contacts: List<Contacts>,
  limit: Limit,
  planted: List<Planted>,
) {
  drawing = with_contacts(sketched_drawing([first] + more), contacts)
  expect_as_if_alone(Job { drawing, limit, grace: 200ms }, planted.map(one => one.defect(drawing)))
}

// Each defect that changes the answers of two outputs, which have `count` wires between them.
fn wiring_defects(count: Size) -> List<Defect> {
  var defects: List<Defect> = [:welded(0), :welded(1)]
  for one in 0..count {
    defects.extend([:open(one), :invert(one)])
    for other in 0..one { defects.extend([:swap(one, other), :bridge(one, other)]) }
  }

  defects
}

test "any two defects meet on a pair of outputs, with each kind of contact" {
  set_time_limit(120s)
  var drawing = drawing_with(each("NO+NC NO", "NO+NC NC", "NO NC"))
  if each(false, true) { drawing.outputs[0].never_with.add(1) }
  defects = wiring_defects(drawing.wires.size)
  expect_as_if_alone(Job { drawing, limit: 200, grace: 200ms }, [each(defects), each(defects)])
}

type Picks = List<u8> where it.size >= 1

fn picked_scope(drawing: Drawing, picks: Picks) -> Scope {
  :only(Set.of(picks.map(pick => Size(Int(pick) % drawing.outputs.size))))
}

fn expect_sound_recheck(job: Job, defects: [Defect]) {
  expect_as_if_alone(job, defects)

  // Once a recheck has passed, a whole check sends nobody back to those wires, unless a left-out
  // output reaches both inputs of a named one. Only switching it could show that.
  if not problems(job, defects).is_empty() { return }
  for (wire, verdict) in problems(Job { ..job, scope: :whole }, defects) {
    if job.scope.has(job.drawing.wires[wire].output) and verdict is :faulty(faults) {
      [:shares_input(others)] = faults else panic("the recheck missed {faults}")
      own = job.drawing.inputs_of([job.drawing.wires[wire].output]).keys()
      expect own.size == 2 and others.all(other => {
        not job.scope.has(other)
          and true_answers(job.drawing, defects, other).map(answer => answer.0) == own
      })
    }
  }
}

test "a recheck can't see a bridge whose faults cancel, and that only a left-out output shows" {
  job = Job { ..recheck([0]), drawing: drawing_with("NO+NC NO") }
  defects: [Defect] = [:swap(1, 2), :bridge(0, 2), :invert(1), :open(1)]
  expect true_rest(job.drawing, defects) == true_rest(job.drawing, [])
  expect true_answers(job.drawing, defects, 0) == true_answers(job.drawing, [], 0)
  expect_sound_recheck(job, defects)
}

test "a recheck finds just what switching each named output alone would" (
  sketches: FewSketches,
  contacts: List<Contacts>,
  limit: Limit,
  planted: List<Planted>,
  picks: Picks,
) {
  drawing = with_contacts(sketched_drawing(sketches), contacts)
  job = Job { drawing, limit, grace: 200ms, scope: picked_scope(drawing, picks) }
  expect_sound_recheck(job, planted.map(one => one.defect(drawing)))
}

test "any two defects meet on a pair of outputs, of which one is left out" {
  set_time_limit(120s)
  var drawing = drawing_with(each("NO+NC NO", "NO+NC NC", "NO NC"))
  if each(false, true) { drawing.outputs[0].never_with.add(1) }
  job = Job { ..recheck([each(0, 1)]), drawing }
  defects = wiring_defects(drawing.wires.size)
  expect_sound_recheck(job, [each(defects), each(defects)])
}

// What a wire's output moves, leaving out the inputs that the run gave up on, and its partner's
// share.
fn visible_share(findings: Findings, defects: [Defect], wire: Size) -> List<(Size, Bool)> {
  answers = true_answers(findings.drawing, defects, findings.drawing.wires[wire].output)
  share_of(
    findings.drawing,
    wire,
    answers.filter(answer => findings.at_rest[answer.0] != :flickering),
  )
}

// Whether an electrician who was sent to this wire would find this fault.
fn is_real(fault: Fault, wire: Size, findings: Findings, defects: [Defect]) -> Bool {
  drawing = findings.drawing
  drawn = drawing.wires[wire]
  visible = visible_share(findings, defects, wire)
  truth = share_of(drawing, wire, true_answers(drawing, defects, drawn.output))

  // If an output's two wires trade, and one input flickers, the other goes to its own wire.
  answers = if visible == truth.filter(answer => findings.at_rest[answer.0] != :flickering) {
    truth
  } else {
    visible
  }

  reached = Set.of(answers.map(answer => answer.0))
  match fault {
    :open => reached.is_empty()
    :open_or_swapped => not reached.has(wire)
    :stuck_on => not reached.has(wire)
      and true_rest(drawing, defects)[wire]
      and reached.all(input => flickers_heavily(defects, input))
    :swapped(named) => not reached.has(wire) and reached.has_all(Set.of(named))
    :bridged(named) => named.size > 1 and reached.has_all(Set.of(named))
    :strays(named) => not named.has(wire) and reached.has_all(Set.of(named))
    :inverted(input) => answers.has((input, drawn.contact == :normally_open))
    :shares_input(others) => others.all(other => {
      other != drawn.output
        and true_answers(drawing, defects, other).any(answer => reached.has(answer.0))
    })
  }
}

fn expect_truthful(job: Job, defects: [Defect], stop_after: Duration) {
  var unwatchable = List<Size>()
  for output in 0..job.drawing.outputs.size {
    if is_unwatchable(job.drawing, defects, output) { unwatchable.push(output) }
  }

  WatchedRun { outcome, pulses } = run_watched(job, defects, stop_after, unwatchable)
  if has_masking_relay(job.drawing, defects) { return }  // README.md gives this as a limit.

  match outcome.ending {
    :finished => {}
    :interrupted => expect stop_after != forever
    :stuck(inputs) => {
      // Heavy flicker can hide a relay that drops out near the end of the wait.
      is_hidden = inputs.all(input => flickers_heavily(defects, input))
      allowed = if is_hidden { 1500ms } else { 2s }
      expect pulses[pulses.size - 1].any(output => sticks_longer(defects, output, allowed))
    }
  }

  at_rest = outcome.findings.at_rest
  for wire, verdict in outcome.findings.verdicts() {
    if at_rest[wire] == :flickering { expect flickers_heavily(defects, wire) }
    output = job.drawing.wires[wire].output
    visible = visible_share(outcome.findings, defects, wire)
    match verdict {
      :left_out => {}
      :good => expect visible == [drawn_answer(job.drawing, wire)]
      :faulty(faults) => expect faults.all(fault => is_real(fault, wire, outcome.findings, defects))
      :untested(:over_limit) => expect job.drawing.outputs[output].current > job.limit
      :untested(:held_back(holders)) => {
        expect pulses.all(outputs => not outputs.has(output))
        expect holders.all(holder => {
          true_rivals(job.drawing, output).has(holder)
            and not wrong_at_rest(job.drawing, defects, holder).is_empty()
        })
      }
      :untested(:flickering) => {
        expect at_rest[wire] == :flickering
        if outcome.ending is :finished { expect visible.is_empty() }
      }
      :untested(:unfinished | :erratic) => expect outcome.ending is not :finished
      :untested(:inconsistent) => panic("wire {wire} has no loose terminal")
    }
  }
}

test "heavy flicker and a sticking relay meet each fault, at either of its ends" {
  job = Job { drawing: plain_drawing(3), limit: each(100, 300), grace: 200ms }
  fault: Defect = each(:open(0), :swap(0, 1), :bridge(0, 1), :invert(0))
  flicker = Defect.flicker(each(0..3), each(20, 35, 50))
  relay: Defect =
    each(:slow(0, 10ms), :slow(0, 200ms), :sticky(0, 1s), :sticky(1, 1s), :sticky(0, 1h))
  expect_truthful(job, [fault, flicker, relay], forever)
}

fn Planted.harsh_defect(self, drawing: Drawing) -> Defect {
  match @defect(drawing) {
    :sticky(output, _) => :sticky(output, 12ms * Int(@other))
    :flicker(input, _) => :flicker(input, 50 - Int(@other) % 50)
    defect => defect
  }
}

// With so few wires, several defects often meet on one.
type FewSketches = List<Sketch> where 1 <= it.size <= 10
type StopStep = Int where 0 <= it <= 750

test "no verdict is false, however harsh the cabinet, and whenever the run is stopped" (
  sketches: FewSketches,
  contacts: List<Contacts>,
  limit: Limit,
  planted: List<Planted>,
  stop_at: StopStep?,
) {
  drawing = with_contacts(sketched_drawing(sketches), contacts)
  defects = planted.map(one => one.harsh_defect(drawing))
  stop_after = stop_at.map(step => 23ms * step) else forever
  expect_truthful(Job { drawing, limit, grace: 200ms }, defects, stop_after)
}

test "no verdict of a recheck is false, however harsh the cabinet, and whenever it's stopped" (
  sketches: FewSketches,
  contacts: List<Contacts>,
  limit: Limit,
  planted: List<Planted>,
  picks: Picks,
  stop_at: StopStep?,
) {
  drawing = with_contacts(sketched_drawing(sketches), contacts)
  job = Job { drawing, limit, grace: 200ms, scope: picked_scope(drawing, picks) }
  stop_after = stop_at.map(step => 23ms * step) else forever
  expect_truthful(job, planted.map(one => one.harsh_defect(drawing)), stop_after)
}

// A wire whose relay takes up to 2 seconds to drop out, and whatever may hide that.
data Sticking { sketch: Sketch, drop_out: u8, is_open: Bool, swap_with: u8?, chatter: (u8, u8)? }
type FewSticking = List<Sticking> where 1 <= it.size <= 6

test "relays that drop out within 2 seconds never overlap, whether or not an input shows them" (
  drawn: FewSticking,
  contacts: List<Contacts>,
  limit: Limit,
) {
  sim.set_max_delay(0ms)
  drawing = with_contacts(sketched_drawing(drawn.map(wire => wire.sketch)), contacts)
  job = Job { drawing, limit, grace: 200ms }
  var defects = List<Defect>(), chatter = List<Chatter>()
  for at, wire in drawn {
    defects.push(:sticky(at, 2s - 7ms * Int(wire.drop_out)))
    if wire.is_open { defects.push(:open(at)) }
    if wire.swap_with is some(other) { defects.push(:swap(at, Int(other) % drawing.wires.size)) }
    if wire.chatter is some((delay, length)) {
      start = Clock.monotonic() + 20ms * Int(delay)
      chatter.push(Chatter { input: at, start, end: start + 20ms * Int(length) })
    }
  }

  with Rig = watched(job, defects, chatter) {
    ending = run(job).ending

    // It only stops for an input that chatters to the end of the wait, and so hides its release.
    now = Clock.monotonic()
    hidden = chatter.filter(spell => spell.start < now < spell.end + 32ms).map(spell => spell.input)
    expect ending is :finished or (ending is :stuck(inputs) and inputs.all(one => hidden.has(one)))
  }
}

test "a relay that was seen closed, and is never seen to open, stops the run" {
  sim.set_max_delay(0ms)
  job = Job { ..small_job(), drawing: plain_drawing(1) }
  (chatter_ends, ending): (Duration, Ending) = each((2s, :finished), (3s, :stuck([0])))
  now = Clock.monotonic()
  chatter = Chatter { input: 0, start: now + 1s, end: now + chatter_ends }
  with Rig = watched(job, [:sticky(0, 1s)], [chatter]) { expect run(job).ending == ending }
}

// The first pulse is over within 400 ms, and the wait for its relays lasts to about 2,400 ms.
type WaitMs = Int where 400 <= it <= 3000

test "nothing more is switched after a relay is seen to stick, whenever its input chatters" (
  edges: (WaitMs, WaitMs),
  lands_on: u8,
  is_inverted: Bool,
) {
  sim.set_max_delay(0ms)
  (start, end) = (min(edges.0, edges.1), max(edges.0, edges.1))
  if start < 800 and end > 1800 { return }  // Chatter for nearly all of the wait does hide it.

  input = Int(lands_on) % 9
  var defects: List<Defect> = [:sticky(0, 1h), :swap(0, input)]
  if is_inverted { defects.push(:invert(input)) }
  now = Clock.monotonic()
  chatter = Chatter { input, start: now + 1ms * start, end: now + 1ms * end }

  // With nothing incompatible, an inverted input can't keep the sticking relay out of the first
  // pulse.
  job = Job { ..small_job(), drawing: plain_drawing(9) }
  with Rig = watched(job, defects, [chatter]) {
    expect run(job).ending == :stuck([input])
    expect Rig.pulses.size == 1
  }
}
