// Whole runs on cabinets with any flicker, and with relays that stick for long enough to stop the
// run. The worker may then miss a fault, but it has to stay safe and say nothing false.
import sim
import ./cabinet { Defect }
import ./diagnosis { Fault, Findings }
import ./drawing { Drawing }
import ./model {
  drawn_answer, flickers_heavily, has_masking_relay, is_unwatchable, share_of, sticks_longer,
  true_answers, true_rest, true_rivals, wrong_at_rest,
}
import ./rig { Rig }
import ./rigs { Chatter, WatchedRun, run_watched, watched }
import ./samples {
  Contacts, FewSketches, Limit, Picks, Planted, Sketch, job_for, picked_scope, plain_drawing,
  sketched_drawing, with_contacts,
}
import ./worker { Job, run }

// What a wire's output moves, leaving out the inputs that the run gave up on, and its partner's
// share.
fn visible_share(findings: Findings, defects: [Defect], wire: Size) -> List<(Size, Bool)> {
  answers = true_answers(findings.drawing, defects, findings.drawing.wires[wire].output)
  share_of(
    findings.drawing,
    wire,
    answers.filter(answer => findings.at_rest[answer.0] != :flickering),
  )
}

// Whether an electrician who was sent to this wire would find this fault.
fn is_real(fault: Fault, wire: Size, findings: Findings, defects: [Defect]) -> Bool {
  drawing = findings.drawing
  drawn = drawing.wires[wire]
  visible = visible_share(findings, defects, wire)
  truth = share_of(drawing, wire, true_answers(drawing, defects, drawn.output))

  // If an output's two wires trade, and one input flickers, the other goes to its own wire.
  answers = if visible == truth.filter(answer => findings.at_rest[answer.0] != :flickering) {
    truth
  } else {
    visible
  }

  reached = Set.of(answers.map(answer => answer.0))
  match fault {
    :open => reached.is_empty()
    :open_or_swapped => not reached.has(wire)
    :stuck_on => not reached.has(wire)
      and true_rest(drawing, defects)[wire]
      and reached.all(input => flickers_heavily(defects, input))
    :swapped(named) => not reached.has(wire) and reached.has_all(Set.of(named))
    :bridged(named) => named.size > 1 and reached.has_all(Set.of(named))
    :strays(named) => not named.has(wire) and reached.has_all(Set.of(named))
    :inverted(input) => answers.has((input, drawn.contact == :normally_open))
    :shares_input(others) => others.all(other => {
      other != drawn.output
        and true_answers(drawing, defects, other).any(answer => reached.has(answer.0))
    })
  }
}

fn expect_truthful(job: Job, defects: [Defect], stop_after: Duration) {
  var unwatchable = List<Size>()
  for output in 0..job.drawing.outputs.size {
    if is_unwatchable(job.drawing, defects, output) { unwatchable.push(output) }
  }

  WatchedRun { outcome, pulses } = run_watched(job, defects, stop_after, unwatchable)
  if has_masking_relay(job.drawing, defects) { return }  // README.md gives this as a limit.

  match outcome.ending {
    :finished => {}
    :interrupted => expect stop_after != forever
    :stuck(inputs) => {
      // Heavy flicker can hide a relay that drops out near the end of the wait.
      is_hidden = inputs.all(input => flickers_heavily(defects, input))
      allowed = if is_hidden { 1500ms } else { 2s }
      expect pulses[pulses.size - 1].any(output => sticks_longer(defects, output, allowed))
    }
  }

  at_rest = outcome.findings.at_rest
  for wire, verdict in outcome.findings.verdicts() {
    if at_rest[wire] == :flickering { expect flickers_heavily(defects, wire) }
    output = job.drawing.wires[wire].output
    visible = visible_share(outcome.findings, defects, wire)
    match verdict {
      :left_out => {}
      :good => expect visible == [drawn_answer(job.drawing, wire)]
      :faulty(faults) => expect faults.all(fault => is_real(fault, wire, outcome.findings, defects))
      :untested(:over_limit) => expect job.drawing.outputs[output].current > job.limit
      :untested(:held_back(holders)) => {
        expect pulses.all(outputs => not outputs.has(output))
        expect holders.all(holder => {
          true_rivals(job.drawing, output).has(holder)
            and not wrong_at_rest(job.drawing, defects, holder).is_empty()
        })
      }
      :untested(:flickering) => {
        expect at_rest[wire] == :flickering
        if outcome.ending is :finished { expect visible.is_empty() }
      }
      :untested(:unfinished | :erratic) => expect outcome.ending is not :finished
      :untested(:inconsistent) => panic("wire {wire} has no loose terminal")
    }
  }
}

test "heavy flicker and a sticking relay meet each fault, at either of its ends" {
  job = job_for(plain_drawing(3), limit: each(100, 300))
  fault: Defect = each(:open(0), :swap(0, 1), :bridge(0, 1), :invert(0))
  flicker = Defect.flicker(each(0..3), each(20, 35, 50))
  relay: Defect =
    each(:slow(0, 10ms), :slow(0, 200ms), :sticky(0, 1s), :sticky(1, 1s), :sticky(0, 1h))
  expect_truthful(job, [fault, flicker, relay], forever)
}

fn Planted.harsh_defect(self, drawing: Drawing) -> Defect {
  match @defect(drawing) {
    :sticky(output, _) => :sticky(output, 12ms * Int(@other))
    :flicker(input, _) => :flicker(input, 50 - Int(@other) % 50)
    defect => defect
  }
}

type StopStep = Int where 0 <= it <= 750

test "no check or recheck gives a false verdict, however harsh the cabinet, and whenever it stops" (
  sketches: FewSketches,
  contacts: List<Contacts>,
  limit: Limit,
  planted: List<Planted>,
  picks: Picks,
  stop_at: StopStep,
) {
  set_time_limit(120s)
  drawing = with_contacts(sketched_drawing(sketches), contacts)
  job = job_for(drawing, limit, each(:whole, picked_scope(drawing, picks)))
  stop_after = each(forever, 23ms * stop_at)
  expect_truthful(job, planted.map(one => one.harsh_defect(drawing)), stop_after)
}

// A wire whose relay takes up to 2 seconds to drop out, and whatever may hide that.
data Sticking { sketch: Sketch, drop_out: u8, is_open: Bool, swap_with: u8?, chatter: (u8, u8)? }
type FewSticking = List<Sticking> where 1 <= it.size <= 6

test "relays that drop out within 2 seconds never overlap, whether or not an input shows them" (
  drawn: FewSticking,
  contacts: List<Contacts>,
  limit: Limit,
) {
  sim.set_max_delay(0ms)
  drawing = with_contacts(sketched_drawing(drawn.map(wire => wire.sketch)), contacts)
  job = job_for(drawing, limit)
  var defects = List<Defect>(), chatter = List<Chatter>()
  for at, wire in drawn {
    defects.push(:sticky(at, 2s - 7ms * Int(wire.drop_out)))
    if wire.is_open { defects.push(:open(at)) }
    if wire.swap_with is some(other) { defects.push(:swap(at, Int(other) % drawing.wires.size)) }
    if wire.chatter is some((delay, length)) {
      start = Clock.monotonic() + 20ms * Int(delay)
      chatter.push(Chatter { input: at, start, end: start + 20ms * Int(length) })
    }
  }

  with Rig = watched(job, defects, chatter) {
    ending = run(job).ending

    // It only stops for an input that chatters to the end of the wait, and so hides its release.
    now = Clock.monotonic()
    hidden = chatter.filter(spell => spell.start < now < spell.end + 32ms).map(spell => spell.input)
    expect ending is :finished or (ending is :stuck(inputs) and inputs.all(one => hidden.has(one)))
  }
}

// The first pulse is over within 400 ms, and the wait for its relays lasts to about 2,400 ms.
type WaitMs = Int where 400 <= it <= 3000

test "nothing more is switched after a relay is seen to stick, whenever its input chatters" (
  edges: (WaitMs, WaitMs),
  lands_on: u8,
  is_inverted: Bool,
) {
  sim.set_max_delay(0ms)
  (start, end) = (min(edges.0, edges.1), max(edges.0, edges.1))
  if start < 800 and end > 1800 { return }  // Chatter for nearly all of the wait does hide it.

  input = Int(lands_on) % 9
  var defects: List<Defect> = [:sticky(0, 1h), :swap(0, input)]
  if is_inverted { defects.push(:invert(input)) }
  now = Clock.monotonic()
  chatter = Chatter { input, start: now + 1ms * start, end: now + 1ms * end }

  // With nothing incompatible, an inverted input can't keep the sticking relay out of the first
  // pulse.
  job = job_for(plain_drawing(9))
  with Rig = watched(job, defects, [chatter]) {
    expect run(job).ending == :stuck([input])
    expect Rig.pulses.size == 1
  }
}
