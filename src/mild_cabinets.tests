// Whole runs on cabinets whose flicker is light and whose relays soon drop out. The worker has to
// find exactly what the slow model does.
import ./cabinet { Defect }
import ./diagnosis { Verdict }
import ./model { drawn_answer, others_reaching, share_of, true_answers, true_holders, true_rest }
import ./rigs { problems }
import ./samples {
  Contacts, FewSketches, Limit, Picks, Planted, Sketch, drawing_with, job_for, only, picked_scope,
  sketched_drawing, with_contacts,
}
import ./scope { Scope }
import ./worker { Job }

// Once a recheck has passed, a whole check sends nobody back to those wires, unless a left-out
// output reaches both inputs of a named one. Only switching it could show that.
fn expect_whole_check_agrees(recheck: Job, defects: [Defect]) {
  drawing = recheck.drawing
  for (wire, verdict) in problems(Job { ..recheck, scope: :whole }, defects) {
    if recheck.scope.has(drawing.wires[wire].output) and verdict is :faulty(faults) {
      [:shares_input(others)] = faults else panic("the recheck missed {faults}")
      own = drawing.inputs_of([drawing.wires[wire].output]).keys()
      expect own.size == 2 and others.all(other => {
        not recheck.scope.has(other)
          and true_answers(drawing, defects, other).map(answer => answer.0) == own
      })
    }
  }
}

fn expect_as_if_alone(job: Job, defects: [Defect]) {
  drawing = job.drawing
  found = Map.of_pairs(problems(job, defects))
  for wire, drawn in drawing.wires {
    if not job.scope.has(drawn.output) { continue }
    verdict = found.get(wire) else Verdict.good
    truth = share_of(drawing, wire, true_answers(drawing, defects, drawn.output))
    inputs = truth.map(answer => answer.0)
    sharers = if inputs is [input] {
      others_reaching(job, defects, drawn.output, input)
    } else {
      []
    }

    holders = true_holders(job, defects, drawn.output)
    if drawing.outputs[drawn.output].current > job.limit {
      expect verdict == :untested(:over_limit)
    } else if not holders.is_empty() {
      expect verdict == :untested(:held_back(holders))
    } else if truth == [drawn_answer(drawing, wire)] and sharers.is_empty() {
      expect verdict == :good
    } else {
      :faulty(faults) = verdict else panic("wire {wire} is miswired, but was called {verdict}")
      is_on = true_rest(drawing, defects)[wire]
      wrong_rest = drawn.contact == :normally_open
      expect faults.has(:open) == (inputs.is_empty() and not is_on)
      expect faults.has(:stuck_on) == (inputs.is_empty() and is_on)
      expect faults.has(:swapped(inputs)) == (not inputs.is_empty() and not inputs.has(wire))
      expect faults.has(:bridged(inputs)) == (inputs.size > 1)
      expect faults.has(:shares_input(sharers)) == not sharers.is_empty()
      if truth.has((wire, wrong_rest)) { expect faults.has(:inverted(wire)) }
      expect faults.all(fault => match fault {
        :open | :stuck_on => true
        :swapped(named) | :bridged(named) => named == inputs
        :shares_input(named) => named == sharers
        :inverted(input) => truth.has((input, wrong_rest))
        :open_or_swapped | :strays(_) => false
      })
    }
  }

  if job.scope is :only(_) and found.is_empty() { expect_whole_check_agrees(job, defects) }
}

type Sketches = List<Sketch> where it.size >= 1

test "a check or a recheck finds just what switching each of its outputs alone would" (
  many: Sketches,
  few: FewSketches,
  contacts: List<Contacts>,
  limit: Limit,
  planted: List<Planted>,
  picks: Picks,
) {
  set_time_limit(120s)
  drawing = with_contacts(sketched_drawing(each<List<Sketch>>(many, few)), contacts)
  job = job_for(drawing, limit, each(:whole, picked_scope(drawing, picks)))
  expect_as_if_alone(job, planted.map(one => one.defect(drawing)))
}

// Each defect that changes the answers of two outputs, which have `count` wires between them.
fn wiring_defects(count: Size) -> List<Defect> {
  var defects: List<Defect> = [:welded(0), :welded(1)]
  for one in 0..count {
    defects.extend([:open(one), :invert(one)])
    for other in 0..one { defects.extend([:swap(one, other), :bridge(one, other)]) }
  }

  defects
}

test "any two defects meet on a pair of outputs, with each kind of contact, and in each scope" {
  set_time_limit(120s)
  var drawing = drawing_with(each("NO+NC NO", "NO+NC NC", "NO NC"))
  if each(false, true) { drawing.outputs[0].never_with.add(1) }
  scope: Scope = each(:whole, only([0]), only([1]))
  defects = wiring_defects(drawing.wires.size)
  expect_as_if_alone(job_for(drawing, 200, scope), [each(defects), each(defects)])
}

test "a recheck can't see a bridge whose faults cancel, and that only a left-out output shows" {
  job = job_for(drawing_with("NO+NC NO"), scope: only([0]))
  defects: [Defect] = [:swap(1, 2), :bridge(0, 2), :invert(1), :open(1)]
  expect true_rest(job.drawing, defects) == true_rest(job.drawing, [])
  expect true_answers(job.drawing, defects, 0) == true_answers(job.drawing, [], 0)
  expect_as_if_alone(job, defects)
}
