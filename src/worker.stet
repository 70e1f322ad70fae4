// Runs the whole check: the coded rounds, and then each suspect alone. An output that may be
// welded is retested first, if it holds others back.
//
// `check` claims what the user relies on, and the functions after it are its steps, in order. The
// terms that their claims use are in worker_terms.stet. A proof knows a step only by its claims,
// and a loop by its invariants. That's why the steps and loops that pulse repeat these facts:
// - `may_switch_on`: every pulse is safe.
// - `has_tracked_inputs`: the probe forgets nothing that counts against an input.
// - `has_tracked_welds`, around retests: only they can show that an output isn't welded.
// - `is_all_off`: everything is off again, which the next pulse relies on.
part worker_terms

import cores
import tasks
import ./diagnosis { Evidence, Findings }
import ./drawing { Drawing, Milliamps, Output }
import ./patterns { Round }
import ./probe { Probe, Stuck }
import ./rig { Rig }
import ./safety { are_incompatible_spec, can_switch, is_safe }
import ./scanner { History, Interrupted, Scans }
import ./scope { Scope }
import ./screening
import ./welds { is_held_back_spec, looks_welded }

const max_pulses_per_retest = 4

pub data Job {
  drawing: Drawing,
  limit: Milliamps,
  grace: Duration,  // how much longer than drawn a relay may take in a retest
  scope: Scope = :whole,
}

pub type Ending = finished | interrupted | stuck(inputs: List<Size>)
pub data Outcome { findings: Findings, ending: Ending }

// Fails only if a bug stops the check, and switches everything off even then.
pub fn run(job: Job) -> Outcome {
  claim never uses Rig.switch_on except [check]
  claim before check(checked) { identical(checked, job) }
  claim if fails { Rig.switch_all_off called }
  claim if succeeds {
    any check returned outcome { identical(outcome, result) }
  }

  tasks.isolated(() => check_while_scanning(job)) catch e {
    Rig.switch_all_off()
    fail e
  }
}

fn check_while_scanning(job: Job) -> Outcome {
  with Scans = History.new(job.drawing.wires.size) {
    tasks.cancel_when(() => check(job), () => scanner.keep_scanning())
  }
}

fn check(job: Job) -> Outcome {
  // Each set of outputs is safe, and is only switched on once all earlier ones are off.
  claim before Rig.switch_on(outputs) { is_safe(job.drawing.outputs, job.limit, outputs) }
  claim before Rig.switch_on(_) { is_all_off() }

  // Only a pulse switches outputs on, and its claims say that it doesn't after an interruption.
  claim never uses Rig.switch_on except [Probe.pulse]

  // An output that wasn't named is never switched on, and just those outputs' wires are left out.
  claim before Rig.switch_on(outputs) { is_in_scope(job, outputs) }
  claim every at, wire in job.drawing.wires {
    if result.findings.verdict(at) returns verdict {
      (verdict is :left_out) != job.scope.has(wire.output)
    }
  }

  // The claims of `gather_evidence` on welds cover every output that's switched on.
  claim never uses Rig.switch_on except [gather_evidence]
  claim before gather_evidence(given, _, _) { identical(given, job) }
  claim gather_evidence.calls.size <= 1

  // The findings list just the outputs that still may be welded.
  claim every output: Size {
    result.findings.may_be_welded.has(output) == may_be_welded(job.drawing, output)
  }

  // No input that was read as flickering is forgotten.
  claim every scanner.read returned levels {
    every input, level in levels {
      level != :flickering or result.findings.at_rest.get(input) is some(:flickering)
    }
  }

  // Whether it finishes, gives up or is interrupted, everything has been commanded off.
  claim is_all_off()

  // The findings cover every wire, and say only what the pulses showed.
  claim every output, filed in result.findings.evidence { is_from_retest(output, filed) }
  claim is_earned(job.drawing, result.findings.evidence)
  claim identical(result.findings.drawing, job.drawing)
  claim result.findings.evidence.size == job.drawing.outputs.size
  claim every input, wire in job.drawing.wires {
    result.findings.erratic.has(input) or not has_answered_without(wire.output, input)
  }

  // No wire is good unless its input has answered its output, and has never answered without it.
  claim every input, wire in job.drawing.wires {
    if result.findings.verdict(input) returns :good {
      has_answered(wire.output, input) and not has_answered_without(wire.output, input)
    }
  }

  // Nor unless its input was read at its drawn level before anything was switched.
  claim every input, wire in job.drawing.wires {
    if result.findings.verdict(input) returns :good {
      any Probe.read_rest(probe, _) returned _ {
        (wire.contact, probe.at_rest.get(input)) is (:normally_open, some(:off))
          | (:normally_closed, some(:on))
      }
    }
  }

  // No wire is faulty unless a retest of its own output confirmed what it does.
  claim every at, wire in job.drawing.wires {
    if result.findings.verdict(at) is :faulty(_) {
      retest(output: wire.output) returned :confirmed(_)
    }
  }

  var probe = Probe.new(job.drawing, job.limit)
  var evidence = List.filled_by(job.drawing.outputs.size, output => initial_evidence(job, output))
  var ending = Ending.finished
  gather_evidence(job, edit probe, edit evidence) catch e {
    ending = match e {
      Interrupted(_) => :interrupted
      Stuck(stuck) => :stuck(stuck.inputs)
    }
  }

  Rig.switch_all_off()
  Outcome { findings: probe.into_findings(evidence), ending }
}

// Reads the inputs at rest, frees what a retest can, runs the rounds, and retests each suspect.
// Progress is only logged between pulses, so a stalled terminal can't hold an output on.
fn gather_evidence(job: Job, edit probe: Probe, edit evidence: List<Evidence>) {
  proved require probe.may_be_welded.is_empty() and identical(probe.drawing, job.drawing)
  proved require every filed in evidence { filed is :pending | :over_limit | :left_out }
  proved require leaves_out_the_rest(job, evidence)

  claim before Rig.switch_on(outputs) { may_switch_on(job, outputs) }
  claim leaves_out_the_rest(job, evidence)

  // The inputs are read at rest before anything is switched. While an output may then be welded,
  // nothing incompatible with it is switched on.
  claim before Probe.read_rest(_, _) { Rig.switch_on never called }
  claim before Rig.switch_on(outputs) { is_clear_of_welds(job.drawing, outputs) }

  claim has_noted_erratic(old probe, probe) and probe.has_noted_flicker()
  claim every output, filed in evidence { is_from_retest(output, filed) }
  claim is_earned(job.drawing, evidence)
  claim (every filed in evidence { filed is :pending | :over_limit | :left_out })
    or any Probe.read_rest(first, _) returned _ { probe.has_kept_levels(first.at_rest) }

  claim every output: Size {
    probe.may_be_welded.has(output) == may_be_welded(job.drawing, output)
  }

  // A left-out relay may still be dropping out too, and every input is read.
  probe.read_rest(slowest(job.drawing.outputs.map(output => output.settle)) + job.grace)
  spec looked_welded = probe.may_be_welded
  prove every output: Size {
    looked_welded.has(output) == looks_welded(job.drawing, probe.at_rest, output)
  }

  early = retest_holders(job, edit probe)
  evidence = screen(job, edit probe)

  // These only count now, since it may take the rounds to show that a wire is erratic.
  prove is_all_off()
  spec screened = evidence
  for (output, found) in early {
    invariant has_only_added_retests(screened, evidence)

    diagnosis.add_retest(job.drawing, edit evidence, output, found)
  }

  retest_suspects(job, edit probe, edit evidence)
}

// Retests the outputs that hold others back, so that those they free can take part in the rounds.
fn retest_holders(job: Job, edit probe: Probe) -> List<(Size, Evidence)> {
  claim before Rig.switch_on(outputs) { may_switch_on(job, outputs) }
  claim if succeeds {
    every (output, filed) in result { job.scope.has(output) and filed is not :left_out }
  }

  claim has_tracked_inputs(old probe, probe) and has_tracked_welds(old probe, probe)
  claim before Rig.switch_on(outputs) {
    avoids_welds(job.drawing.outputs, (old probe).may_be_welded, outputs)
  }

  claim if succeeds { is_all_off() }
  claim if succeeds {
    every (output, filed) in result { filed is not :cleared and is_from_retest(output, filed) }
  }

  drawn = job.drawing.outputs
  holders = interruptibly(() => welds.worth_retesting(drawn, job.limit, probe.may_be_welded))
  prove every output in holders { not is_held_back_spec(drawn, probe.may_be_welded, output) }

  var found = List<(Size, Evidence)>()
  for output in holders {
    invariant has_tracked_inputs(old probe, probe)
      and has_tracked_welds(old probe, probe)
      and is_all_off()
    invariant every (tested, filed) in found {
      filed is not :cleared and is_from_retest(tested, filed)
    }

    if job.scope.has(output) { found.push((output, retest(edit probe, output, job))) }
  }

  found
}

// Runs the coded rounds, and clears each output that took part and isn't a suspect.
fn screen(job: Job, edit probe: Probe) -> List<Evidence> {
  claim before Rig.switch_on(outputs) { may_switch_on(job, outputs) }
  claim if succeeds {
    leaves_out_the_rest(job, result) and every filed in result { filed is not :confirmed(_) }
  }

  claim before Rig.switch_on(outputs) {
    every output in outputs {
      not is_held_back_spec(job.drawing.outputs, (old probe).may_be_welded, output)
    }
  }

  claim has_tracked_inputs(old probe, probe)
  claim if succeeds { is_all_off() }
  claim if succeeds {
    result.size == job.drawing.outputs.size and is_earned(job.drawing, result)
  }

  // A cleared output's inputs moved in each round that switched it, and in no other.
  claim if succeeds {
    every input, wire in job.drawing.wires {
      result[wire.output] is not :cleared
        or every Probe.pulse(_, outputs, _) returned inputs {
          outputs.has(wire.output) == inputs.has(input)
        }
    }
  }

  drawn = job.drawing.outputs
  rounds = interruptibly(() => patterns.plan(drawn, job.limit, probe.may_be_welded, job.scope))

  // The claims on calls don't look inside `interruptibly`, so these steps repeat the plan's claims.
  prove every round in rounds {
    is_safe(drawn, job.limit, round) and every output in round {
      job.scope.has(output) and not is_held_back_spec(drawn, probe.may_be_welded, output)
    }
  }

  prove every output in 0..drawn.size {
    if patterns.is_switchable(drawn, job.limit, probe.may_be_welded, job.scope, output) {
      patterns.has_own_pattern(rounds, output)
    }
  }

  Log.line("coded rounds to run: {rounds.size}")

  var answers = List<List<Size>>()
  for done, round in rounds {
    invariant has_tracked_inputs(old probe, probe)
    invariant answers.size == done and is_all_off()
    invariant every at, inputs in answers { has_pulsed(rounds[at], inputs) }
    invariant every Probe.pulse(_, outputs, _) returned inputs {
      any at in 0..done { outputs == rounds[at] and inputs == answers[at] }
    }

    answers.push(probe.pulse(round, slowest(round.map(output => drawn[output].settle))))
  }

  judge_rounds(job, probe.may_be_welded, rounds, answers)
}

fn judge_rounds(
  job: Job,
  may_be_welded: [Size],
  rounds: [Round],
  answers: [List<Size>],
) -> List<Evidence> {
  proved require rounds.size == answers.size
  claim if succeeds {
    result.size == job.drawing.outputs.size and leaves_out_the_rest(job, result)
  }

  claim if succeeds {
    every filed in result { filed is not :confirmed(_) }
  }

  claim if succeeds {
    every output, filed in result {
      if filed is :cleared {
        patterns.is_switchable(job.drawing.outputs, job.limit, may_be_welded, job.scope, output)
          and every input, wire in job.drawing.wires {
            if wire.output == output {
              screening.follows(rounds, answers, output, input)
            } else if patterns.has_own_pattern(rounds, output) {
              screening.ignores(rounds, answers, output, input)
            }
          }
      }
    }
  }

  suspects = interruptibly(() => screening.suspects(job.drawing, rounds, answers))
  holders = welds.holders(job.drawing.outputs, may_be_welded)
  List.filled_by(job.drawing.outputs.size, output => {
    evidence = initial_evidence(job, output)
    has_passed_rounds = holders[output].is_empty() and not suspects.has(output)
    if evidence is :pending and has_passed_rounds { :cleared } else { evidence }
  })
}

// Goes on until no suspect is left that may be switched. A retest can add suspects.
fn retest_suspects(job: Job, edit probe: Probe, edit evidence: List<Evidence>) {
  proved require leaves_out_the_rest(job, evidence)
  claim before Rig.switch_on(outputs) { may_switch_on(job, outputs) }
  claim leaves_out_the_rest(job, evidence)
  claim has_tracked_inputs(old probe, probe) and has_tracked_welds(old probe, probe)
  claim before Rig.switch_on(outputs) {
    avoids_welds(job.drawing.outputs, (old probe).may_be_welded, outputs)
  }

  claim has_only_added_retests(old evidence, evidence)

  loop {
    invariant has_tracked_inputs(old probe, probe) and has_tracked_welds(old probe, probe)

    // Only retests add to the evidence, and each ends with everything off.
    invariant has_only_added_retests(old evidence, evidence) and is_all_off()

    suspect =
      diagnosis.next_suspect(job.drawing, evidence, probe.at_rest, probe.may_be_welded) else return
    diagnosis.add_retest(job.drawing, edit evidence, suspect, retest(edit probe, suspect, job))
  }
}

// Pulses one output alone, until two pulses in a row agree.
fn retest(edit probe: Probe, output: Size, job: Job) -> Evidence {
  proved require job.scope.has(output)
  claim before Rig.switch_on(outputs) { may_switch_on(job, outputs) }

  // It switches nothing but this output, and only confirms what its last two pulses both showed.
  claim before Rig.switch_on(outputs) { outputs == [output] }
  claim if succeeds and result is :confirmed(inputs) {
    pulses = Probe.pulse.calls
    pulses.size >= 2
      and pulses[pulses.size - 2].result == inputs
      and pulses[pulses.size - 1].result == inputs
  }

  claim if succeeds { result is :confirmed(_) | :inconsistent }
  claim if succeeds and result is :confirmed(inputs) { has_pulsed([output], inputs) }

  // Only this output can be freed, and just if it's confirmed to move a steady input.
  claim every other: Size {
    probe.may_be_welded.has(other)
      == ((old probe).may_be_welded.has(other)
        and not (succeeds and other == output and shows_movement(probe, result)))
  }

  claim has_tracked_inputs(old probe, probe)
  claim if succeeds { is_all_off() }

  drawn = job.drawing.outputs[output]
  if not can_switch(drawn, job.limit) { panic("an output over the limit is never retested") }
  Log.line("retesting {drawn.name} alone")

  settle = drawn.settle + job.grace
  probe.prepare_retest(output)
  var previous = probe.pulse([output], settle)
  for _ in 1..max_pulses_per_retest {
    // `previous` holds the latest pulse's answers.
    invariant Probe.pulse.calls.size >= 1
      and Probe.pulse.calls[Probe.pulse.calls.size - 1].result == previous
    invariant has_tracked_inputs(old probe, probe) and is_all_off()

    inputs = probe.pulse([output], settle)
    if inputs == previous {
      probe.note_retest(output, inputs)
      return :confirmed(inputs)
    }

    previous = inputs
  }

  :inconsistent
}

fn initial_evidence(job: Job, output: Size) -> Evidence {
  if not job.scope.has(output) { return :left_out }
  if can_switch(job.drawing.outputs[output], job.limit) { :pending } else { :over_limit }
}

// For work that can take long on a large drawing. In the worker's own task, it would keep a
// signal waiting until the program was ended by force.
fn interruptibly<R: Copy + Owned>(work: pure fn() -> R) -> R {
  cores.compute(work) else fail Interrupted {}
}

fn slowest(times: [Duration]) -> Duration { times.max() else 0s }
