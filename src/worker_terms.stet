// The terms that the worker's claims use. None of this runs. Each is about the calls that have been
// made so far by the function whose claim uses it.
part of worker

// ---- What's switched

// Each switch-on has been followed by a command to switch everything off.
spec fn is_all_off() -> Bool {
  after Rig.switch_on(_) returned _ { Rig.switch_all_off called }
}

spec fn is_in_scope(job: Job, outputs: [Size]) -> Bool {
  every output in outputs { job.scope.has(output) }
}

// The outputs are safe together, none is left out, and all earlier ones have been commanded off.
spec fn may_switch_on(job: Job, outputs: [Size]) -> Bool {
  is_safe(job.drawing.outputs, job.limit, outputs) and is_in_scope(job, outputs) and is_all_off()
}

// ---- What the pulses showed

spec fn has_pulsed(switched: [Size], answers: [Size]) -> Bool {
  any Probe.pulse(_, outputs, _) returned inputs { outputs == switched and inputs == answers }
}

spec fn has_answered(output: Size, input: Size) -> Bool {
  any Probe.pulse(_, outputs, _) returned inputs { inputs.has(input) and outputs.has(output) }
}

spec fn has_ignored(output: Size, input: Size) -> Bool {
  any Probe.pulse(_, outputs, _) returned inputs { outputs.has(output) and not inputs.has(input) }
}

spec fn has_answered_without(output: Size, input: Size) -> Bool {
  any Probe.pulse(_, outputs, _) returned inputs { inputs.has(input) and not outputs.has(output) }
}

// ---- What the probe remembers of the inputs

// The probe forgets no erratic input, and has noted each one that these pulses showed.
spec fn has_noted_erratic(earlier: Probe, probe: Probe) -> Bool {
  probe.erratic.has_all(earlier.erratic)
    and every Probe.pulse(_, outputs, _) returned inputs {
      every input in inputs {
        earlier.drawing.is_driven_by(outputs, input) or probe.erratic.has(input)
      }
    }
}

// The probe still knows each input's level at rest, and every input that was erratic or flickering.
spec fn has_tracked_inputs(earlier: Probe, probe: Probe) -> Bool {
  has_noted_erratic(earlier, probe)
    and probe.has_noted_flicker()
    and probe.has_kept_levels(earlier.at_rest)
}

// ---- Welds

spec fn shows_movement(probe: Probe, found: Evidence) -> Bool {
  found is :confirmed(inputs)
    and any input in inputs { probe.at_rest.get(input) is some(:off | :on) }
}

// A retest of this output alone confirmed that it moves an input which was steady.
spec fn is_freed(output: Size) -> Bool {
  any retest(probe, tested, _) returned found { tested == output and shows_movement(probe, found) }
}

// It looked welded before anything was switched, and no retest has freed it.
spec fn may_be_welded(drawing: Drawing, output: Size) -> Bool {
  not is_freed(output)
    and any Probe.read_rest(probe, _) returned _ { looks_welded(drawing, probe.at_rest, output) }
}

// None of these outputs is incompatible with one that may be welded.
spec fn is_clear_of_welds(drawing: Drawing, outputs: [Size]) -> Bool {
  Probe.read_rest returned _ and every other: Size {
    if may_be_welded(drawing, other) {
      every output in outputs { not are_incompatible_spec(drawing.outputs, other, output) }
    }
  }
}

// The same, for a step that hasn't read the inputs at rest itself, and is told what may be welded.
spec fn avoids_welds(drawn: [Output], listed: [Size], outputs: [Size]) -> Bool {
  every other in listed {
    is_freed(other) or every output in outputs { not are_incompatible_spec(drawn, other, output) }
  }
}

// The same outputs may be welded as before, apart from those that these retests freed.
spec fn has_tracked_welds(earlier: Probe, probe: Probe) -> Bool {
  every output: Size {
    probe.may_be_welded.has(output) == (earlier.may_be_welded.has(output) and not is_freed(output))
  }
}

// ---- The evidence on each output

spec fn leaves_out_the_rest(job: Job, evidence: [Evidence]) -> Bool {
  every output, filed in evidence { (filed is :left_out) != job.scope.has(output) }
}

// An output is only cleared once it has been switched and its inputs have answered. Each other
// input stayed at rest in some pulse of that output.
spec fn is_earned(drawing: Drawing, evidence: [Evidence]) -> Bool {
  every output, filed in evidence {
    if filed is :cleared {
      every input, wire in drawing.wires {
        if wire.output == output { has_answered(output, input) } else { has_ignored(output, input) }
      }
    }
  }
}

// If it's confirmed, it came from a retest of that output.
spec fn is_from_retest(output: Size, filed: Evidence) -> Bool {
  if filed is :confirmed(inputs) {
    has_pulsed([output], inputs)
      and any retest(_, tested, _) returned found { tested == output and found == filed }
  }
}

spec fn has_only_added_retests(earlier: [Evidence], evidence: [Evidence]) -> Bool {
  evidence.size == earlier.size and every output, filed in evidence {
    filed == earlier[output] or (filed is not :cleared and is_from_retest(output, filed))
  }
}
