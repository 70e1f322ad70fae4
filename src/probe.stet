// Pulses outputs, and finds which inputs answer.
import tasks
import ./diagnosis { Evidence, Findings }
import ./drawing { Drawing, Milliamps }
import ./levels { Level }
import ./rig { Rig }
import ./safety { can_overlap }
import ./scanner { Interrupted }
import ./welds

// How long a relay may be late in dropping out before it counts as stuck.
const release_timeout = 2s

// Flicker gives a wrong reading now and then, but next to never this many without a right one.
const readings_to_stick = 10

// An input whose level at rest was misread would look stuck, so this many readings have to agree.
const readings_at_rest = 3

// An input that keeps changing mustn't hold the outputs on for good.
const max_readings_per_pulse = 8

// These inputs stayed changed with every output off, so a relay may still be closed.
pub data Stuck { inputs: List<Size> }

// No input showed these outputs' relays dropping out, so they count as closed until then.
data Unseen { outputs: List<Size>, until: MonotonicTime }

pub type Probe {
  pub readonly drawing: Drawing,
  limit: Milliamps,

  // Each input's level with every output off. An input that's ever found flickering is marked so
  // here for the rest of the run, since any of its readings may have looked steady by chance.
  pub readonly at_rest: List<Level>,

  // The inputs that have answered a pulse that their own output wasn't in, or that got stuck.
  pub readonly erratic: Set<Size> = Set(),

  // The outputs that looked welded before anything was switched, and haven't since been seen to
  // move.
  pub readonly may_be_welded: List<Size> = [],

  unseen: List<Unseen> = [],  // oldest first
}

pub fn Probe.new(drawing: Drawing, limit: Milliamps) -> Probe {
  Probe { drawing, limit, at_rest: List.filled(drawing.wires.size, Level.off) }
}

// Ends the run. It copies nothing, since a report has only a few seconds after a signal.
pub fn Probe.into_findings(take self, take evidence: List<Evidence>) -> Findings {
  Probe { drawing, at_rest, erratic, may_be_welded, .. } = take self
  Findings { drawing, evidence, at_rest, erratic, may_be_welded }
}

// Each input that any of these readings found flickering is marked so.
pub spec fn Probe.has_noted_flicker(self) -> Bool {
  every scanner.read returned levels {
    every input, level in levels {
      level != :flickering or @at_rest.get(input) is some(:flickering)
    }
  }
}

// An input's level at rest never changes, except to flickering.
pub spec fn Probe.has_kept_levels(self, earlier: [Level]) -> Bool {
  @at_rest.size == earlier.size
    and every input, level in @at_rest { level == :flickering or level == earlier[input] }
}

// This has to come before the first pulse.
pub fn Probe.read_rest(edit self, settle: Duration) {
  claim @has_noted_flicker()

  Rig.switch_all_off()
  wait(settle)
  @at_rest = scanner.read(_ => true)
  for _ in 1..readings_at_rest {
    invariant @has_noted_flicker()

    for input in @changed_inputs() { @at_rest[input] = :flickering }
  }

  @may_be_welded = welds.outputs_that_look_welded(@drawing, @at_rest)
}

// Takes the inputs that a retest confirmed. A relay that moves a steady one isn't welded.
pub fn Probe.note_retest(edit self, output: Size, moved: [Size]) {
  if moved.any(input => @at_rest[input] != :flickering) {
    @may_be_welded.retain(other => other != output)
  }
}

// Switches the outputs on, gives their relays `settle`, and switches them off again. Returns the
// inputs that answered, in order, once the cabinet is back at rest.
pub fn Probe.pulse(edit self, outputs: [Size], settle: Duration) -> List<Size> {
  claim before Rig.switch_on(switched) { switched == outputs }

  // An interruption only shows at a wait. So once the pulse is ready, and whatever its caller was
  // busy with, a wait has to run to its end before anything is switched on.
  claim never uses Log
  claim before Rig.switch_on(_) {
    wait returned _
      and wait never failed
      and after Probe.make_room_for(_, _) returned _ { wait called }
  }

  // The answers are read with the outputs on and settled.
  claim if succeeds { Probe.changed_inputs.calls.last()?.result == result }
  claim before Probe.changed_inputs(_) {
    Rig.switch_on called
      and after Rig.switch_on(_) returned _ {
        wait(settle) returned _ and Rig.switch_all_off never called
      }
  }

  claim @has_kept_levels(old @at_rest)
  claim @has_noted_flicker()
  claim @erratic.has_all(old @erratic)
  claim if succeeds {
    every input in result { @drawing.is_driven_by(outputs, input) or @erratic.has(input) }
  }

  @make_room_for(outputs)
  stop_if_interrupted()
  start = Clock.monotonic()
  Rig.switch_on(outputs)
  wait(settle)
  answers = @read_answers()
  Rig.switch_all_off()
  @erratic.add_all(Set.of(answers).difference(@drawing.inputs_of(outputs)))

  // A relay may have needed all this time to pull in, so it gets as long to drop out.
  wait(Clock.monotonic() - start)
  deadline = Clock.monotonic() + release_timeout
  @wait_for_rest(answers, deadline)
  if not @has_seen_release(outputs, answers) {
    @unseen.push(Unseen { outputs: copy outputs, until: deadline })
  }

  answers
}

// A relay that closes during a reading may show at only some of its inputs, which would hide a
// bridge. If two readings agree, each relay that they show was closed throughout the second.
fn Probe.read_answers(edit self) -> List<Size> {
  claim @has_noted_flicker()

  var answers = @changed_inputs()
  for _ in 1..max_readings_per_pulse {
    invariant @has_noted_flicker()

    previous = replace(edit answers, @changed_inputs())
    if answers == previous { break }
  }

  answers
}

// Waits for as many unseen relays as would be unsafe together with these outputs.
fn Probe.make_room_for(edit self, outputs: [Size]) {
  now = Clock.monotonic()
  @unseen.retain(pulse => pulse.until > now)
  while not can_overlap(
    @drawing.outputs,
    @limit,
    outputs,
    @unseen.flat_map(pulse => pulse.outputs),
  ) {
    wait(@unseen.remove(0).until - Clock.monotonic())
  }
}

// A closed relay that shows at no input can still change an NC wire's answer, if their wires touch.
// So the retest of a live NC wire waits for every other unseen relay.
pub fn Probe.prepare_retest(self, output: Size) {
  has_live_nc_wire = @drawing.inputs_of([output]).any(input => {
    @drawing.wires[input].contact == :normally_closed and @at_rest[input] == :on
  })

  if has_live_nc_wire and @unseen.last_where(pulse => pulse.outputs != [output]) is some(latest) {
    wait(latest.until - Clock.monotonic())
  }
}

// A lone output shows at any steady input that it moves. In a group, one silent input casts doubt
// on every relay, since the wires may be swapped.
fn Probe.has_seen_release(self, outputs: [Size], answers: [Size]) -> Bool {
  steady = Set.of(answers.filter(input => @at_rest[input] != :flickering))
  if outputs.size == 1 {
    not steady.is_empty()
  } else {
    steady.has_all(@drawing.inputs_of(outputs))
  }
}

// Waits until each input that has moved is seen back at rest. Flicker doesn't show that a relay has
// dropped out, so an input that starts to flicker is still watched until the wait is over.
fn Probe.wait_for_rest(edit self, answers: [Size], deadline: MonotonicTime) {
  claim @has_noted_flicker()

  rest = copy @at_rest
  var times_moved = Map.of(answers, input => (input, 1))
  loop {
    invariant @has_noted_flicker()

    is_last_chance = Clock.monotonic() >= deadline
    spec earlier = @at_rest
    levels = scanner.read(input => rest[input] != :flickering)
    for input, level in levels {
      invariant @at_rest.size == earlier.size
        and every at, was in earlier { was != :flickering or @at_rest[at] == :flickering }
      invariant every at in 0..input {
        levels[at] != :flickering or @at_rest.get(at) is some(:flickering)
      }

      if level == :flickering {
        @at_rest[input] = :flickering
      } else if level == rest[input] {
        times_moved.swap_remove(input)
      } else if rest[input] != :flickering {
        times_moved.increment(input)
      }
    }

    if times_moved.is_empty() or is_last_chance { break }
  }

  times_moved.retain((input, times) => @at_rest[input] != :flickering or times >= readings_to_stick)
  if not times_moved.is_empty() {
    inputs = times_moved.keys().sorted()
    @erratic.extend(inputs)
    fail Stuck { inputs }
  }
}

fn Probe.changed_inputs(edit self) -> List<Size> {
  // An input has changed just if it's steadily on and was off at rest, or the other way around.
  claim if succeeds {
    last scanner.read returned levels and every input: Size {
      result.has(input)
        == (((old @at_rest).get(input), levels.get(input)) is (some(:off), some(:on))
          | (some(:on), some(:off)))
    }
  }

  claim @has_kept_levels(old @at_rest)
  claim @has_noted_flicker()

  levels = scanner.read(input => @at_rest[input] != :flickering)
  var changed = List<Size>()
  for input, level in levels {
    if level == :flickering { @at_rest[input] = :flickering }
    if @at_rest[input] != :flickering and level != @at_rest[input] { changed.push(input) }
  }

  changed
}

// A signal takes a moment to reach the tasks, and then three of their turns to cancel this one. A
// wait may give them just one turn, so neither a single wait nor `tasks.yield_now` is enough.
fn stop_if_interrupted() {
  for _ in 0..5 { wait(200us) }
}

fn wait(time: Duration) {
  if tasks.sleep(time) is not :woke { fail Interrupted {} }
}
