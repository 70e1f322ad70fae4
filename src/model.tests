// A slow model of what a check should find, for the tests that compare with it. It's given the
// defects, and switches each output alone. It shares no code with the worker, so that one slip
// can't change both.
import ./cabinet { Cabinet, Defect }
import ./drawing { Drawing }
import ./worker { Job }

// Up to this percentage, flicker is always filtered out.
const light_flicker = 10

pub fn flickers_heavily(defects: [Defect], input: Size) -> Bool {
  defects.any(defect => defect is :flicker(at, percent) and at == input and percent > light_flicker)
}

pub fn sticks_longer(defects: [Defect], output: Size, time: Duration) -> Bool {
  defects.any(defect => defect is :sticky(at, delay) and at == output and delay > time)
}

// The inputs' levels before anything is switched, on a cabinet with no flicker.
pub fn true_rest(drawing: Drawing, defects: [Defect]) -> List<Bool> {
  var cabinet = Cabinet.new(drawing, defects.filter(defect => defect is not :flicker(_, _)))
  cabinet.sample(Clock.monotonic())
}

// The slow way: on a cabinet with no flicker, leave one output on for an hour. Returns each input
// that changed, with its level at rest.
pub fn true_answers(drawing: Drawing, defects: [Defect], output: Size) -> List<(Size, Bool)> {
  var cabinet = Cabinet.new(drawing, defects.filter(defect => defect is not :flicker(_, _)))
  now = Clock.monotonic()
  at_rest = cabinet.sample(now)
  cabinet.switch_on([output], now)

  var answers = List<(Size, Bool)>()
  for input, is_on in cabinet.sample(now + 1h) {
    if is_on != at_rest[input] { answers.push((input, at_rest[input])) }
  }

  answers
}

// What a sound wire answers: its own input, from the level that its contact gives it.
pub fn drawn_answer(drawing: Drawing, wire: Size) -> (Size, Bool) {
  (wire, drawing.wires[wire].contact == :normally_closed)
}

// Shares out an output's answers between its wires, and returns this wire's. Each of the output's
// own inputs goes to its own wire, unless both move the wrong way. Any other answer goes to the NO
// wire if it comes on, and to the NC wire if it goes off.
pub fn share_of(drawing: Drawing, wire: Size, answers: [(Size, Bool)]) -> List<(Size, Bool)> {
  own = drawing.inputs_of([drawing.wires[wire].output]).keys()
  if own.size == 1 { return copy answers }

  [no_wire, nc_wire] = own.sorted_by(input => drawing.wires[input].contact == :normally_closed)
    else panic("an output has one wire or two")
  are_traded = answers.has((no_wire, true)) and answers.has((nc_wire, false))
  answers.filter(((input, goes_off)) => {
    if own.has(input) and not are_traded { return input == wire }
    wire == if goes_off { nc_wire } else { no_wire }
  })
}

pub fn true_rivals(drawing: Drawing, output: Size) -> List<Size> {
  drawn = drawing.outputs
  var rivals = List<Size>()
  for other in 0..drawn.size {
    if drawn[other].never_with.has(output) or drawn[output].never_with.has(other) {
      rivals.push(other)
    }
  }

  rivals
}

// The output's inputs that start at the wrong level.
pub fn wrong_at_rest(drawing: Drawing, defects: [Defect], output: Size) -> List<Size> {
  at_rest = true_rest(drawing, defects)
  drawing.inputs_of([output]).keys().filter(input => {
    at_rest[input] != (drawing.wires[input].contact == :normally_closed)
  })
}

// One of its inputs starts at the wrong level, and isn't lost to flicker.
pub fn starts_wrong(drawing: Drawing, defects: [Defect], output: Size) -> Bool {
  wrong_at_rest(drawing, defects, output).any(input => not flickers_heavily(defects, input))
}

// Its inputs start wrong, and either it can't be retested or it moves nothing.
fn may_still_be_welded(job: Job, defects: [Defect], output: Size) -> Bool {
  drawing = job.drawing
  if wrong_at_rest(drawing, defects, output).is_empty() { return false }
  not job.scope.has(output)
    or drawing.outputs[output].current > job.limit
    or true_rivals(drawing, output)
      .any(rival => not wrong_at_rest(drawing, defects, rival).is_empty())
    or true_answers(drawing, defects, output).is_empty()
}

pub fn true_holders(job: Job, defects: [Defect], output: Size) -> List<Size> {
  true_rivals(job.drawing, output).filter(rival => may_still_be_welded(job, defects, rival))
}

// The other outputs that can be switched, and that move this input.
pub fn others_reaching(job: Job, defects: [Defect], output: Size, input: Size) -> List<Size> {
  List.filled_by(job.drawing.outputs.size, other => Size(other)).filter(other => {
    other != output
      and job.scope.has(other)
      and true_answers(job.drawing, defects, other).any(answer => answer.0 == input)
      and job.drawing.outputs[other].current <= job.limit
      and true_holders(job, defects, other).is_empty()
  })
}

// This relay moves no steady input. It outlasts the 2 seconds that it's then given, or else a
// bridge or chance flicker may answer in its place.
pub fn is_unwatchable(drawing: Drawing, defects: [Defect], output: Size) -> Bool {
  may_seem_watched = defects.any(defect => defect is :bridge(_, _))
    or defects.any(defect => defect is :flicker(input, _) and flickers_heavily(defects, input))
  sticks_longer(
    defects,
    output,
    if may_seem_watched { drawing.outputs[output].settle + 30ms } else { 2s },
  ) and true_answers(drawing, defects, output).all(answer => flickers_heavily(defects, answer.0))
}

// A relay that sticks is bridged to an NC wire, so it may change the answers to later pulses
// unseen.
pub fn has_masking_relay(drawing: Drawing, defects: [Defect]) -> Bool {
  var nets = List.filled_by(drawing.wires.size, wire => wire)
  for defect in defects {
    :bridge(one, other) = defect else continue
    (kept, merged) = (nets[one], nets[other])
    nets = nets.map(net => if net == merged { kept } else { net })
  }

  for one, wire in drawing.wires {
    if not sticks_longer(defects, wire.output, 30ms) { continue }
    for other, touching in drawing.wires {
      if one != other and nets[one] == nets[other] and touching.contact == :normally_closed {
        return true
      }
    }
  }

  false
}
