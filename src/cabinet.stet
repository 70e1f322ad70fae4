// A simulated cabinet: the drawing as it was really built, mistakes and all.
import random
import ./drawing { Contact, Drawing, Milliseconds, Mistake }

// An input that's wrong more than half of the time is inverted, rather than flickering.
pub type FlickerPercent = Int where 0 <= it <= 50

pub type Defect =
  | open(Size)                     // the wire reaches nothing
  | swap(Size, Size)               // two wires trade inputs
  | bridge(Size, Size)             // two wires touch
  | invert(Size)                   // the input reads the opposite of its wire
  | flicker(Size, FlickerPercent)  // that share of the input's samples is wrong
  | slow(Size, Duration)           // the output's relay takes that long to pull in and to drop out
  | sticky(Size, Duration)         // the output's relay takes that long to drop out
  | welded(Size)                   // the output's relay is pulled in from the start, and stays so

type Relay {
  pull_in: Duration,
  drop_out: Duration,
  is_welded: Bool = false,
  is_commanded: Bool = false,
  commanded_at: MonotonicTime = MonotonicTime.distant_past(),
  was_closed: Bool = false,
}

fn Relay.is_closed(self, now: MonotonicTime) -> Bool {
  if @is_welded { return true }
  delay = if @is_commanded { @pull_in } else { @drop_out }
  if now - @commanded_at >= delay { @is_commanded } else { @was_closed }
}

fn Relay.command(edit self, is_on: Bool, now: MonotonicTime) {
  if is_on == @is_commanded { return }
  @was_closed = @is_closed(now)
  @is_commanded = is_on
  @commanded_at = now
}

// A wire as it was built. Wires that touch have the same net.
type Lead { output: Size, contact: Contact, net: Size, lands_on: Size, is_open: Bool = false }
type Input { is_inverted: Bool = false, flicker: FlickerPercent = 0 }

pub type Cabinet { relays: List<Relay>, leads: List<Lead>, inputs: List<Input>, noise: random.Rng }

pub fn Cabinet.new(drawing: Drawing, defects: [Defect]) -> Cabinet {
  wires = drawing.wires
  var cabinet = Cabinet {
    relays: drawing.outputs.map(output => Relay {
      pull_in: output.settle,
      drop_out: output.settle,
    }),
    leads: List.filled_by(wires.size, n => {
      Lead { output: wires[n].output, contact: wires[n].contact, net: n, lands_on: n }
    }),
    inputs: List.filled(wires.size, Input {}),
    noise: random.new(1),
  }

  for defect in defects { cabinet.plant(defect) }
  cabinet
}

fn Cabinet.plant(edit self, defect: Defect) {
  match defect {
    :open(wire) => @leads[wire].is_open = true
    :swap(one, other) => {
      input = @leads[one].lands_on
      @leads[one].lands_on = @leads[other].lands_on
      @leads[other].lands_on = input
    }
    :bridge(one, other) => {
      (kept, merged) = (@leads[one].net, @leads[other].net)
      for edit lead in @leads {
        if lead.net == merged { lead.net = kept }
      }
    }
    :invert(input) => @inputs[input].is_inverted = true
    :flicker(input, percent) => @inputs[input].flicker = percent
    :slow(output, delay) => @relays[output] = Relay {
      ..@relays[output],
      pull_in: delay,
      drop_out: delay,
    }
    :sticky(output, delay) => @relays[output].drop_out = delay
    :welded(output) => @relays[output].is_welded = true
  }
}

pub fn Cabinet.switch_on(edit self, outputs: [Size], now: MonotonicTime) {
  for output in outputs { @relays[output].command(true, now) }
}

pub fn Cabinet.switch_all_off(edit self, now: MonotonicTime) {
  for edit relay in @relays { relay.command(false, now) }
}

pub fn Cabinet.is_relay_closed(self, output: Size, now: MonotonicTime) -> Bool {
  @relays[output].is_closed(now)
}

pub fn Cabinet.sample(edit self, now: MonotonicTime) -> List<Bool> {
  var is_live = List.filled(@leads.size, false), levels = List.filled(@inputs.size, false)
  for lead in @leads {
    is_fed = @is_relay_closed(lead.output, now) == (lead.contact == :normally_open)
    if is_fed and not lead.is_open { is_live[lead.net] = true }
  }

  for lead in @leads { levels[lead.lands_on] = is_live[lead.net] }
  for n, input in @inputs {
    if input.is_inverted { levels[n] = not levels[n] }
    if input.flicker > 0 and @noise.below(100) < input.flicker { levels[n] = not levels[n] }
  }

  levels
}

// Reads a defect from each line, such as "swap Q1 Q2". A # begins a line of comment.
pub fn parse_defects(text: Str, drawing: Drawing) -> List<Defect> {
  var defects = List<Defect>()
  for index, line in text.lines() {
    if line.is_blank() or line.trim().starts_with("#") { continue }
    defect = parse_defect(line, drawing) catch e {
      fail Mistake { line: index + 1, problem: e.problem }
    }

    defects.push(defect)
  }

  defects
}

type BadLine { problem: Text }

fn parse_defect(line: Str, drawing: Drawing) -> Defect {
  match line.words().list() {
    ["open", name] => :open(find_wire(drawing, name))
    ["swap", one, other] => :swap(find_wire(drawing, one), find_wire(drawing, other))
    ["bridge", one, other] => :bridge(find_wire(drawing, one), find_wire(drawing, other))
    ["invert", name] => :invert(find_input(drawing, name))
    ["flicker", name, percent] => :flicker(find_input(drawing, name), parse_percent(percent))
    ["slow", name, ms] => :slow(find_output(drawing, name), parse_delay(ms))
    ["sticky", name, ms] => :sticky(find_output(drawing, name), parse_delay(ms))
    ["welded", name] => :welded(find_output(drawing, name))
    else => fail BadLine { problem: "expected {defect_forms}" }
  }
}

const defect_forms = "open OUT, swap OUT OUT, bridge OUT OUT, invert IN, flicker IN PERCENT, "
  + "slow OUT MS, sticky OUT MS or welded OUT"

fn find_output(drawing: Drawing, name: Str) -> Size {
  drawing.outputs.find_where(output => output.name == name)
    else fail BadLine { problem: "there's no output {name}" }
}

// A wire is named by its output, or as K1/NO or K1/NC. An output that really has such a name wins.
fn find_wire(drawing: Drawing, name: Str) -> Size {
  if not drawing.outputs.any(output => output.name == name)
      and name.cut_last('/') is (before, some(label))
      and Contact.from_label(label) is some(contact) {
    output = find_output(drawing, before)
    return drawing.wires.find_where(wire => wire.output == output and wire.contact == contact)
      else fail BadLine { problem: "output {before} has no {contact.label} wire" }
  }

  [wire] = drawing.inputs_of([find_output(drawing, name)]).keys()
    else fail BadLine { problem: "output {name} has two wires, so write {name}/NO or {name}/NC" }
  wire
}

fn find_input(drawing: Drawing, name: Str) -> Size {
  drawing.wires.find_where(wire => wire.input == name)
    else fail BadLine { problem: "there's no input {name}" }
}

fn parse_percent(word: Str) -> FlickerPercent {
  if word.to_int() is some(number) and FlickerPercent.of(number) is some(percent) { return percent }
  fail BadLine { problem: "{word} isn't a percentage from 0 to 50" }
}

fn parse_delay(word: Str) -> Duration {
  if word.to_int() is some(number) and Milliseconds.of(number) is some(ms) {
    return Duration.from_ms(ms)
  }

  fail BadLine { problem: "{word} isn't a number of milliseconds" }
}
