// The repair list and the rig's trace, in the names that the drawing uses.
import unicode
import ./diagnosis { Fault, Reason, Verdict }
import ./drawing { Drawing, Milliamps, Wire }
import ./rig { Received }
import ./scope { Scope }
import ./worker { Outcome }

// It's given the outcome's verdicts, so that they're worked out once for it and for the exit code.
pub fn render(outcome: Outcome, verdicts: [Verdict], limit: Milliamps, scope: Scope) -> Text {
  proved require verdicts == outcome.findings.verdicts()

  drawing = outcome.findings.drawing
  var repairs = List<List<Text>>(), untested = List<List<Text>>()
  for at, verdict in verdicts {
    wire = drawing.wires[at]
    drawn = "{drawing.outputs[wire.output].name} -> {wire.input}"
    match verdict {
      :good | :left_out => {}
      :faulty(faults) => for fault in faults {
        repairs.push([kind(fault), drawn, describe(fault, at, drawing)])
      }
      :untested(reason) => untested.push([drawn, explain(reason, wire, drawing, limit)])
    }
  }

  section("Repairs", repairs)
    + section("Untested", untested)
    + ending_line(drawing, outcome.ending)
    + flicker_line(drawing, outcome.findings.flickering_left_out())
    + welds_line(drawing, outcome.findings.may_be_welded)
    + summary(verdicts, scope)
}

fn section(title: Str, rows: [List<Text>]) -> Text {
  if rows.is_empty() { "" } else { "{title}\n{unicode.format_table(rows, [])}\n" }
}

table kind(fault: Fault) -> Str {
  :open                           => "open"
  :open_or_swapped                => "open or swapped"
  :stuck_on                       => "stuck on"
  :swapped(_)                     => "swapped"
  :bridged(_) or :shares_input(_) => "bridged"
  :strays(_)                      => "swapped or bridged"
  :inverted(_)                    => "inverted"
}

fn describe(fault: Fault, wire: Size, drawing: Drawing) -> Text {
  match fault {
    :open => "no input answers"
    :open_or_swapped => "no steady input answers"
    :stuck_on => "{drawing.wires[wire].input} stays on"
    :swapped(inputs) => "reaches {input_names(drawing, inputs)} instead"
    :bridged(inputs) => "reaches {input_names(drawing, inputs)} together"
    :shares_input(outputs) => "shares an input with {output_names(drawing, outputs)}"
    :strays(inputs) =>
      "reaches {input_names(drawing, inputs)}, and {drawing.wires[wire].input} flickers"
    :inverted(input) => match drawing.wires[wire].contact {
      :normally_open => "{drawing.wires[input].input} is on at rest, and goes off"
      :normally_closed => "{drawing.wires[input].input} is off at rest, and goes on"
    }
  }
}

fn explain(reason: Reason, wire: Wire, drawing: Drawing, limit: Milliamps) -> Text {
  output = drawing.outputs[wire.output]
  match reason {
    :over_limit => "needs {output.current} mA, and the limit is {limit} mA"
    :held_back(outputs) => "can't be on with {output_names(drawing, outputs)}"
    :flickering => "{wire.input} flickers too much to read"
    :erratic => match wire.contact {
      :normally_open => "{wire.input} was also on while {output.name} was off"
      :normally_closed => "{wire.input} was also off while {output.name} was off"
    }
    :inconsistent => "its answer changed at every retest"
    :unfinished => "the run ended first"
  }
}

fn ending_line(drawing: Drawing, ending: worker.Ending) -> Text {
  match ending {
    :finished => ""
    :interrupted => "Interrupted.\n"
    :stuck(inputs) =>
      "Stopped: {input_names(drawing, inputs)} didn't return to rest, so a relay may be stuck on.\n"
  }
}

fn flicker_line(drawing: Drawing, inputs: [Size]) -> Text {
  if inputs.is_empty() { return "" }
  "Flickering, so a fault may be hidden: {input_names(drawing, inputs)}.\n"
}

fn welds_line(drawing: Drawing, outputs: [Size]) -> Text {
  if outputs.is_empty() { "" } else { "May be welded: {output_names(drawing, outputs)}.\n" }
}

data Tally { good: Int, faulty: Int, untested: Int, left_out: Int }

fn tally(verdicts: [Verdict]) -> Tally {
  // Each wire is counted exactly once.
  claim result.good + result.faulty + result.untested + result.left_out == verdicts.size

  Tally {
    good: verdicts.count(verdict => verdict is :good),
    faulty: verdicts.count(verdict => verdict is :faulty(_)),
    untested: verdicts.count(verdict => verdict is :untested(_)),
    left_out: verdicts.count(verdict => verdict is :left_out),
  }
}

fn summary(verdicts: [Verdict], scope: Scope) -> Text {
  counts = tally(verdicts)
  var parts: List<Text> = [
    "{counts.good.with_commas()} good",
    "{counts.faulty.with_commas()} to repair",
    "{counts.untested.with_commas()} untested",
  ]
  if scope is :only(_) { parts.push("{counts.left_out.with_commas()} left out") }
  "{verdicts.size.with_noun("wire", "wires")}: {parts.join(", ")}.\n"
}

// A line for each command, with the time since the first.
pub fn render_trace(drawing: Drawing, received: [Received]) -> Text {
  lines = received.map(entry => {
    ms = (entry.at - received[0].at).ms()
    match entry.command {
      :on(outputs) => "{ms} ms: on {output_names(drawing, outputs)}"
      :all_off => "{ms} ms: all off"
    }
  })

  lines.join("\n")
}

fn output_names(drawing: Drawing, outputs: [Size]) -> Text {
  outputs.map(output => drawing.outputs[output].name).join(", ")
}

fn input_names(drawing: Drawing, inputs: [Size]) -> Text {
  inputs.map(input => drawing.wires[input].input).join(", ")
}
