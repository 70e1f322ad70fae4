import cli
import io
import sockets { SignalQueue }
import system
import tasks
import unix { SignalKind }
import ./cabinet { Cabinet, Defect }
import ./diagnosis
import ./drawing { Drawing, Milliamps }
import ./report
import ./rig { Rig, SimulatedRig }
import ./scope { Scope }
import ./worker { Job, Outcome }

// The worker's claims cover every output that this program switches on.
claim never uses Rig.switch_on except [worker.run]

type Grace = Duration where it >= 0s, "can't be negative"

// Checks a control cabinet's wiring against its drawing, on a simulated test rig.
data Options {
  drawing: cli.File,        // a CSV of output, input, current_ma, settle_ms, never_with and contact
  limit: Milliamps,         // the most current that the outputs may draw together
  defects: cli.File?,       // what's wrong with the simulated cabinet
  grace: Grace = 200ms,     // how much longer than drawn a retest waits for a relay
  only: List<cli.AnyText>,  // check this output, and leave out those that aren't named
  trace: Bool,              // afterward, list each command that the rig received
}

Options is cli.Cli {
  drawing as "DRAWING", limit as "--limit-ma MILLIAMPS", only as "--only OUTPUT"
}

table Exit        | code: u8 {
  all_good        | 0
  needs_attention | 1
  bad_input       | 2
  no_report       | 3
}

// Ends the program with a message in place of a report.
type Failure { exit: Exit, message: Text }

fn read_file(file: cli.File) -> Text {
  io.read_text(file.path()) catch e { fail Failure { exit: :bad_input, message: e.unquoted() } }
}

fn read_drawing(file: cli.File) -> Drawing {
  text = read_file(file)
  drawing.parse(text) catch e { fail Failure { exit: :bad_input, message: "{file}: {e}" } }
}

fn read_defects(file: cli.File, drawn: Drawing) -> List<Defect> {
  text = read_file(file)
  cabinet.parse_defects(text, drawn) catch e {
    fail Failure { exit: :bad_input, message: "{file}: {e}" }
  }
}

// It has just the outputs with these names, or all of them if there are no names.
spec fn is_as_named(chosen: Scope, names: [cli.AnyText], drawn: Drawing) -> Bool {
  every at, output in drawn.outputs {
    chosen.has(at) == (names.is_empty() or any name in names { name.text() == output.name })
  }
}

fn find_scope(names: [cli.AnyText], drawn: Drawing) -> Scope {
  claim if succeeds { is_as_named(result, names, drawn) }
  claim succeeds == every name in names {
    any output in drawn.outputs { output.name == name.text() }
  }

  if names.is_empty() { return :whole }

  known = Set.of(drawn.outputs.map(output => output.name))
  var wanted = Set<Text>()
  for done, name in names {
    invariant every text: Text {
      wanted.has(text) == any earlier in names[..done] { earlier.text() == text }
    }

    if not known.has(name.text()) {
      fail Failure { exit: :bad_input, message: "--only: there's no output {name.text()}" }
    }

    wanted.add(name.text())
  }

  var outputs = Set<Size>()
  for at, output in drawn.outputs {
    if wanted.has(output.name) { outputs.add(at) }
  }

  :only(outputs)
}

// These ask the program to stop, and end it by force if it hasn't within a few seconds.
const stop_signals: List<SignalKind> = [:int, :term, :hup, :quit, :xcpu]

// Every other signal that can be caught, and that would end or suspend the program with outputs on.
const other_signals = SignalKind.all.filter(signal => {
  is_harmless = signal is :winch | :chld | :cont | :urg
  signal.can_be_received and not is_harmless and not stop_signals.has(signal)
})

// A signal cancels the worker, which switches everything off and returns what it has found so far.
fn run_until_signal(job: Job, others: SignalQueue) -> Outcome {
  var other: SignalKind? = none
  outcome = tasks.cancel_when_with(
    edit other,
    () => worker.run(job),
    (edit first) => { first = others.next() },
  ) catch _ {
    fail Failure {
      exit: :no_report,
      message: "the check crashed, and every output was commanded off",
    }
  }

  // This takes effect once the report is out.
  if other is some(signal) { Signals.exit_with_signal(signal) }
  outcome
}

fn run(options: Options) -> Exit {
  // The worker keeps to the user's own drawing, limit and names.
  claim before worker.run(given) {
    given.limit == options.limit
      and last read_drawing returned drawn
      and identical(drawn, given.drawing)
      and is_as_named(given.scope, options.only, drawn)
  }

  // The report and the exit code are those of the worker's own outcome.
  claim before print_report(_, shown) {
    any worker.run returned outcome { identical(outcome, shown) }
  }

  claim if succeeds {
    any print_report returned exit { exit == result }
  }

  parsed = read_drawing(options.drawing)
  defects = if options.defects is some(file) { read_defects(file, parsed) } else { [] }
  job = Job {
    drawing: parsed,
    limit: options.limit,
    grace: options.grace,
    scope: find_scope(options.only, parsed),
  }

  var rig = SimulatedRig { cabinet: Cabinet.new(job.drawing, defects) }

  // All signals stay caught until the report is out, so that a second one can't lose it.
  (exit, stop) = sockets.receive_signals(other_signals, others => {
    sockets.until_signal(stop_signals, 5s, () => {
      outcome = with Rig = edit rig { run_until_signal(job, others) }
      if options.trace {
        io.print_error(report.render_trace(job.drawing, rig.received))
      }

      tasks.uncanceled(forever, () => print_report(job, outcome))
    })
  })

  if stop is some(signal) { Signals.exit_with_signal(signal) }
  exit
}

fn print_report(job: Job, outcome: Outcome) -> Exit {
  // It exits with 0 just if each checked wire is good, and no input was found to flicker.
  claim if succeeds {
    (result.code == 0) == every wire in 0..outcome.findings.drawing.wires.size {
      outcome.findings.verdict(wire) is :good | :left_out
        and outcome.findings.at_rest.get(wire) is not some(:flickering)
    }
  }

  verdicts = outcome.findings.verdicts()
  io.write_stdout(report.render(outcome, verdicts, job.limit, job.scope)) catch e {
    fail Failure { exit: :no_report, message: "the report was lost: {e}" }
  }

  if diagnosis.passes(verdicts, outcome.findings.at_rest) { :all_good } else { :needs_attention }
}

fn main() -> u8 {
  options = cli.read<Options>("wirecheck") catch e { return cli.report(e) }
  exit = run(options) catch failure {
    return io.report(failure.exit.code, "wirecheck: {system.unquoted_line(failure.message)}")
  }

  exit.code
}
