import cli
import io
import system
import ./drawing

// Checks a control cabinet's wiring against its drawing, on a simulated test rig.
data Options {
  drawing: cli.File,  // a CSV of output, input, current_ma, settle_ms and never_with
}

Options is cli.Cli { drawing as "DRAWING" }

fn refuse(file: cli.File, problem: Str) -> u8 {
  io.report(2, "wirecheck: {system.unquoted_line("{file}: {problem}")}")
}

fn main() -> u8 {
  options = cli.read<Options>("wirecheck") catch e { return cli.report(e) }
  text = io.read_text(options.drawing.path()) catch e { return io.report(2, "wirecheck: {e}") }
  wires = drawing.parse(text) catch e { return refuse(options.drawing, "{e}") }
  Console.print(wires.size.with_noun("wire", "wires"))
  0
}
