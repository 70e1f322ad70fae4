// These tests run the real main on a simulated machine.
import server/scenarios { CommandResult, run_command, write_file }

const drawing_text = """
  output,input,current_ma,settle_ms,never_with
  Q1,I1,100,10,Q2
  Q2,I2,100,10,
  Q3,I3,100,10,
  Q4,I4,100,10,
  Q5,I5,100,10,
  Q6,I6,100,10,
  Q7,I7,100,10,
  Q8,I8,100,10,
  Q9,I9,400,60,
  """

fn with_tool(scene: fn()) {
  scenarios.run(main, autostart: false, files: [("drawing.csv", drawing_text)], scene)
}

test "counts the wires" with scenarios {
  with_tool(() => {
    expect run_command("drawing.csv") == CommandResult { stdout: "9 wires\n" }
  })
}

test "a drawing that can't be used is refused" with scenarios {
  with_tool(() => {
    expect run_command("x")
      == CommandResult { exit_code: 2, stderr: "wirecheck: \"x\": no such file or folder\n" }

    write_file("x", drawing_text + "\nQ1,I10,1,1,")
    expect run_command("x")
      == CommandResult { exit_code: 2, stderr: "wirecheck: x: line 11: output Q1 is drawn twice\n" }
  })
}
