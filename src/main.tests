// These tests run the real main on a simulated machine.
import server/scenarios { CommandResult, becomes_true, run_command, start_command }

// ---- Helpers

// A drawing of these rows, whose columns are the five that are required, and then any last one.
fn sheet(rows: Str, last_column: Str = "") -> Text {
  more = if last_column.is_empty() { "" } else { ",{last_column}" }
  "output,input,current_ma,settle_ms,never_with{more}\n{rows}"
}

// The machine has the drawing in d.csv, and the defects in d.defects.
fn with_files(drawing: Str, defects: Str, scene: fn()) {
  scenarios.run(main, autostart: false, files: [("d.csv", drawing), ("d.defects", defects)], scene)
}

fn expect_run(drawing: Str, defects: Str, options: Str, report: Str, exit_code: Int = 1) {
  with_files(drawing, defects, () => {
    result = run_command("d.csv --defects d.defects {options}")
    expect result.stdout == "{report}\n"
    expect result.exit_code == exit_code
  })
}

// The same, for rows that end with a contact, and with the usual options.
fn expect_report(
  rows: Str,
  defects: Str,
  report: Str,
  limit: Int = 1000,
  exit_code: Int = 1,
  only: [Str] = [],
) {
  names = only.map(name => " --only {name}").join("")
  options = "--limit-ma {limit} --grace 100ms{names}"
  expect_run(sheet(rows, "contact"), defects, options, report, exit_code)
}

// The message is all that's printed, so the trace shows that the rig received no command.
fn expect_refusal(drawing: Str, message: Str, defects: Str = "", arguments: Str = "d.csv") {
  with_files(drawing, defects, () => {
    expect run_command("{arguments} --defects d.defects --limit-ma 1000 --trace")
      == CommandResult { exit_code: 2, stderr: "wirecheck: {message}\n" }
  })
}

// ---- Rows that several tests use

// These have no contact column.
const nine_wires = """
  Q1,I1,100,10,Q2
  Q2,I2,100,10,
  Q3,I3,100,10,
  Q4,I4,100,10,
  Q5,I5,100,10,
  Q6,I6,100,10,
  Q7,I7,100,10,
  Q8,I8,100,10,
  Q9,I9,400,60,
  """

const slow_valves = """
  VALVE1,X1,200,2000,
  LAMP,X2,30,10,
  VALVE2,X3,200,2000,
  """

// These have one.
const three_wires = "FWD,X1,50,10,REV,\nREV,X2,50,10,,\nLAMP,X3,50,10,,"

const six_wires = """
  FWD,X1,180,10,REV,
  REV,X2,180,10,,
  FAN,X3,100,10,,
  HEATER,X4,900,10,,
  RUN,X5,30,10,,
  FAULT,X6,30,10,,
  """

const reversing_starter = """
  FWD,X1,180,10,,NO
  FWD,X2,180,10,REV,NC
  REV,X3,180,10,,NO
  REV,X4,180,10,,NC
  LAMP,X5,30,10,,
  """

const split_contactor = "K1,X1,50,10,,NO\nK2,X3,50,10,,NC\nLAMP,X4,30,10,,\nK1,X2,50,10,,NC"

// ---- A whole check

test "a cabinet that's wired as drawn passes" with scenarios {
  with_files(sheet(nine_wires), "", () => {
    expect run_command("d.csv --limit-ma 1000") == CommandResult {
      stdout: "9 wires: 9 good, 0 to repair, 0 untested.\n",
      stderr: "coded rounds to run: 6\n",
    }
  })
}

test "a miswired cabinet gets a repair list" with scenarios {
  report = """
    Repairs
    swapped   Q1 -> I1  reaches I2 instead
    swapped   Q2 -> I2  reaches I1 instead
    open      Q3 -> I3  no input answers
    inverted  Q4 -> I4  I4 is on at rest, and goes off
    bridged   Q5 -> I5  reaches I5, I6 together
    bridged   Q6 -> I6  reaches I5, I6 together

    Untested
    Q9 -> I9  needs 400 mA, and the limit is 300 mA

    9 wires: 2 good, 6 to repair, 1 untested.
    """
  defects = "swap Q1 Q2\nopen Q3\ninvert I4\nbridge Q5 Q6\nslow Q7 150\nflicker I8 10"
  expect_run(sheet(nine_wires), defects, "--limit-ma 300", report)
}

test "an untested wire is enough to fail the check" with scenarios {
  with_files(sheet(nine_wires), "", () => {
    expect run_command("d.csv --limit-ma {each(0, 399)}").exit_code == 1
  })
}

test "a longer grace lets a very slow relay pass" with scenarios {
  with_files(sheet(nine_wires), "slow Q3 900", () => {
    command = "d.csv --limit-ma 1000 --defects d.defects"
    expect run_command(command).stdout.contains("open  Q3 -> I3")
    expect run_command("{command} --grace 1s").exit_code == 0
  })
}

test "a relay that sticks in the rounds leaves every wire untested" with scenarios {
  report = """
    Untested
    FWD -> X1   the run ended first
    REV -> X2   the run ended first
    LAMP -> X3  the run ended first

    Stopped: X1 didn't return to rest, so a relay may be stuck on.
    3 wires: 0 good, 0 to repair, 3 untested.
    """
  expect_report(three_wires, "sticky FWD 60000", report)
}

test "a swap with a flickering input is listed as far as it shows" with scenarios {
  report = """
    Repairs
    open or swapped     RUN -> X1    no steady input answers
    swapped or bridged  FAULT -> X2  reaches X1, and X2 flickers

    2 wires: 0 good, 2 to repair, 0 untested.
    """
  expect_report("RUN,X1,30,10,,\nFAULT,X2,30,10,,", "swap RUN FAULT\nflicker X2 42", report)
}

test "the last of a repeated option wins" with scenarios {
  report = """
    Untested
    HEATER -> X2  needs 101 mA, and the limit is 100 mA

    2 wires: 1 good, 0 to repair, 1 untested.
    """
  drawing = sheet("FAN,X1,100,10,\nHEATER,X2,101,10,")
  expect_run(drawing, "", "--limit-ma 1000 --limit-ma 100 --grace 100ms", report)
}

// ---- NO and NC contacts

test "each of an output's rows is a wire, and its current counts once" with scenarios {
  rows = "FWD,X1,180,10,REV,NO\nREV,X3,180,10,,nc\nLAMP,X4,30,10,,\nFWD,X2,180,10,,NC"
  expect_report(rows, "", "4 wires: 4 good, 0 to repair, 0 untested.", limit: 180, exit_code: 0)
}

test "a contactor's two wires are swapped with each other" with scenarios {
  report = """
    Repairs
    swapped  FWD -> X1  reaches X2 instead
    swapped  FWD -> X2  reaches X1 instead

    5 wires: 3 good, 2 to repair, 0 untested.
    """
  expect_report(reversing_starter, "swap FWD/NO FWD/NC", report)
}

test "NC wires are swapped and inverted" with scenarios {
  rows = "K1,X1,50,10,,NO\nK1,X2,50,10,,NC\nK2,X3,50,10,,NC\nK3,X4,50,10,,NC"
  report = """
    Repairs
    swapped   K1 -> X2  reaches X3 instead
    swapped   K2 -> X3  reaches X2 instead
    inverted  K3 -> X4  X4 is off at rest, and goes on

    4 wires: 1 good, 3 to repair, 0 untested.
    """
  expect_report(rows, "swap K1/NC K2\ninvert X4", report)
}

// ---- Welds

test "a welded contactor holds back its rival" with scenarios {
  report = """
    Repairs
    stuck on  FWD -> X1  X1 stays on
    open      FWD -> X2  no input answers

    Untested
    REV -> X3  can't be on with FWD
    REV -> X4  can't be on with FWD

    May be welded: FWD.
    5 wires: 1 good, 2 to repair, 2 untested.
    """
  expect_report(reversing_starter, "welded FWD", report)
}

test "two incompatible outputs that may be welded hold back each other" with scenarios {
  rows = """
    STAR,X1,180,10,DELTA,
    DELTA,X2,180,10,,
    BRAKE,X3,100,10,DELTA STAR,
    HEATER,X4,900,10,STAR,
    LAMP,X5,30,10,,
    """
  report = """
    Untested
    STAR -> X1    can't be on with DELTA
    DELTA -> X2   can't be on with STAR
    BRAKE -> X3   can't be on with STAR, DELTA
    HEATER -> X4  needs 900 mA, and the limit is 600 mA

    May be welded: STAR, DELTA.
    5 wires: 1 good, 0 to repair, 4 untested.
    """
  expect_report(rows, "invert X1\ninvert X2", report, limit: 600)
}

test "an inverted input isn't left as a weld, and a slow relay passes its retest" with scenarios {
  report = """
    Repairs
    inverted  FWD -> X1  X1 is on at rest, and goes off

    3 wires: 2 good, 1 to repair, 0 untested.
    """
  expect_report(three_wires, "invert X1\nslow LAMP 70", report)
}

test "an output over the limit may be welded, if a bridge shows its input inverted" with scenarios {
  report = """
    Repairs
    bridged   FAN -> X1  reaches X1, X2 together
    inverted  FAN -> X1  X2 is on at rest, and goes off

    Untested
    HEATER -> X2  needs 900 mA, and the limit is 600 mA

    May be welded: HEATER.
    3 wires: 1 good, 1 to repair, 1 untested.
    """
  rows = "FAN,X1,100,10,,\nHEATER,X2,900,10,,\nLAMP,X3,30,10,,"
  expect_report(rows, "bridge FAN HEATER\ninvert X2", report, limit: 600)
}

test "a wire that's bridged to an NC wire is stuck on, and may look welded" with scenarios {
  rows = "K1,X1,50,10,,NO\nK2,X2,50,10,,NC\nK3,X3,50,10,,NC\nK4,X4,50,10,,NC"
  report = """
    Repairs
    stuck on  K1 -> X1  X1 stays on
    bridged   K2 -> X2  reaches X1, X2 together
    stuck on  K3 -> X3  X3 stays on
    stuck on  K4 -> X4  X4 stays on

    May be welded: K1.
    4 wires: 0 good, 4 to repair, 0 untested.
    """
  expect_report(rows, "bridge K1 K2\nbridge K3 K4", report)
}

test "an open NC wire looks welded, unless its output moves another input" with scenarios {
  rows = "K1,X1,50,10,,NO\nK1,X2,50,10,K3,NC\nK2,X3,50,10,,NC\nK3,X4,50,10,,NO"
  report = """
    Repairs
    open  K1 -> X2  no input answers
    open  K2 -> X3  no input answers

    May be welded: K2.
    4 wires: 2 good, 2 to repair, 0 untested.
    """
  expect_report(rows, "open K1/NC\nopen K2", report)
}

// ---- A recheck

test "a recheck passes, though the wires that it leaves out are miswired" with scenarios {
  report = "6 wires: 2 good, 0 to repair, 0 untested, 4 left out."
  defects = "open FAN\nbridge RUN FAULT"
  expect_report(six_wires, defects, report, limit: 600, exit_code: 0, only: ["FWD", "REV"])
}

test "a recheck reports in the drawing's order, and a repeated name counts once" with scenarios {
  report = """
    Repairs
    swapped  RUN -> X5    reaches X6 instead
    swapped  FAULT -> X6  reaches X5 instead

    6 wires: 1 good, 2 to repair, 0 untested, 3 left out.
    """
  only: [Str] = ["FAULT", "FWD", "RUN", "FAULT"]
  expect_report(six_wires, "swap RUN FAULT\nopen FAN", report, limit: 600, only: only)
}

test "a named output that's over the limit is untested" with scenarios {
  report = """
    Untested
    HEATER -> X4  needs 900 mA, and the limit is 600 mA

    6 wires: 0 good, 0 to repair, 1 untested, 5 left out.
    """
  expect_report(six_wires, "", report, limit: 600, only: ["HEATER"])
}

test "naming an output checks both of its wires" with scenarios {
  report = """
    Repairs
    open  K1 -> X1  no input answers

    4 wires: 1 good, 1 to repair, 0 untested, 2 left out.
    """
  expect_report(split_contactor, "open K1/NO\nopen LAMP", report, only: ["K1"])
}

test "a recheck gives the count of left-out wires, even if it's 0" with scenarios {
  report = "4 wires: 4 good, 0 to repair, 0 untested, 0 left out."
  expect_report(split_contactor, "", report, exit_code: 0, only: ["LAMP", "K2", "K1"])
}

test "a name may begin with a dash" with scenarios {
  report = "2 wires: 1 good, 0 to repair, 0 untested, 1 left out."
  expect_report("-K1,X1,50,10,,\n-K2,X2,50,10,,", "open -K2", report, exit_code: 0, only: ["-K1"])
}

test "a recheck doesn't work the slow valves, and only waits for them once" with scenarios {
  with_files(sheet(slow_valves), "", () => {
    process = start_command("d.csv --limit-ma 600 --grace 100ms --only LAMP --trace")
    expect process.wait_for_exit(4s) == 0
    expect process.stdout() == "3 wires: 1 good, 0 to repair, 0 untested, 2 left out.\n"
    expect process.stderr().contains("on LAMP") and not process.stderr().contains("VALVE")
  })
}

// ---- A recheck beside a weld or flicker

test "a left-out output that may be welded holds back a named rival" with scenarios {
  report = """
    Untested
    REV -> X2  can't be on with FWD

    May be welded: FWD.
    6 wires: 0 good, 0 to repair, 1 untested, 5 left out.
    """
  expect_report(six_wires, each("welded FWD", "invert X1"), report, only: ["REV"])
}

test "a left-out weld holds back its named rival, and the other named wire is checked"
    with scenarios {
  report = """
    Untested
    REV -> X2  can't be on with FWD

    May be welded: FWD.
    3 wires: 1 good, 0 to repair, 1 untested, 1 left out.
    """
  expect_report(three_wires, "welded FWD", report, only: ["REV", "LAMP"])

  without_rival = "May be welded: FWD.\n3 wires: 1 good, 0 to repair, 0 untested, 2 left out."
  expect_report(three_wires, "welded FWD", without_rival, exit_code: 0, only: ["LAMP"])
}

test "a possible weld that holds back no named output is listed, and the recheck passes"
    with scenarios {
  report = "May be welded: FWD.\n6 wires: 1 good, 0 to repair, 0 untested, 5 left out."
  expect_report(six_wires, "welded FWD", report, exit_code: 0, only: ["FAN"])
}

test "flicker at a left-out input fails a recheck, but voids no wire" with scenarios {
  report = """
    Flickering, so a fault may be hidden: X3.
    6 wires: 2 good, 0 to repair, 0 untested, 4 left out.
    """
  expect_report(six_wires, "flicker X3 50", report, limit: 600, only: ["FWD", "REV"])
}

test "a recheck doesn't pass while flicker may hide a bridge" with scenarios {
  report = """
    Flickering, so a fault may be hidden: X3.
    3 wires: 1 good, 0 to repair, 0 untested, 2 left out.
    """
  expect_report(three_wires, "bridge FWD LAMP\nflicker X3 50", report, only: ["FWD"])
}

test "flickering inputs are named in the drawing's order, before possible welds" with scenarios {
  report = """
    Flickering, so a fault may be hidden: X7, X3.
    May be welded: LOCK.
    5 wires: 1 good, 0 to repair, 0 untested, 4 left out.
    """
  defects = "flicker X3 42\nflicker X7 42\nflicker X2 5\ninvert X4"
  expect_report("HORN,X7,50,10,,\n{three_wires}\nLOCK,X4,50,10,,", defects, report, only: ["FWD"])
}

test "a recheck passes despite light flicker" with scenarios {
  report = "3 wires: 1 good, 0 to repair, 0 untested, 2 left out."
  expect_report(three_wires, "flicker X3 5", report, exit_code: 0, only: ["FWD"])
}

test "a named wire's own flicker is only listed under that wire" with scenarios {
  report = """
    Untested
    LAMP -> X3  X3 flickers too much to read

    3 wires: 0 good, 0 to repair, 1 untested, 2 left out.
    """
  expect_report(three_wires, "flicker X3 42", report, only: ["LAMP"])
}

// ---- Signals

test "a signal leaves an unconfirmed fault untested, and keeps the rest" with scenarios {
  with_files(sheet(nine_wires), "open Q3\nopen Q5", () => {
    process = start_command("d.csv --limit-ma 1000 --defects d.defects")
    expect becomes_true(1m, () => process.stderr().contains("retesting Q5"))
    process.signal(:int)
    expect process.wait_for_exit(1s) == 130
    expect process.stdout() == """
      Repairs
      open  Q3 -> I3  no input answers

      Untested
      Q5 -> I5  the run ended first

      Interrupted.
      9 wires: 7 good, 1 to repair, 1 untested.\n
      """
  })
}

test "a signal during a pulse switches off at once, and reports, unless it's harmless"
    with scenarios {
  signal = each(SignalKind.all.filter(kind => kind.can_be_received))

  // The one output is first on from about 1.3 to 2.3 seconds into the run.
  with_files(sheet("Q1,I1,100,1000,"), "", () => {
    process = start_command("d.csv --limit-ma 100 --trace")
    scenarios.wait(1800ms)
    process.signal(signal)
    if signal is :winch | :chld | :cont | :urg {
      expect process.wait_for_exit(1m) == 0
    } else {
      expect process.wait_for_exit(10ms) == 128 + signal.number
      commands = process.stderr().lines().filter_map(line => line.cut_text(" ms: ").1)
      expect commands == ["all off", "on Q1", "all off"]
      expect process.stdout().ends_with("Interrupted.\n1 wire: 0 good, 0 to repair, 1 untested.\n")
    }
  })
}

test "an interrupted recheck still counts the left-out wires" with scenarios {
  with_files(sheet(slow_valves), "", () => {
    process = start_command("d.csv --limit-ma 600 --only LAMP")
    scenarios.wait(each(1s, 2500ms))
    process.signal(:int)
    expect process.wait_for_exit(1s) == 130
    expect process.stdout() == """
      Untested
      LAMP -> X2  the run ended first

      Interrupted.
      3 wires: 0 good, 0 to repair, 1 untested, 2 left out.\n
      """
  })
}

test "an interrupted recheck names the flicker that it found, and ends by its signal"
    with scenarios {
  with_files(sheet(nine_wires), "flicker I3 50", () => {
    process = start_command("d.csv --limit-ma 600 --defects d.defects --only Q1")
    scenarios.wait(1s)
    process.signal(:int)
    expect process.wait_for_exit(1s) == 130
    expect process.stdout()
      .contains("\nInterrupted.\nFlickering, so a fault may be hidden: I3.\n9 ")
  })
}

// ---- What's refused

test "files that can't be used are refused" with scenarios {
  expect_refusal(sheet(nine_wires), "x: no such file or folder", arguments: "x")
  expect_refusal(sheet("{nine_wires}\nQ1,I10,1,1,"), "d.csv: line 11: output Q1 is drawn twice")
  expect_refusal(sheet(nine_wires), "d.defects: line 1: there's no output Q10", "open Q10")
}

test "options that can't be used are refused" with scenarios {
  with_files(sheet(nine_wires), "", () => {
    for options in ["", "--limit-ma -1", "--limit-ma 1 --grace=-1s"] {
      expect run_command("d.csv {options}").exit_code == 2
    }
  })
}

test "an output whose rows differ is refused" with scenarios {
  expect_refusal(
    sheet("PUMP,X1,180,10,,NO\nPUMP,X2,200,10,,NC\n", "contact"),
    "d.csv: line 3: the rows of output PUMP differ in current_ma",
  )
}

test "a defect has to say which of an output's two wires it's on" with scenarios {
  expect_refusal(
    sheet("K1,X1,50,10,,NO\nK1,X2,50,10,,NC\nK2,X3,50,10,,", "contact"),
    "d.defects: line 1: output K1 has two wires, so write K1/NO or K1/NC",
    defects: "open K1",
  )
}

test "a name that isn't exactly an output's is refused before anything is switched" with scenarios {
  name = each("fan", "K1/NC", "K", "X1", "K1,K2", "")
  expect_refusal(
    sheet("{split_contactor}\nFAN,X5,100,10,,", "contact"),
    "--only: there's no output {name}",
    arguments: "d.csv --only K2 --only={name}",
  )
}

test "a recheck refuses a mistake in a left-out row or defect" with scenarios {
  expect_refusal(
    sheet("{nine_wires}\nQ9,I10,1,1,"),
    "d.csv: line 11: output Q9 is drawn twice",
    arguments: "d.csv --only Q1",
  )
  expect_refusal(
    sheet(nine_wires),
    "d.defects: line 1: 51 isn't a percentage from 0 to 50",
    defects: "flicker I9 51",
    arguments: "d.csv --only Q1",
  )
}

// ---- The three slips

test "a comma in never_with doesn't turn a rival into a note" with scenarios {
  expect_refusal(
    sheet("FWD,X1,50,10,REV,BRAKE\nREV,X2,50,10,,\nBRAKE,X3,50,10,,\n", "note"),
    "d.csv: line 2: a comma may have cut these outputs off from never_with: BRAKE",
  )
}

test "ditto marks don't swallow a wire" with scenarios {
  expect_refusal(
    sheet("FWD,X1,50,10,,\"\nREV,X2,50,10,FWD,\"\n", "note"),
    "d.csv: line 2: a quote may have swallowed a row",
  )
}

test "the heading Contact isn't ignored" with scenarios {
  expect_refusal(
    sheet("FWD,X1,50,10,REV,NC\nREV,X2,50,10,,NO\n", "Contact"),
    "d.csv: line 1: the heading Contact has to be written as contact",
  )
}

test "other notes may name outputs, span lines and hold quotes" with scenarios {
  rows: [Str] = [
    "FWD,X1,50,10,REV,BRAKE is separate",
    "REV,X2,50,10,FWD,REV",
    "BRAKE,X3,50,10,,FWD",
    "LAMP,X4,50,10,,\"door, left, top, red, round\nsee sheet 2\"",
    `HORN,X5,50,10,,""""`,
  ]
  report = "5 wires: 5 good, 0 to repair, 0 untested."
  expect_run(
    sheet(rows.join("\n"), "note"),
    "",
    "--limit-ma 1000 --grace 100ms",
    report,
    exit_code: 0,
  )
}
