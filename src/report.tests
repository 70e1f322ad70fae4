import ./diagnosis { Evidence, Findings }
import ./levels { Level }
import ./samples { drawing_with, only, plain_drawing }
import ./worker { Ending }

fn scope_of(evidence: [Evidence]) -> Scope {
  var named = List<Size>()
  for output, filed in evidence {
    if filed is not :left_out { named.push(output) }
  }

  if named.size == evidence.size { :whole } else { only(named) }
}

// Reports on outputs with this evidence, and on inputs with these levels at rest. Without
// `contacts`, every wire is NO.
fn report_of(
  evidence: [Evidence],
  at_rest: [Level],
  contacts: Str = "",
  erratic: [Size] = [],
  may_be_welded: [Size] = [],
  ending: Ending = :finished,
) -> Text {
  drawing = if contacts.is_empty() { plain_drawing(at_rest.size) } else { drawing_with(contacts) }
  findings = Findings {
    drawing,
    evidence: copy evidence,
    at_rest: copy at_rest,
    erratic: Set.of(erratic),
    may_be_welded: copy may_be_welded,
  }

  render(Outcome { findings, ending }, findings.verdicts(), 50, scope_of(evidence))
}

test "lists each repair" {
  report = report_of(
    [
      :confirmed([]),
      :confirmed([2]),
      :confirmed([1]),
      :confirmed([3, 4]),
      :confirmed([4]),
      :cleared,
    ],
    [:on, :off, :on, :off, :off, :off],
  )
  expect report == """
    Repairs
    stuck on  Q0 -> I0  I0 stays on
    swapped   Q1 -> I1  reaches I2 instead
    inverted  Q1 -> I1  I2 is on at rest, and goes off
    swapped   Q2 -> I2  reaches I1 instead
    bridged   Q3 -> I3  reaches I3, I4 together
    bridged   Q4 -> I4  shares an input with Q3

    6 wires: 1 good, 5 to repair, 0 untested.\n
    """
}

test "says what flicker leaves in doubt" {
  expect report_of([:confirmed([1]), :confirmed([])], [:flickering, :off]) == """
    Repairs
    swapped or bridged  Q0 -> I0  reaches I1, and I0 flickers
    open or swapped     Q1 -> I1  no steady input answers

    2 wires: 0 good, 2 to repair, 0 untested.\n
    """
}

test "says why each wire is untested, and why the run stopped" {
  report = report_of(
    [:over_limit, :confirmed([]), :inconsistent, :pending],
    [:off, :flickering, :off, :off],
    ending: :stuck([3]),
  )
  expect report == """
    Untested
    Q0 -> I0  needs 100 mA, and the limit is 50 mA
    Q1 -> I1  I1 flickers too much to read
    Q2 -> I2  its answer changed at every retest
    Q3 -> I3  the run ended first

    Stopped: I3 didn't return to rest, so a relay may be stuck on.
    4 wires: 0 good, 0 to repair, 4 untested.\n
    """
}

test "says when an input moved without its output" {
  (contact, rest, moved): (Str, Level, Str) = each(("NO", :off, "on"), ("NC", :on, "off"))
  expect report_of([:cleared], [rest], contact, erratic: [0])
    .starts_with("Untested\nQ0 -> I0  I0 was also {moved} while Q0 was off\n")
}

test "says which way an NC wire's inverted input moves" {
  expect report_of([:confirmed([0])], [:off], "NC")
    .starts_with("Repairs\ninverted  Q0 -> I0  I0 is off at rest, and goes on\n")
}

test "the outputs that may be welded come just above the summary" {
  expect report_of([:pending, :pending], [:on, :on], may_be_welded: [0, 1], ending: :interrupted)
    .ends_with(
      "\nInterrupted.\nMay be welded: Q0, Q1.\n2 wires: 0 good, 0 to repair, 2 untested.\n"
    )
}

test "left-out wires are only counted, however the run ends" {
  evidence = List.filled(1000, Evidence.left_out) + [Evidence.cleared]
  at_rest = List.filled(1001, Level.off)
  summary_line = "1,001 wires: 1 good, 0 to repair, 0 untested, 1,000 left out.\n"
  expect report_of(evidence, at_rest) == summary_line
  expect report_of(evidence, at_rest, ending: :interrupted) == "Interrupted.\n{summary_line}"
}

test "left-out inputs that flicker come between the ending and the possible welds" {
  report = report_of(
    [:left_out, :pending, :left_out],
    [:on, :flickering, :flickering, :flickering],
    "NO+NC NO NO",
    may_be_welded: [0],
    ending: :stuck([2]),
  )
  expect report == """
    Untested
    Q1 -> I2  the run ended first

    Stopped: I2 didn't return to rest, so a relay may be stuck on.
    Flickering, so a fault may be hidden: I1, I3.
    May be welded: Q0.
    4 wires: 0 good, 0 to repair, 1 untested, 3 left out.\n
    """
}

test "the trace gives each command and its time" {
  start = Clock.monotonic()
  received = [
    Received { at: start, command: :all_off },
    Received { at: start + 25ms, command: :on([0, 2]) },
  ]
  expect render_trace(plain_drawing(3), received) == "0 ms: all off\n25 ms: on Q0, Q2"
}
