import ./diagnosis { Evidence, Findings }
import ./levels { Level }
import ./samples { drawing_with, plain_drawing }

fn report_of(wires: [(Evidence, Level)], ending: worker.Ending = :finished) -> Text {
  findings = Findings {
    drawing: plain_drawing(wires.size),
    evidence: wires.map(wire => wire.0),
    at_rest: wires.map(wire => wire.1),
  }

  render(
    Job { drawing: plain_drawing(wires.size), limit: 50, grace: 0s },
    Outcome { findings, ending },
  )
}

test "lists each repair" {
  report = report_of([
    (:confirmed([]), :on),
    (:confirmed([2]), :off),
    (:confirmed([1]), :on),
    (:confirmed([3, 4]), :off),
    (:confirmed([4]), :off),
    (:cleared, :off),
  ])
  expect report == """
    Repairs
    stuck on  Q0 -> I0  I0 stays on
    swapped   Q1 -> I1  reaches I2 instead
    inverted  Q1 -> I1  I2 is on at rest, and goes off
    swapped   Q2 -> I2  reaches I1 instead
    bridged   Q3 -> I3  reaches I3, I4 together
    bridged   Q4 -> I4  shares an input with Q3

    6 wires: 1 good, 5 to repair, 0 untested.\n
    """
}

test "says what flicker leaves in doubt" {
  expect report_of([(:confirmed([1]), :flickering), (:confirmed([]), :off)]) == """
    Repairs
    swapped or bridged  Q0 -> I0  reaches I1, and I0 flickers
    open or swapped     Q1 -> I1  no steady input answers

    2 wires: 0 good, 2 to repair, 0 untested.\n
    """
}

test "says why each wire is untested, and why the run stopped" {
  report = report_of(
    [(:over_limit, :off), (:confirmed([]), :flickering), (:inconsistent, :off), (:pending, :off)],
    :stuck([3]),
  )
  expect report == """
    Untested
    Q0 -> I0  needs 100 mA, and the limit is 50 mA
    Q1 -> I1  I1 flickers too much to read
    Q2 -> I2  its answer changed at every retest
    Q3 -> I3  the run ended first

    Stopped: I3 didn't return to rest, so a relay may be stuck on.
    4 wires: 0 good, 0 to repair, 4 untested.\n
    """
}

test "says when an input moved without its output" {
  (contact, rest, moved): (Str, Level, Str) = each(("NO", :off, "on"), ("NC", :on, "off"))
  drawing = drawing_with(contact)
  findings = Findings { drawing, evidence: [:cleared], at_rest: [rest], erratic: Set.of([0]) }
  expect render(Job { drawing, limit: 100, grace: 0s }, Outcome { findings, ending: :finished })
    .starts_with("Untested\nQ0 -> I0  I0 was also {moved} while Q0 was off\n")
}

test "says which way an NC wire's inverted input moves" {
  drawing = drawing_with("NC")
  findings = Findings { drawing, evidence: [:confirmed([0])], at_rest: [:off] }
  expect render(Job { drawing, limit: 100, grace: 0s }, Outcome { findings, ending: :finished })
    .starts_with("Repairs\ninverted  Q0 -> I0  I0 is off at rest, and goes on\n")
}

test "the outputs that may be welded come just above the summary" {
  drawing = plain_drawing(2)
  findings = Findings {
    drawing,
    evidence: [:pending, :pending],
    at_rest: [:on, :on],
    may_be_welded: [0, 1],
  }

  expect render(Job { drawing, limit: 100, grace: 0s }, Outcome { findings, ending: :interrupted })
    .ends_with(
      "\nInterrupted.\nMay be welded: Q0, Q1.\n2 wires: 0 good, 0 to repair, 2 untested.\n"
    )
}

test "left-out wires are only counted, however the run ends" {
  drawing = plain_drawing(1001)
  findings = Findings {
    drawing,
    evidence: List.filled(1000, Evidence.left_out) + [Evidence.cleared],
    at_rest: List.filled(1001, Level.off),
  }

  job = Job { drawing, limit: 100, grace: 0s, scope: :only(Set.of([1000])) }
  summary_line = "1,001 wires: 1 good, 0 to repair, 0 untested, 1,000 left out.\n"
  expect render(job, Outcome { findings, ending: :finished }) == summary_line
  expect render(job, Outcome { findings, ending: :interrupted }) == "Interrupted.\n{summary_line}"
}

test "left-out inputs that flicker come between the ending and the possible welds" {
  drawing = drawing_with("NO+NC NO NO")
  findings = Findings {
    drawing,
    evidence: [:left_out, :pending, :left_out],
    at_rest: [:on, :flickering, :flickering, :flickering],
    may_be_welded: [0],
  }

  job = Job { drawing, limit: 100, grace: 0s, scope: :only(Set.of([1])) }
  expect render(job, Outcome { findings, ending: :stuck([2]) }) == """
    Untested
    Q1 -> I2  the run ended first

    Stopped: I2 didn't return to rest, so a relay may be stuck on.
    Flickering, so a fault may be hidden: I1, I3.
    May be welded: Q0.
    4 wires: 0 good, 0 to repair, 1 untested, 3 left out.\n
    """
}

test "the trace gives each command and its time" {
  start = Clock.monotonic()
  received = [
    Received { at: start, command: :all_off },
    Received { at: start + 25ms, command: :on([0, 2]) },
  ]
  expect render_trace(plain_drawing(3), received) == "0 ms: all off\n25 ms: on Q0, Q2"
}
