import ./samples { drawing_with, plain_drawing }

// The inputs of a cabinet, once these outputs' relays have had their time.
fn inputs_after(defects: [Defect], outputs: [Size], contacts: Str = "NO NO NO") -> Text {
  var cabinet = Cabinet.new(drawing_with(contacts), defects)
  start = Clock.monotonic()
  cabinet.switch_on(outputs, start)
  cabinet.sample(start + 10ms).map(is_on => if is_on { "1" } else { "0" }).join("")
}

test "each defect changes which inputs answer" {
  expect inputs_after([], [0, 2]) == "101"
  expect inputs_after([:open(0)], [0, 2]) == "001"
  expect inputs_after([:swap(0, 1)], [0]) == "010"
  expect inputs_after([:bridge(0, 1), :bridge(2, 1)], [0]) == "111"
  expect inputs_after([:invert(0), :invert(1)], [0]) == "010"
  expect inputs_after([:slow(0, 11ms)], [0, 1]) == "010"
}

test "an NC contact feeds its wire until its relay pulls in" {
  expect inputs_after([], [0], "NC NC NO") == "010"
  expect inputs_after([:open(0)], [], "NC NC") == "01"
  expect inputs_after([:bridge(0, 1)], [0], "NC NC") == "11"
  expect inputs_after([:bridge(0, 1)], [0], "NC NO") == "00"
  expect inputs_after([:bridge(0, 1)], [0, 1], "NC NO") == "11"
}

test "a welded relay is pulled in from the start, whatever else is said of it" {
  expect inputs_after([:welded(0)], [], "NO+NC NC") == "101"
  expect inputs_after([:welded(0), :slow(0, 1h)], [0], "NO+NC NC") == "101"
}

test "a relay takes its time both ways, and ignores a pulse that's too short" {
  var cabinet = Cabinet.new(plain_drawing(3), [:sticky(1, 50ms), :slow(2, 30ms)])
  start = Clock.monotonic()
  cabinet.switch_on([0, 1, 2], start)
  expect cabinet.sample(start + 9ms) == [false, false, false]
  cabinet.switch_all_off(start + 20ms)
  expect cabinet.sample(start + 29ms) == [true, true, false]
  expect cabinet.sample(start + 30ms) == [false, true, false]
  expect cabinet.sample(start + 70ms) == [false, false, false]
}

test "flicker spoils its share of the samples" {
  var cabinet = Cabinet.new(plain_drawing(1), [:flicker(0, 20)]), wrong = 0
  for _ in 0..1000 {
    if cabinet.sample(Clock.monotonic())[0] { wrong += 1 }
  }

  expect 150 < wrong < 250
}

test "reads every kind of defect" {
  text = """
    # Planted on Monday
    open Q0
    swap Q0  Q1

    bridge Q1 Q2
    invert I2
    flicker I1 50
    slow Q2 80
    sticky Q0 500
    welded Q1
    """
  expect parse_defects(text, plain_drawing(3)) == [
    :open(0),
    :swap(0, 1),
    :bridge(1, 2),
    :invert(2),
    :flicker(1, 50),
    :slow(2, 80ms),
    :sticky(0, 500ms),
    :welded(1),
  ]
}

fn refusal(text: Str, contacts: Str = "NO NO NO") -> Text {
  _ = parse_defects(text, drawing_with(contacts)) catch e { return "{e}" }
  "accepted"
}

test "refuses a defect that makes no sense" {
  expect refusal("\nopen I0") == "line 2: there's no output I0"
  expect refusal("invert Q0") == "line 1: there's no input Q0"
  expect refusal("flicker I0 51") == "line 1: 51 isn't a percentage from 0 to 50"
  expect refusal("slow Q0 -1") == "line 1: -1 isn't a number of milliseconds"
  expect refusal("swap Q0").starts_with("line 1: expected open OUT, swap OUT OUT")
}

test "an output with two wires needs a contact to name one, but not to name its relay" {
  text = "open Q0/NO\nswap Q0/nc Q1\nbridge Q2/NO Q0/NO\nslow Q1 80"
  expect parse_defects(text, drawing_with("NC+NO NC NO"))
    == [:open(1), :swap(0, 2), :bridge(3, 1), :slow(1, 80ms)]
  expect refusal(each("open Q0", "swap Q1 Q0", "bridge Q0 Q1"), "NO+NC NO")
    == "line 1: output Q0 has two wires, so write Q0/NO or Q0/NC"
  expect refusal("open Q1/NC", "NO+NC NO") == "line 1: output Q1 has no NC wire"
  expect refusal("open Q0/ON", "NO+NC NO") == "line 1: there's no output Q0/ON"
  expect refusal("slow Q0/NO 80", "NO+NC NO") == "line 1: there's no output Q0/NO"
}

test "an output that's really called Q0/NC wins" {
  var drawing = drawing_with("NO+NC NO")
  drawing.outputs[1].name = "Q0/NC"
  expect parse_defects("open Q0/NC\nopen Q0/NO\nopen Q0/NC/NO", drawing)
    == [:open(2), :open(0), :open(2)]
}
