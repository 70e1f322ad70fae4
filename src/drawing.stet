// The drawing, which says how the cabinet should be wired. The other modules name an output by its
// position among the outputs, and a wire and its input by the wire's position among the wires.
import csv

pub type Milliamps = Int where it >= 0, "can't be negative"
pub type Milliseconds = Int where it >= 0, "can't be negative"

// A normally closed contact feeds its wire while its relay is dropped out.
pub table Contact | label: Str {
  normally_open   | "NO"
  normally_closed | "NC"
}

pub fn Contact.from_label(word: Str) -> Contact? {
  Contact.all.first_where(contact => word.equals_no_case_ascii(contact.label))
}

pub data Output {
  name: Text,
  current: Milliamps,
  settle: Duration,               // how long its relay may take to pull in or to drop out
  never_with: Set<Size> = Set(),  // as declared, so the other output needn't name this one
}

pub data Wire { output: Size, input: Text, contact: Contact = :normally_open }

// The wires are in the order of their rows, and the outputs in that of their first rows.
pub data Drawing { outputs: List<Output>, wires: List<Wire> }
  where every wire in wires { wire.output < outputs.size }

// The other wire of this wire's output, if it has two.
pub fn Drawing.partner(self, wire: Size) -> Size? {
  claim match result {
    some(other) => other != wire and @is_driven_by([@wires[wire].output], other)
    none => every other, drawn in @wires { other == wire or drawn.output != @wires[wire].output }
  }

  for other, drawn in @wires {
    if other != wire and drawn.output == @wires[wire].output { return other }
  }

  none
}

// The input is drawn to answer one of these outputs.
pub spec fn Drawing.is_driven_by(self, outputs: [Size], input: Size) -> Bool {
  input < @wires.size and outputs.has(@wires[input].output)
}

pub fn Drawing.inputs_of(self, outputs: [Size]) -> Set<Size> {
  claim every input: Size { result.has(input) == @is_driven_by(outputs, input) }

  wanted = Set.of(outputs)
  var inputs = Set<Size>()
  for input, wire in @wires {
    if wanted.has(wire.output) { inputs.add(input) }
  }

  inputs
}

// A mistake on a line of one of the user's files.
pub data Mistake { line: Int, problem: Text }

pub Mistake is Shown {
  fn text(self) -> Text { "line {@line}: {@problem}" }
}

type Name = Text where is_name(it), "has to be a name, with no spaces or control characters"

fn is_name(text: Str) -> Bool {
  not text.is_empty() and text.chars.all(c => not c.is_space() and not c.is_unsafe_to_print())
}

// Only `contact` may be left out, so that a misspelled heading can't silently drop a safety rule.
data Row {
  output: Name,
  input: Name,
  current_ma: Milliamps,
  settle_ms: Milliseconds,
  never_with: Text,
  contact: Text?,
}

Row is csv.Csv

const padding = ascii_set(" \t")  // This is what `trim_cells` removes.

fn column_name(title: Str) -> Str { title.trim_chars(padding) }

// The other columns are required, so a slip in their headings is refused anyway.
fn check_headings(titles: [Text], line: Int) {
  for title in titles {
    name = column_name(title)
    if name != "contact" and name.equals_no_case_ascii("contact") {
      fail Mistake { line, problem: "the heading {name} has to be written as contact" }
    }
  }
}

// Where a comma in `never_with` would put the rest of that cell, if that column is ignored.
fn find_overflow_column(titles: [Text]) -> Size? {
  at = try titles.find_where(title => column_name(title) == "never_with")
  next = column_name(try titles.get(at + 1))
  if csv.column_names<Row>().has(next) { none } else { at + 1 }
}

// Two ditto marks quote all that's between them. This is a pass of its own, so that it also sees
// the headings, and a row that they've left with too few cells. It leaves invalid CSV to the next.
fn check_quotes(text: Str, column_count: Size) {
  var reader = csv.reader(text, ',')
  while (reader.next() catch _ { false }) {
    if reader.row.any(cell => cell.has('\n') and cell.count(",") >= column_count - 1) {
      fail Mistake { line: reader.line, problem: "a quote may have swallowed a row" }
    }
  }
}

// Returns each row with the number of its line, and with its cell in any overflow column.
fn read_rows(text: Str) -> List<(Int, Row, Text)> {
  var reader = csv.named_reader(text, ','), rows = List<(Int, Row, Text)>()
  check_quotes(text, reader.names.size)
  check_headings(reader.names, reader.line)

  options = csv.RecordOptions { trim_cells: true, allow_missing: ["contact"] }
  overflow_column = find_overflow_column(reader.names)
  while reader.next() {
    overflow = if overflow_column is some(at) { reader.row[at] } else { "" }
    rows.push((reader.line, reader.decode<Row>(options), overflow))
  }

  rows
}

pub fn parse(text: Str) -> Drawing {
  rows = read_rows(text)
  if rows.is_empty() {
    fail Mistake { line: 1, problem: "the drawing has no wires" }
  }

  var outputs = List<Output>(), wires = List<Wire>()
  var positions = Map<Text, Size>(), contacts = Set<(Size, Contact)>(), inputs = Set<Text>()
  for (line, row, _) in rows {
    if not positions.has(row.output) {
      positions[row.output] = outputs.size
      outputs.push(row.to_output())
    }

    output = positions.get(row.output) else panic("the output was just added")
    contact = row.parse_contact(line)
    if not contacts.add((output, contact)) {
      kind = if row.contact is none { "" } else { " as {contact.label}" }
      fail Mistake { line, problem: "output {row.output} is drawn twice{kind}" }
    }

    if row.column_differing_from(outputs[output]) is some(column) {
      fail Mistake { line, problem: "the rows of output {row.output} differ in {column}" }
    }

    if not inputs.add(row.input) {
      fail Mistake { line, problem: "input {row.input} is drawn twice" }
    }

    wires.push(Wire { output, input: row.input, contact })
  }

  for wire, (line, row, overflow) in rows {
    outputs[wires[wire].output].never_with.add_all(row.parse_never_with(line, positions))
    row.check_overflow(overflow, line, positions)
  }

  Drawing { outputs, wires }
}

fn Row.to_output(self) -> Output {
  Output { name: @output, current: @current_ma, settle: Duration.from_ms(@settle_ms) }
}

fn Row.column_differing_from(self, first: Output) -> Text? {
  output = @to_output()
  if output.current != first.current { return "current_ma" }
  if output.settle != first.settle { "settle_ms" } else { none }
}

fn Row.parse_never_with(self, line: Int, positions: Map<Text, Size>) -> Set<Size> {
  var never_with = Set<Size>()
  for name in @never_with.words() {
    if name == @output {
      fail Mistake { line, problem: "{name} is incompatible with itself" }
    }

    other = positions.get(name) else fail Mistake { line, problem: "there's no output {name}" }
    never_with.add(other)
  }

  never_with
}

fn Row.check_overflow(self, overflow: Str, line: Int, positions: Map<Text, Size>) {
  names = overflow.words().list()
  if @never_with.is_blank() or names.is_empty() { return }
  if names.all(name => name != @output and positions.has(name)) {
    problem = "a comma may have cut these outputs off from never_with: {names.join(" ")}"
    fail Mistake { line, problem }
  }
}

fn Row.parse_contact(self, line: Int) -> Contact {
  word = @contact else return :normally_open
  Contact.from_label(word)
    else fail Mistake { line, problem: "the contact of output {@output} has to be NO or NC" }
}
