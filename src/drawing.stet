// The drawing, which says how the cabinet should be wired. The other modules name an output by its
// position among the outputs, and a wire and its input by the wire's position among the wires.
part slips

import csv

pub type Milliamps = Int where it >= 0, "can't be negative"
pub type Milliseconds = Int where it >= 0, "can't be negative"

// A normally closed contact feeds its wire while its relay is dropped out.
pub table Contact | label: Str {
  normally_open   | "NO"
  normally_closed | "NC"
}

pub fn Contact.from_label(word: Str) -> Contact? {
  Contact.all.first_where(contact => word.equals_no_case_ascii(contact.label))
}

pub data Output {
  name: Text,
  current: Milliamps,
  settle: Duration,               // how long its relay may take to pull in or to drop out
  never_with: Set<Size> = Set(),  // as declared, so the other output needn't name this one
}

pub data Wire { output: Size, input: Text, contact: Contact = :normally_open }

// The wires are in the order of their rows, and the outputs in that of their first rows.
pub data Drawing { outputs: List<Output>, wires: List<Wire> }
  where every wire in wires { wire.output < outputs.size }

// The other wire of this wire's output, if it has two.
pub fn Drawing.partner(self, wire: Size) -> Size? {
  claim match result {
    some(other) => other != wire and @is_driven_by([@wires[wire].output], other)
    none => every other, drawn in @wires { other == wire or drawn.output != @wires[wire].output }
  }

  for other, drawn in @wires {
    if other != wire and drawn.output == @wires[wire].output { return other }
  }

  none
}

// The input is drawn to answer one of these outputs.
pub spec fn Drawing.is_driven_by(self, outputs: [Size], input: Size) -> Bool {
  input < @wires.size and outputs.has(@wires[input].output)
}

pub fn Drawing.inputs_of(self, outputs: [Size]) -> Set<Size> {
  claim every input: Size { result.has(input) == @is_driven_by(outputs, input) }

  wanted = Set.of(outputs)
  var inputs = Set<Size>()
  for input, wire in @wires {
    if wanted.has(wire.output) { inputs.add(input) }
  }

  inputs
}

// A mistake on a line of one of the user's files.
pub data Mistake { line: Int, problem: Text }

pub Mistake is Shown {
  fn text(self) -> Text { "line {@line}: {@problem}" }
}

type Name = Text where is_name(it), "has to be a name, with no spaces or control characters"

fn is_name(text: Str) -> Bool {
  not text.is_empty() and text.chars.all(c => not c.is_space() and not c.is_unsafe_to_print())
}

// Only `contact` may be left out, so that a misspelled heading can't silently drop a safety rule.
data Row {
  output: Name,
  input: Name,
  current_ma: Milliamps,
  settle_ms: Milliseconds,
  never_with: Text,
  contact: Text?,
}

Row is csv.Csv

// A row as it was found in the file. The note is blank unless an ignored column is in that place.
data Entry { line: Int, row: Row, note_after_never_with: Text }

// Each output's position, by its name.
type Positions = Map<Text, Size>

// The drawing so far, and what its rows have used.
data Draft {
  outputs: List<Output> = [],
  wires: List<Wire> = [],
  positions: Positions = Map(),
  contacts: Set<(Size, Contact)> = Set(),
  inputs: Set<Text> = Set(),
}

// It makes three passes over the rows, and their order decides which mistake is reported first.
pub fn parse(text: Str) -> Drawing {
  entries = read_entries(text)
  if entries.is_empty() {
    fail Mistake { line: 1, problem: "the drawing has no wires" }
  }

  var draft = Draft {}
  for entry in entries { draft.add_wire(entry) }

  // A row may name an output of a later row, so these wait until all are numbered.
  for wire, entry in entries {
    never_with = entry.parse_never_with(draft.positions)
    check_comma(entry, draft.positions)
    draft.outputs[draft.wires[wire].output].never_with.add_all(never_with)
  }

  Drawing { outputs: take draft.outputs, wires: take draft.wires }
}

fn read_entries(text: Str) -> List<Entry> {
  var reader = csv.named_reader(text, ','), entries = List<Entry>()
  check_quotes(text, reader.names.size)
  check_headings(reader.names, reader.line)

  options = csv.RecordOptions { trim_cells: true, allow_missing: ["contact"] }
  note_column = find_note_after_never_with(reader.names)
  while reader.next() {
    note = if note_column is some(at) { reader.row[at] } else { "" }
    entries.push(Entry {
      line: reader.line,
      row: reader.decode<Row>(options),
      note_after_never_with: note,
    })
  }

  entries
}

// Refuses a row that repeats or contradicts an earlier one.
fn Draft.add_wire(edit self, entry: Entry) {
  row = entry.row
  output = @number_output(row)
  contact = entry.parse_contact()
  if not @contacts.add((output, contact)) {
    kind = if row.contact is none { "" } else { " as {contact.label}" }
    fail entry.mistake("output {row.output} is drawn twice{kind}")
  }

  if row.column_differing_from(@outputs[output]) is some(column) {
    fail entry.mistake("the rows of output {row.output} differ in {column}")
  }

  if not @inputs.add(row.input) { fail entry.mistake("input {row.input} is drawn twice") }
  @wires.push(Wire { output, input: row.input, contact })
}

// Returns the position of the row's output, which is added if this is its first row.
fn Draft.number_output(edit self, row: Row) -> Size {
  if @positions.get(row.output) is some(position) { return position }
  position = @outputs.size
  @positions[row.output] = position
  @outputs.push(row.to_output())
  position
}

fn Row.to_output(self) -> Output {
  Output { name: @output, current: @current_ma, settle: Duration.from_ms(@settle_ms) }
}

fn Row.column_differing_from(self, first: Output) -> Text? {
  output = @to_output()
  if output.current != first.current { return "current_ma" }
  if output.settle != first.settle { "settle_ms" } else { none }
}

fn Entry.parse_contact(self) -> Contact {
  word = @row.contact else return :normally_open
  Contact.from_label(word)
    else fail @mistake("the contact of output {@row.output} has to be NO or NC")
}

fn Entry.parse_never_with(self, positions: Positions) -> Set<Size> {
  var never_with = Set<Size>()
  for name in @row.never_with.words() {
    if name == @row.output { fail @mistake("{name} is incompatible with itself") }
    other = positions.get(name) else fail @mistake("there's no output {name}")
    never_with.add(other)
  }

  never_with
}

fn Entry.mistake(self, take problem: Text) -> Mistake { Mistake { line: @line, problem } }
