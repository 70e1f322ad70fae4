import random

// A heading, and then a cell for each of three rows.
type Column = List<Text>

fn wire_columns() -> List<Column> {
  [
    ["output", "A", "B", "C"],
    ["input", "X1", "X2", "X3"],
    ["current_ma", "1", "2", "3"],
    ["settle_ms", "4", "5", "6"],
  ]
}

fn shuffled(take columns: List<Column>, seed: u8) -> List<Column> {
  var rng = random.new(seed)
  rng.shuffle(edit columns)
  columns
}

// The cells are written as they are, with no quotes added.
fn sheet(columns: [Column]) -> Text {
  List.filled_by(4, row => columns.map(column => column[row]).join(",")).join("\n")
}

table Word | text: Str {
  own      | "B"
  earlier  | "A"
  later    | "C"
  misspelt | "c"
  input    | "X3"
}

type FewWords = List<Word> where it.size <= 3

test "no rival is lost to an ignored column, and any other note changes nothing" (
  seed: u8,
  words: FewWords,
  has_rival: Bool,
  is_padded: Bool,
) {
  pad = if is_padded { " \t" } else { "" }
  never_with: Column = ["{pad}never_with{pad}", "", if has_rival { "A" } else { pad }, ""]
  plain = shuffled(wire_columns() + [never_with], seed)
  note = words.map(word => word.text).join(" ")
  at = each(0..=5)
  var columns = copy plain
  columns.insert(at, [each("note", "", "Output"), "", "{pad}{note}{pad}", ""])

  could_be_rivals = not words.is_empty() and words.all(word => word is :earlier | :later)
  if has_rival and could_be_rivals and plain.get(at - 1) == never_with {
    expect refusal(sheet(columns))
      == "line 3: a comma may have cut these outputs off from never_with: {note}"
  } else {
    expect parse(sheet(columns)) == parse(sheet(plain))
  }
}

test "a column that's read may hold an output's name, just after never_with" {
  padded = contact_heading.replace("contact", each("contact", " contact\t"))
  expect refusal(padded + "K1,X1,1,1,NO,NC\nNO,X2,1,1,,\nNC,X3,1,1,,") == "accepted"
  expect refusal("output,current_ma,settle_ms,never_with,input\n1,1,1,2,2\n2,1,1,,1") == "accepted"
}

test "two ditto marks are refused, wherever they are" {
  notes: List<Column> = [["note", "", "", ""], ["sheet", "", "", ""]]
  never_with: Column = ["never_with", "", "A", ""]
  var columns = shuffled(wire_columns() + [never_with] + notes, each(0, 1))
  for _ in 0..2 { columns[each(0..7)][each(0..4)] = "\"" }
  expect parse(sheet(columns)) fails
}

type Few = Size where it <= 4

test "a note is refused just if it spans lines and has a whole row's commas" (
  seed: u8,
  unnamed_columns: Few,
  commas: (Few, Few),
) {
  never_with: Column = ["never_with", "", "A", ""]
  unnamed = List.filled(unnamed_columns, List.filled(4, Text("")))
  plain = wire_columns() + [never_with] + unnamed
  line_break = each("", "\n", "\r\n", "\n\n")
  row = each(0..4)
  var note: Column = ["note", "", "", ""]
  note[row] = "\"" + "a,".repeat(commas.0) + line_break + ",b".repeat(commas.1) + "\""
  columns = shuffled(plain + [note], seed)

  if not line_break.is_empty() and commas.0 + commas.1 >= columns.size - 1 {
    expect refusal(sheet(columns)) == "line {row + 1}: a quote may have swallowed a row"
  } else {
    expect parse(sheet(columns)) == parse(sheet(plain))
  }
}

test "a swallowed row is named as such, though it also spoils a cell or the count of cells" {
  rows = each("A,X1,\",1,\nB,X2,\",1,", "A,X1,1,1,\"\nB,X2,1,1,\"", "A,X1,\",1,\nB,X2,1,1,\"")
  expect refusal(heading + rows) == "line 2: a quote may have swallowed a row"
}

test "the line is where the row starts, counting blank lines and those of earlier cells" {
  rows = "A,X1,1,1,\"B\nC\",\n\nB,X2,1,1,\"A\nC\",\"\nC,X3,1,1,,\""
  expect refusal(contact_heading + rows) == "line 5: a quote may have swallowed a row"
}

test "a quote that's never closed is refused, unless a mistake comes first" {
  expect refusal(heading + "A,X1,1,1,\nB,X2,1,1,\"").contains("quote isn't closed")
  expect refusal(heading + "A,X1,1,soon,\nB,X2,1,1,\"").contains("settle_ms")
}

test "no column is lost to the letter case of its heading" (seed: u8, capitals: [Bool; 10]) {
  more: List<Column> = [["never_with", "", "A", ""], ["contact", "NC", "", "NO"]]
  plain = shuffled(wire_columns() + more, seed)
  at = each(0..plain.size)
  var title = ""
  for n, letter in plain[at][0].bytes {
    title.push_char(Char(if capitals[n] { letter.upper_ascii() } else { letter }))
  }

  var columns = copy plain
  columns[at][0] = each(title, " {title}\t", "\"{title}\"")
  if title == plain[at][0] {
    expect parse(sheet(columns)) == parse(sheet(plain))
  } else {
    expect refusal(sheet(columns)).contains(title)
  }
}

test "CONTACT is refused even beside contact, and a heading that's only like it is ignored" {
  text = "\n" + contact_heading.replace("\n", ",CONTACT\n") + "A,X1,1,1,,,NC"
  expect refusal(text) == "line 2: the heading CONTACT has to be written as contact"
  other = each("Contacts", "Contact no")
  expect parse(text.replace("CONTACT", other)).wires[0].contact == :normally_open
}
