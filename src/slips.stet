// Three slips that leave a drawing valid CSV, but would have it misread. README.md describes them.
part of drawing

// Two ditto marks quote all that's between them. This is a pass of its own, so that it also sees
// the headings, and a row that they've left with too few cells. It leaves invalid CSV to the next.
fn check_quotes(text: Str, column_count: Size) {
  var reader = csv.reader(text, ',')
  while (reader.next() catch _ { false }) {
    if reader.row.any(cell => cell.has('\n') and cell.count(",") >= column_count - 1) {
      fail Mistake { line: reader.line, problem: "a quote may have swallowed a row" }
    }
  }
}

const padding = ascii_set(" \t")  // This is what `trim_cells` removes.

fn column_name(title: Str) -> Str { title.trim_chars(padding) }

// The other columns are required, so a slip in their headings is refused anyway.
fn check_headings(titles: [Text], line: Int) {
  for title in titles {
    name = column_name(title)
    if name != "contact" and name.equals_no_case_ascii("contact") {
      fail Mistake { line, problem: "the heading {name} has to be written as contact" }
    }
  }
}

// A comma in `never_with` puts the rest of that cell in the next column. Returns that column if
// it's ignored, as a note is, since nothing else would then notice.
fn find_note_after_never_with(titles: [Text]) -> Size? {
  at = try titles.find_where(title => column_name(title) == "never_with")
  next = column_name(try titles.get(at + 1))
  if csv.column_names<Row>().has(next) { none } else { at + 1 }
}

// Refuses a row whose note in that column could be the rest of its `never_with`.
fn check_comma(entry: Entry, positions: Positions) {
  names = entry.note_after_never_with.words().list()
  if entry.row.never_with.is_blank() or names.is_empty() { return }
  if names.all(name => name != entry.row.output and positions.has(name)) {
    fail entry.mistake("a comma may have cut these outputs off from never_with: {names.join(" ")}")
  }
}
