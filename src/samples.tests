// Drawings, jobs and defects for the tests of several modules.
import ./cabinet { Defect }
import ./drawing { Contact, Drawing, Milliamps, Output, Wire }
import ./scope { Scope }
import ./worker { Job }

pub fn plain_outputs(count: Size) -> List<Output> {
  List.filled_by(count, n => Output { name: "Q{n}", current: 100, settle: 10ms })
}

// Wire n goes from Qn to In.
pub fn plain_drawing(count: Size) -> Drawing { drawing_with("NO ".repeat(count)) }

// It has an output for each word of `contacts`, and "NO+NC" gives one two wires.
pub fn drawing_with(contacts: Str) -> Drawing {
  words = contacts.words().list()
  var wires = List<Wire>()
  for output, word in words {
    for label in word.split('+') {
      contact = Contact.from_label(label) else panic("{label} isn't a contact")
      wires.push(Wire { output, input: "I{wires.size}", contact })
    }
  }

  Drawing { outputs: plain_outputs(words.size), wires }
}

// By default, the limit allows three plain outputs at a time.
pub fn job_for(take drawing: Drawing, limit: Milliamps = 300, take scope: Scope = :whole) -> Job {
  Job { drawing, limit, grace: 200ms, scope }
}

pub fn only(outputs: [Size]) -> Scope { :only(Set.of(outputs)) }

// The ranges are small so that generated wires often clash, and often reach the limit.
pub type Current = Int where 0 <= it <= 6
pub type Limit = Int where 0 <= it <= 30
pub type SettleMs = Int where 0 <= it <= 30
pub data Sketch { current: Current, settle_ms: SettleMs, never_with: u8? }

// With so few wires, several defects often meet on one.
pub type FewSketches = List<Sketch> where 1 <= it.size <= 10

// An output's contacts, in the order of their rows.
pub type Contacts = one(Contact) | two(first: Contact)

pub fn sketched_drawing(sketches: [Sketch]) -> Drawing {
  var drawing = plain_drawing(sketches.size)
  for n, sketch in sketches {
    drawing.outputs[n].current = sketch.current
    drawing.outputs[n].settle = 1ms * sketch.settle_ms
    if sketch.never_with is some(pick) and Int(pick) % sketches.size != n {
      drawing.outputs[n].never_with.add(Int(pick) % sketches.size)
    }
  }

  drawing
}

// Gives the first outputs these contacts. Second rows go at the end of the drawing.
pub fn with_contacts(take drawing: Drawing, contacts: [Contacts]) -> Drawing {
  for output, kind in contacts.first_items(drawing.outputs.size) {
    match kind {
      :one(contact) => drawing.wires[output].contact = contact
      :two(first) => {
        drawing.wires[output].contact = first
        contact: Contact = if first == :normally_open { :normally_closed } else { :normally_open }
        drawing.wires.push(Wire { output, input: "I{drawing.wires.size}", contact })
      }
    }
  }

  drawing
}

pub type Kind = open | swap | bridge | invert | slow | sticky | flicker | welded
pub data Planted { kind: Kind, one: u8, other: u8 }

pub fn Planted.defect(self, drawing: Drawing) -> Defect {
  (one, other) = (Int(@one) % drawing.wires.size, Int(@other) % drawing.wires.size)
  output = drawing.wires[one].output
  match @kind {
    :open => :open(one)
    :swap => :swap(one, other)
    :bridge => :bridge(one, other)
    :invert => :invert(one)
    :slow => :slow(output, 1ms * (Int(@other) % 201))
    :sticky => :sticky(output, 30ms)
    :flicker => :flicker(one, 5)
    :welded => :welded(output)
  }
}

pub type Picks = List<u8> where it.size >= 1

pub fn picked_scope(drawing: Drawing, picks: Picks) -> Scope {
  only(picks.map(pick => Size(Int(pick) % drawing.outputs.size)))
}

pub fn expect_safe(drawn: [Output], limit: Int, outputs: [Size]) {
  expect outputs.sum(output => drawn[output].current) <= limit
  expect outputs.all(one => outputs.all(other => not drawn[one].never_with.has(other)))
}
