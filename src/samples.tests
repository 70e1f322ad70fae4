// Drawings for the tests of several modules.
import ./drawing { Contact, Wire }

// Wire n goes from Qn to In.
pub fn plain_wires(count: Size) -> List<Wire> {
  List.filled_by(count, n => Wire { output: "Q{n}", input: "I{n}", current: 100, settle: 10ms })
}

// The same, with a wire for each word of `contacts`, such as "NO NC".
pub fn wires_with(contacts: Str) -> List<Wire> {
  labels = contacts.words().list()
  var wires = plain_wires(labels.size)
  for n, label in labels {
    wires[n].contact = Contact.from_label(label) else panic("{label} isn't a contact")
  }

  wires
}

// The ranges are small so that generated wires often clash, and often reach the limit.
pub type Current = Int where 0 <= it <= 6
pub type Limit = Int where 0 <= it <= 30
pub type SettleMs = Int where 0 <= it <= 30
pub data Sketch { current: Current, settle_ms: SettleMs, never_with: u8? }

pub fn sketched_wires(sketches: [Sketch]) -> List<Wire> {
  var wires = plain_wires(sketches.size)
  for n, sketch in sketches {
    wires[n].current = sketch.current
    wires[n].settle = 1ms * sketch.settle_ms
    if sketch.never_with is some(pick) and Int(pick) % wires.size != n {
      wires[n].never_with.add(Int(pick) % sketches.size)
    }
  }

  wires
}

pub fn expect_safe(wires: [Wire], limit: Int, outputs: [Size]) {
  expect outputs.sum(output => wires[output].current) <= limit
  expect outputs.all(one => outputs.all(other => not wires[one].never_with.has(other)))
}
