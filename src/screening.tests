import ./patterns
import ./samples { plain_drawing, plain_outputs }

const wire_count = 9

type Position = Size where it < wire_count
data Link { output: Position, input: Position }

// The suspects in a cabinet where each of these links is missing if drawn, and there if not.
fn suspects_with(wrong: [Link], limit: Size = 900) -> List<Size> {
  rounds = patterns.plan(plain_outputs(wire_count), limit)
  answers = rounds.map(round => {
    var inputs = List<Size>()
    for input in 0..wire_count {
      if round.any(output => (output == input) != wrong.has(Link { output, input })) {
        inputs.push(input)
      }
    }

    inputs
  })

  suspects(plain_drawing(wire_count), rounds, answers).keys().sorted()
}

test "a good cabinet has no suspects" { expect suspects_with([]).is_empty() }

test "an open wire casts no doubt on its neighbors" {
  expect suspects_with([Link { output: 4, input: 4 }]) == [4]
}

test "an output that strays is a suspect, even if its own input is right" {
  expect suspects_with([Link { output: 1, input: 2 }]) == [1, 2]
}

test "both ends of every wrong link are suspects" (wrong: List<Link>) {
  found = suspects_with(wrong, each(100, 200, 900))
  expect wrong.all(link => found.has(link.output) and found.has(link.input))
}

test "no bridge of two wires makes more than eight suspects, at any size and limit" {
  count: Size = each(2, 9, 16, 30, 100, 256, 400)
  rounds = patterns.plan(plain_outputs(count), 100 * each(1, 4, 40, 150, 400))
  drawing = plain_drawing(count)
  one: Size = each(0, count / 2)
  for other in 0..count {
    bridged: List<Size> = [one, other]
    answers = rounds.map(round => {
      if round.has(one) or round.has(other) { round + bridged } else { round }
    })

    expect suspects(drawing, rounds, answers).size <= 8
  }
}
