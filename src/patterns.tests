import ./samples { Limit, Sketch, expect_safe, plain_outputs, sketched_drawing }

fn expect_good_plan(drawn: [Output], limit: Milliamps) {
  rounds = plan(drawn, limit)
  for round in rounds { expect_safe(drawn, limit, round) }

  var patterns = List.filled(drawn.size, Set<Size>())
  for number, round in rounds {
    for output in round { expect patterns[output].add(number) }
  }

  for output, pattern in patterns {
    expect pattern.is_empty() == (drawn[output].current > limit)

    // No other output is on in all the rounds that this one is.
    if not pattern.is_empty() { expect patterns.count(other => other.has_all(pattern)) == 1 }
  }
}

test "rounds are safe, and no pattern contains another" (sketches: List<Sketch>, limit: Limit) {
  expect_good_plan(sketched_drawing(sketches).outputs, limit)
}

test "hundreds of wires with incompatible pairs get a good plan at any limit" {
  var drawn = plain_outputs(300)
  for n in 0..300 by 2 { drawn[n].never_with.add(n + 1) }
  expect_good_plan(drawn, each(99, 100, 250, 2_000, 30_000))
}

test "nine outputs are switched by rows, and then by columns" {
  expect plan(plain_outputs(9), 900)
    == [[0, 1, 2], [3, 4, 5], [6, 7, 8], [0, 3, 6], [1, 4, 7], [2, 5, 8]]
}

test "a short plan is repeated" {
  expect plan(plain_outputs(3), 100) == [[0], [1], [2], [0], [1], [2]]
  expect plan(plain_outputs(3), 99).is_empty()
}

test "a higher limit needs fewer rounds" {
  expect plan(plain_outputs(400), 100).size == 400
  expect plan(plain_outputs(400), 2_000).size == 40
  expect plan(plain_outputs(400), 40_000).size == 23
}

test "outputs that are all incompatible take turns" {
  var drawn = plain_outputs(10)
  for n in 0..10 {
    for earlier in 0..n { drawn[n].never_with.add(earlier) }
  }

  expect plan(drawn, 1_000).map(round => round.size) == [1; 10]
}

test "an output that's held back is in no round, whichever side declares it" {
  var drawn = plain_outputs(4)
  drawn[0].never_with.add(1)
  drawn[2].never_with.add(0)
  expect plan(drawn, 100, may_be_welded: [0]) == [[0], [3], [0], [3], [0], [3], [0], [3]]
  expect plan(drawn, 100, may_be_welded: [0, 1]).all(round => round == [3])
}

test "an output that's left out is in no round, and adds none" {
  expect plan(plain_outputs(400), 100, scope: :only(Set.of([399, 7, 30])))
    == [[7], [30], [399], [7], [30], [399]]
}
