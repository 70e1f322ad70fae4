import ./samples { plain_outputs }

test "the limit may be reached, but not passed" {
  expect can_join(plain_outputs(3), 300, [0, 1], 2)
  expect not can_join(plain_outputs(3), 299, [0, 1], 2)
  expect not can_join(plain_outputs(1), 99, [], 0)
}

test "an incompatibility holds both ways, though only one output declares it" {
  var drawn = plain_outputs(2)
  drawn[0].never_with.add(1)
  expect not can_join(drawn, 1000, [0], 1)
  expect not can_join(drawn, 1000, [1], 0)
}

test "groups may overlap if they're safe together, counting a shared output once" {
  var drawn = plain_outputs(4)
  drawn[3].never_with.add(0)
  expect can_overlap(drawn, 300, [0, 1], [1, 2, 2])
  expect not can_overlap(drawn, 299, [0], [1, 2])
  expect not can_overlap(drawn, 1000, [0], [1, 3])
}

test "huge currents don't overflow" {
  var drawn = plain_outputs(3)
  for edit output in drawn { output.current = Int.max_value() }
  expect not can_join(drawn, each(0, Int.max_value()), [0, 1], 2)
}
