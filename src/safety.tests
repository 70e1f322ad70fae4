import ./samples { plain_wires }

test "the limit may be reached, but not passed" {
  expect can_join(plain_wires(3), 300, [0, 1], 2)
  expect not can_join(plain_wires(3), 299, [0, 1], 2)
  expect not can_join(plain_wires(1), 99, [], 0)
}

test "an incompatibility holds both ways, though only one wire declares it" {
  var wires = plain_wires(2)
  wires[0].never_with.add(1)
  expect not can_join(wires, 1000, [0], 1)
  expect not can_join(wires, 1000, [1], 0)
}

test "groups may overlap if they're safe together, counting a shared output once" {
  var wires = plain_wires(4)
  wires[3].never_with.add(0)
  expect can_overlap(wires, 300, [0, 1], [1, 2, 2])
  expect not can_overlap(wires, 299, [0], [1, 2])
  expect not can_overlap(wires, 1000, [0], [1, 3])
}

test "huge currents don't overflow" {
  var wires = plain_wires(3)
  for edit wire in wires { wire.current = Int.max_value() }
  expect not can_join(wires, each(0, Int.max_value()), [0, 1], 2)
}
