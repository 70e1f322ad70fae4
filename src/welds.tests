import ./drawing { Wire }
import ./samples { drawing_with }

test "an output may be welded if any of its inputs is steadily at the wrong level" {
  drawing = drawing_with("NO NC NO+NC")
  expect outputs_that_look_welded(drawing, [:off, :on, :off, :on]).is_empty()
  expect outputs_that_look_welded(drawing, [:on, :off, :on, :off]) == [0, 1, 2]
  expect outputs_that_look_welded(drawing, [:flickering, :flickering, :flickering, :off]) == [2]
}

test "the outputs are in the order of their first rows" {
  var drawing = drawing_with("NO NO")
  drawing.wires.push(Wire { output: 0, input: "I2", contact: :normally_closed })
  expect outputs_that_look_welded(drawing, [:off, :on, :off]) == [0, 1]
}

test "an output is held by each rival that may be welded, whichever side declares it" {
  var drawn = drawing_with("NO NO NO NO").outputs
  drawn[0].never_with = Set.of([1, 3])
  drawn[2].never_with = Set.of([0, 1])
  expect holders(drawn, [1, 2]).map(found => found.keys().sorted()) == [[1, 2], [2], [1], []]
}

test "a retest is worth making if it's allowed, and if the output holds back another" {
  var drawn = drawing_with("NO NO NO NO NO NO").outputs
  drawn[0].never_with = Set.of([1, 2])
  drawn[3].never_with = Set.of([4])
  expect worth_retesting(drawn, 100, [0, 4, 5]) == [0, 4]
  expect worth_retesting(drawn, 100, [0, 1, 3]) == [3]
  expect worth_retesting(drawn, 99, [0, 4]).is_empty()
}
