test "made-up items follow their pattern, and have no positions" {
  pattern = Pattern { before: 1, turn: 2, at_turn: 18, after: 40 }
  outline = Outline { length: 5, items: :made_up(pattern) }
  expect outline.vector([30, 25, 40, 12, 33]) == [1, 1, 18, 40, 40]
  expect outline.positions([30, 25, 40, 12, 33]) is none
}

test "a stretch is consecutive submitted items" {
  outline = Outline { length: 3, items: :stretch(2) }
  expect outline.vector([3, 1, 3, 8, 8, 2]) == [3, 8, 8]
  expect outline.positions([3, 1, 3, 8, 8, 2]) == some([2, 3, 4])
}

test "the largest items keep their order, and leave room for a larger one after the ties" {
  outline = Outline { length: 3, items: :largest(5) }
  expect outline.vector([5, 1, 5, 5, 9]) == [5, 5, 9]
  expect outline.positions([5, 1, 5, 5, 9]) == some([0, 2, 4])
}
