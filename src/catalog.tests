import ./samples { highest, lowest, sum_under }

test "sorted after insertion" {
  property = Property.sorted_after_insertion(Insertion { value: each(-9, 2, 9) })
  expect property.holds_for([]) and property.holds_for([1, 2, 2, 3])
  expect not property.holds_for([3, 1]) and not property.holds_for([1, 2, 3, 2])
}

expect inserted([1, 5, 3], 4) == [1, 4, 5, 3]

test "a sum that reaches the bound isn't under it" {
  expect sum_under(10).holds_for([4, 5]) and not sum_under(10).holds_for([4, 6])
  expect sum_under(1).holds_for([]) and not sum_under(0).holds_for([])
}

test "a sum doesn't overflow" {
  expect not sum_under(highest).holds_for([highest, highest])
  expect sum_under(lowest).holds_for([lowest, lowest])
}

test "no equal neighbors" {
  property = Property.no_equal_neighbors
  expect property.holds_for([]) and property.holds_for([1, -1, 1])
  expect not property.holds_for([1, 2, 2])
}
