test "a vector may reach each limit, but not pass it" {
  limits = Limits { min_length: 2, min_item: -1, max_item: 9 }
  expect limits.first_breach([-1, 9]) is none
  expect limits.first_breach([0]) == some(:too_short)
  expect limits.first_breach([-2, 0]) == some(:out_of_range(0))
  expect limits.first_breach([0, 10]) == some(:out_of_range(1))
}

test "a limit that's left out refuses nothing" {
  expect Limits {}.first_breach([]) is none
  expect Limits {}.first_breach([Int.min_value(), Int.max_value()]) is none
}

test "the length is looked at first, and then the items in order" {
  expect Limits { min_length: 4, max_item: 9 }.first_breach([1, 10, 12]) == some(:too_short)
  expect Limits { min_length: 3, max_item: 9 }.first_breach([1, 10, 12]) == some(:out_of_range(1))
}

test "limits are written as they were read" {
  text = each(`{}`, `{"min_length":0,"only_submitted":false}`, `{"min_item":7,"max_item":7}`)
  expect json.encode(json.decode<Limits>(text)) == text
}

expect json.try_decode<Limits>(`{"min_item":2,"max_item":1}`) is none
