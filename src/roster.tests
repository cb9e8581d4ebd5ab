test "teams are fed in the order that they came, by one feeder at a time" {
  var roster = Roster {}
  for team in ["red", "blue", "red"] { roster.add(team) }
  expect roster.take_next() == some(("red", 1))

  roster.add("red")
  expect roster.take_next() == some(("blue", 2))
  expect roster.take_next() is none

  roster.release("red")
  roster.add("red")
  expect roster.take_next() == some(("red", 3))
}

test "a team can be added again once its feeder has been forgotten" {
  var roster = Roster {}
  for team in ["red", "blue"] { roster.add(team) }
  _ = roster.take_next()
  roster.clear()
  roster.add("red")
  expect roster.take_next() == some(("red", 2))
  expect roster.take_next() is none
}
