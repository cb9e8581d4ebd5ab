import ./samples { highest, lowest }

test "a run is dropped, as far as the vector goes" {
  expect Move.drop(1, 2).applied_to([1, 2, 3, 4]) == some([1, 4])
  expect Move.drop(2, 9).applied_to([1, 2, 3, 4]) == some([1, 2])
  expect Move.drop(4, 1).applied_to([1, 2, 3, 4]) is none
}

test "a run is merged only if its sum is an Int" {
  expect Move.merge(1, 2).applied_to([1, 2, 3, 4]) == some([1, 5, 4])
  expect Move.merge(0, 3).applied_to([highest, highest, lowest]) == some([highest - 1])
  expect Move.merge(0, 2).applied_to([highest, 1]) is none
  expect Move.merge(1, 2).applied_to([1, 2]) is none
}

test "neighbors are shifted together" {
  expect Move.shift(1).applied_to([9, 7, 4]) == some([9, 0, -3])
  expect Move.shift(0).applied_to([lowest, lowest]) == some([0, 0])
  expect Move.shift(0).applied_to([1, lowest]) is none
  expect Move.shift(0).applied_to([0, 5]) is none
}

test "an item is lowered, but not past 0" {
  expect Move.lower(0, 4).applied_to([4, 4]) == some([0, 4])
  expect Move.lower(0, 1).applied_to([lowest]) == some([-highest])
  expect Move.lower(0, 4).applied_to([-3]) is none
}

test "a round tries long runs, then short ones, then each item" {
  var round: List<Move> = [first_move(3)]
  while round[round.size - 1].next(3) is some(move) { round.push(move) }
  expect round.filter(move => move is :drop(_, _))
    == [Move.drop(0, 3), :drop(0, 1), :drop(1, 1), :drop(2, 1)]
  expect round.filter(move => move is :shift(_)) == [Move.shift(0), :shift(1), :shift(2)]
  expect round.last() == some(Move.lower(2, 1))
}

// This says the order another way than order.stet does.
test "a move makes a vector smaller" (move: Move, vector: List<Int>) {
  moved = move.applied_to(vector) else return
  expect (moved.size, moved.map(n => i128(n).abs())) < (vector.size, vector.map(n => i128(n).abs()))
}
