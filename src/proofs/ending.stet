// Why every search ends. A move that's kept makes the vector smaller, and one that isn't brings the
// end of the round closer.
part of search

// The absolute values as the digits of one number, which orders vectors that are equally long.
spec fn weight(vector: [Int]) -> Int {
  claim result >= 0

  last = vector.last() else return 0
  weight(vector[..vector.size - 1]) * (1 << 64) + order.magnitude(last)
}

proof fn smaller_weighs_less(a: [Int], b: [Int]) {
  require is_smaller(a, b)
  require every item in a { order.magnitude(item) < 1 << 64 }
  claim a.size < b.size or weight(a) < weight(b)
}

// What's left of the search if no more moves are kept, with the largest unit first.
spec data Left { rounds: Int, run_size: Int, items: Int, at_item: Int }

spec fn left_of(search: Search) -> Left {
  move = search.next_move else return Left { rounds: 0, run_size: 0, items: 0, at_item: 0 }
  rounds = if search.has_shrunk_in_round { 2 } else { 1 }
  length = search.vector.size
  match move {
    :drop(at, size) => Left { rounds, run_size: size, items: max(length - at, 0), at_item: 1 }
    :merge(at, size) => Left { rounds, run_size: size, items: max(length - at, 0), at_item: 0 }
    :shift(at) => Left { rounds, run_size: 0, items: max(length - at, 0), at_item: 1 << 64 }
    :lower(at, amount) => Left { rounds, run_size: 0, items: max(length - at, 0), at_item: amount }
  }
}
