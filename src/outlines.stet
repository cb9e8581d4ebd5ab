// A result with limits can be as long as the submitted vector, and so can its positions. There's no
// room to keep either for every job, so a job keeps an outline: a few numbers that give them both.
//
// Outlines are saved, so never change what one means.

pub type Length = Size where it <= 1 << 48  // as many items as any list can have

pub data Outline { length: Length, items: Items }

pub type Items =
  | made_up(Pattern)
  | stretch(from: Size)  // consecutive submitted items
  | largest(least: Int)  // every submitted item above `least`, and the earliest that equal it

// One item at the position `turn`, with a run of equal items on each side of it.
pub data Pattern { before: Int, turn: Size, at_turn: Int, after: Int }

pub fn Pattern.item(self, at: Int) -> Int {
  if at < @turn { @before } else if at == @turn { @at_turn } else { @after }
}

pub spec fn Pattern.items(self, length: Int) -> List<Int> {
  claim result.size == max(length, 0)
  claim every at in 0..length { result[at] == @item(at) }

  if length <= 0 { [] } else { @items(length - 1) + [@item(length - 1)] }
}

// Whether `vector` is exactly the submitted items at those positions, which increase.
pub spec fn is_picked(vector: [Int], submitted: [Int], positions: [Int]) -> Bool {
  positions.size == vector.size
    and (every i in 0..positions.size {
      0 <= positions[i] < submitted.size and vector[i] == submitted[positions[i]]
    })
    and every i in 1..positions.size { positions[i - 1] < positions[i] }
}

// Whether `least` is the least of the `length` largest items.
pub spec fn is_cutoff(least: Int, length: Int, items: [Int]) -> Bool {
  items.count(item => item > least) <= length <= items.count(item => item >= least)
}

// How far the items are above `least` in all, leaving out those below it.
pub spec fn excess(items: [Int], least: Int) -> Int { items.sum(item => max(item - least, 0)) }

pub fn Outline.vector(self, submitted: [Int]) -> List<Int> {
  claim never panics
  claim match @items {
    :made_up(pattern) => result == pattern.items(@length)
    :stretch(from) => if from + @length <= submitted.size {
      result == submitted[from..from + @length]
    }
    :largest(least) => if is_cutoff(least, @length, submitted) {
      result.size == @length and result.sum() == @length * least + excess(submitted, least)
    }
  }

  match @items {
    :made_up(pattern) => List.filled_by(@length, at => pattern.item(at))
    :stretch(from) => items_at(stretch(submitted, from, @length), submitted)
    :largest(least) => items_at(largest(submitted, least, @length), submitted)
  }
}

// Where each item was in the submitted vector, or none if they're made up.
pub fn Outline.positions(self, submitted: [Int]) -> List<Int>? {
  claim never panics
  claim (result is none) == (@items is :made_up(_))
  claim if result is some(positions) { is_picked(@vector(submitted), submitted, positions) }

  match @items {
    :made_up(_) => none
    :stretch(from) => stretch(submitted, from, @length)
    :largest(least) => largest(submitted, least, @length)
  }
}

fn items_at(positions: [Int], submitted: [Int]) -> List<Int> {
  proved require every at in positions { 0 <= at < submitted.size }
  claim result == positions.map(at => submitted[at])

  positions.map(at => submitted[at])
}

// As with a move's run, this has as many of the items as there are.
fn stretch(submitted: [Int], from: Size, length: Length) -> List<Int> {
  claim result.size == max(min(length, submitted.size - from), 0)
  claim every i in 0..result.size { result[i] == from + i }

  var positions = List<Int>()
  for at in from..min(from + length, submitted.size) { positions.push(at) }
  positions
}

fn largest(submitted: [Int], least: Int, length: Length) -> List<Int> {
  claim every at in result { 0 <= at < submitted.size }
  claim every i in 1..result.size { result[i - 1] < result[i] }
  claim if is_cutoff(least, length, submitted) {
    result.size == length
      and result.sum(at => submitted[at]) == length * least + excess(submitted, least)
  }

  ties = length - submitted.count(item => item > least)
  var positions = List<Int>(), ties_left = ties
  for at, item in submitted {
    spec above = submitted[..at].count(seen => seen > least)
    spec equal = submitted[..at].count(seen => seen >= least) - above

    invariant positions.size <= at and every kept in positions { 0 <= kept < at }
    invariant positions.sum(kept => submitted[kept])
      == positions.size * least + excess(submitted[..at], least)
    invariant if ties >= 0 {
      ties_left == max(ties - equal, 0) and positions.size == above + ties - ties_left
    }

    if item > least {
      positions.push(at)
    } else if item == least and ties_left > 0 {
      positions.push(at)
      ties_left -= 1
    }
  }

  positions
}
