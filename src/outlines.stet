// A result with limits can be as long as the submitted vector, and so can its positions. There's no
// room to keep either for every job, so a job keeps an outline: a few numbers that give them both.
//
// Outlines are saved, so never change what one means.

pub type Length = Size where it <= 1 << 48  // as many items as any list can have

pub data Outline { length: Length, items: Items }

pub type Items =
  | made_up(Pattern)
  | stretch(from: Size)  // consecutive submitted items
  | largest(least: Int)  // every submitted item above `least`, and the earliest that equal it

// One item at the position `turn`, with a run of equal items on each side of it.
pub data Pattern { before: Int, turn: Size, at_turn: Int, after: Int }

pub fn Pattern.item(self, at: Int) -> Int {
  if at < @turn { @before } else if at == @turn { @at_turn } else { @after }
}

pub fn Outline.vector(self, submitted: [Int]) -> List<Int> {
  match @items {
    :made_up(pattern) => List.filled_by(@length, at => pattern.item(at))
    :stretch(from) => items_at(stretch(submitted, from, @length), submitted)
    :largest(least) => items_at(largest(submitted, least, @length), submitted)
  }
}

// Where each item was in the submitted vector, or none if they're made up.
pub fn Outline.positions(self, submitted: [Int]) -> List<Int>? {
  match @items {
    :made_up(_) => none
    :stretch(from) => stretch(submitted, from, @length)
    :largest(least) => largest(submitted, least, @length)
  }
}

fn items_at(positions: [Int], submitted: [Int]) -> List<Int> {
  require every at in positions { 0 <= at < submitted.size }

  positions.map(at => submitted[at])
}

// As with a move's run, this has as many of the items as there are.
fn stretch(submitted: [Int], from: Size, length: Length) -> List<Int> {
  var positions = List<Int>()
  for at in from..min(from + length, submitted.size) { positions.push(at) }
  positions
}

fn largest(submitted: [Int], least: Int, length: Length) -> List<Int> {
  var positions = List<Int>(), ties_left = length - submitted.count(item => item > least)
  for at, item in submitted {
    if item > least {
      positions.push(at)
    } else if item == least and ties_left > 0 {
      positions.push(at)
      ties_left -= 1
    }
  }

  positions
}
