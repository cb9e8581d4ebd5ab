// The properties that teams pick from, and the route that lists them.
//
// A saved job is resumed with whatever its property means then. So never change what one means:
// add another.
import json { Json }
import server/http { Anyone }
import server/verbs { Verbs }

pub type Property = sorted_after_insertion(Insertion) | sum_under_bound(Limit) | no_equal_neighbors
pub Property is Json { tag = :member("name") }

pub data Insertion { value: Int }
pub data Limit { bound: Int }

// What it means for a vector to break each property. The claims about results use this, and not
// the code below.
pub spec fn breaks(vector: [Int], property: Property) -> Bool {
  match property {
    // Inserting in order keeps a sorted vector sorted, and mends no other.
    :sorted_after_insertion(_) => any i in 1..vector.size { vector[i - 1] > vector[i] }
    :sum_under_bound(limit) => vector.sum() >= limit.bound
    :no_equal_neighbors => any i in 1..vector.size { vector[i - 1] == vector[i] }
  }
}

pub fn Property.holds_for(self, vector: [Int]) -> Bool {
  claim result == not breaks(vector, self)

  match self {
    :sorted_after_insertion(insertion) => inserted(vector, insertion.value).is_sorted()
    :sum_under_bound(limit) => exact_sum(vector) < limit.bound
    :no_equal_neighbors => not any i in 1..vector.size { vector[i - 1] == vector[i] }
  }
}

// Puts `value` before the first larger item.
fn inserted(vector: [Int], value: Int) -> List<Int> {
  at = vector.find_where(item => item > value) else vector.size
  vector[..at] + [value] + vector[at..]
}

// Failing cases often hold extreme numbers, whose sum wouldn't fit in an Int.
pub fn exact_sum(items: [Int]) -> i128 {
  claim result == items.sum()

  var total: i128 = 0
  for item in items { total += item }
  total
}

pub fn add_routes(edit router: http.Router<Text>) { router.read("GET /properties", list) }

data Entry { holds_when: Text, example: Property }
data Catalog is Json { properties: List<Entry> }

pub const examples: List<Property> = [
  :sorted_after_insertion(Insertion { value: 0 }),
  :sum_under_bound(Limit { bound: 100 }),
  :no_equal_neighbors,
]

// A new property also needs a line in `examples`.
table holds_when(property: Property) -> Str {
  :sorted_after_insertion(_) => "the vector is in order once value is put before the first larger item"
  :sum_under_bound(_)        => "the items add up to less than bound"
  :no_equal_neighbors        => "no item equals the next one"
}

fn list(_: Anyone) -> Catalog {
  Catalog {
    properties: examples.map(example => Entry { holds_when: holds_when(example), example }),
  }
}
