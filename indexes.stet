// Ascending lists of indexes, which stand for some of the sets in a list.

pub fn indexes_below(count: Size) -> List<Int> {
  claim result == range_list(0, count)
  claim ascends(result) and every index: Int { result.has(index) == (0 <= index < count) }

  List.filled_by(count, index => index)
}

// Lists the indexes from 0 to `count - 1` that are among these, once each and ascending.
pub fn in_order(indexes: [Int], count: Size) -> List<Int> {
  claim result == range_list(0, count).filter(index => indexes.has(index))

  indexes_below(count).filter(index => indexes.has(index))
}

pub fn all_but(indexes: [Int], left_out: Int) -> List<Int> {
  claim every index: Int {
    result.has(index) == (indexes.has(index) and index != left_out)
  }

  claim if ascends(indexes) { ascends(result) }

  indexes.filter(index => index != left_out)
}

pub spec fn is_part_of(part: [Int], whole: [Int]) -> Bool {
  ascends(part) and every index in part { whole.has(index) }
}

pub spec fn ascends(indexes: [Int]) -> Bool {
  every later in 0..indexes.size {
    every earlier in 0..later { indexes[earlier] < indexes[later] }
  }
}
