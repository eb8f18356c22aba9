import ./assignments { PartialAssignment }
import ./boxes { Box }
import ./helpers { Below, box_of }
import ./support/pigeonholes { pigeonholes }

// Searches the first set among all the others.
fn search_first_with<S: blocks.BoxLike>(sets: [S], edit steps: Steps) -> Finding {
  others = List.filled_by(sets.size - 1, at => at + 1)
  search(sets[0].block(), sets.map(set => set.block()), others, edit steps)
}

fn search_first<S: blocks.BoxLike>(sets: [S], limit: Size) -> Finding {
  var steps = Steps(limit)
  search_first_with(sets, edit steps)
}

fn steps_to_search_first<S: blocks.BoxLike>(sets: [S]) -> Int {
  var steps = Steps(1_000_000)
  _ = search_first_with(sets, edit steps)
  1_000_000 - steps.left
}

// A caller's limit decides the same sets from one version to the next only while these hold.
test "a search takes just this many steps" {
  // Setting up goes through the sides of each set of the same length.
  expect steps_to_search_first([Box([(2, 5)]), Box([(0, 1)]), Box([(0, 9), (0, 9)])]) == 1

  // A survey takes two for each set, until it comes to one that covers, and pays for its sides.
  expect steps_to_search_first([Box([(2, 5)]), Box([(3, 9)])]) == 1 + 2
  expect steps_to_search_first([Box([(2, 5)]), Box([(0, 9)]), Box([(3, 9)])]) == 2 + 2 + 1

  // These take one split, and then many, both at seams and through other sets.
  expect steps_to_search_first([Box([(2, 5)]), Box([(0, 3)]), Box([(4, 9)])]) == 17
  expect steps_to_search_first([PartialAssignment(12, [])].list() + pigeonholes(3)) == 1786
}

test "a gap is in the target alone, and a cover has each of its points" (
  ends: List<[(Below<4>, Below<4>); 3]>,
) {
  boxes = [Box([(0, 3), (1, 3), (0, 2)])].list() + ends.map(sides => box_of(sides))
  points = List.filled_by(64, cell => [cell % 4, cell / 4 % 4, cell / 16].list())
  match search_first(boxes, 1_000_000) {
    :gap(point) => expect boxes[0].has(point) and not boxes[1..].any(box => box.has(point))
    :covered(by) => expect not by.has(0)
      and points.all(point => not boxes[0].has(point) or by.any(index => boxes[index].has(point)))
    :undecided => panic("so small a search can't reach the limit")
  }
}

test "a search with no steps settles only what needs no split" {
  expect search_first([Box([(2, 5)]), Box([(0, 3)]), Box([(4, 9)])], 0) == :undecided
  expect search_first([Box([(2, 5)]), Box([(0, 3)]), Box([(2, 9)])], 0) == :covered(Set.of([2]))
  expect search_first([Box([(2, 5)]), Box([(0, 1)]), Box([(6, 9)])], 0) == :gap([2])
}

test "a gap of one point is found at either end of the Ints" {
  (least, most) = (Int.min_value(), Int.max_value())
  expect search_first([Box([(least, most)]), Box([(least + 1, most)])], 9) == :gap([least])
  expect search_first([Box([(least, most)]), Box([(least, most - 1)])], 9) == :gap([most])
}

test "sets that make no difference don't multiply the work" {
  // The last eight cover everything. The 60 before them are split first, and have 2^60 parts.
  var sets = [PartialAssignment(200, [])].list()
  for pair in 0..60 {
    sets.push(PartialAssignment(200, [(2 * pair, false), (2 * pair + 1, false)]))
  }

  for bits in 0..8 {
    sets.push(PartialAssignment(200, List.filled_by(3, at => (197 + at, (bits >> at) % 2 == 1))))
  }

  expect search_first(sets, 100_000) == :covered(Set.of(List.filled_by(8, at => 61 + at)))
}

test "a gap is found in few steps, though most ways of splitting lead to a hard part" {
  // If two pigeons may share a hole, there's room for the rest, but only if no hole is wasted.
  var sets = pigeonholes(12)
  sets.swap(0, each(13, 500, 948))
  expect search_first(sets, 1_000_000) is :gap(_)
}

test "a priority list takes a few steps for each pair of its sets, though they're long" {
  // Each set has one variable true and all the earlier ones false, and the last has them all false.
  is_mirrored = each(false, true)
  pieces = List.filled_by(500, rank => {
    pairs = List.filled_by(min(rank + 1, 499), at => {
      (if is_mirrored { 498 - at } else { at }, at == rank)
    })

    PartialAssignment(499, pairs)
  })

  expect search_first([PartialAssignment(499, [])].list() + pieces, 4 * 500 * 500) is :covered(_)
}
