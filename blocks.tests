import ./assignments { PartialAssignment }
import ./boxes { Box }
import ./helpers { Below, assignment_of, box_of }

test "a box's block has the same points" (
  ends: [(Below<4>, Below<4>); 2],
  x: Below<4>,
  y: Below<4>,
) {
  box = box_of(ends)
  expect box.block().has([x, y]) == box.has(Box.member_at([x, y]))
  expect not box.block().has([x]) and not box.block().has([x, y, 0])
}

test "an assignment's block has the points that stand for its members" (
  fixed: Map<Below<4>, Bool>,
  point: [Int; 4],
) {
  set = assignment_of(fixed)
  expect set.block().has(point) == set.has(PartialAssignment.member_at(point))
}

test "the blocks of boxes nest as the boxes do" (
  a: [(Below<4>, Below<4>); 2],
  b: [(Below<4>, Below<4>); 2],
  size: Below<4>,
) {
  (inner, outer) = (box_of(a), box_of(b[..size % 3]))
  expect inner.block().is_inside(outer.block()) == inner.is_inside(outer)
}

test "the blocks of assignments nest as the assignments do" (
  a: Map<Below<4>, Bool>,
  b: Map<Below<4>, Bool>,
) {
  (inner, outer) = (assignment_of(a), assignment_of(b))
  expect inner.block().is_inside(outer.block()) == inner.is_inside(outer)
}

test "a join is as long as both blocks on its axis, and as narrow as either on the others" {
  (left, right) = (Box([(0, 5), (0, 3), (2, 9)]), Box([(3, 8), (4, 7), (4, 5)]))
  expect left.block().joined(right.block(), 1) == Box([(3, 5), (0, 7), (4, 5)]).block()
  expect right.block().joined(left.block(), 1) == Box([(3, 5), (0, 7), (4, 5)]).block()
}
