import ./assignments { PartialAssignment }
import ./boxes { Box }

type Few = Int where 0 <= it < 3

fn box_of(ends: [(Few, Few)]) -> Box { Box(ends.map(((a, b)) => (min(a, b), max(a, b)))) }

fn assignment_of(fixed: Map<Few, Bool>) -> PartialAssignment {
  PartialAssignment(3, fixed.map((variable, value) => (Int(variable), value)))
}

test "a box's block has the same points" (ends: [(Few, Few); 2], x: Few, y: Few) {
  box = box_of(ends)
  expect box.block().has([x, y]) == box.has(Box.member_at([x, y]))
  expect not box.block().has([x]) and not box.block().has([x, y, 0])
}

test "an assignment's block has the points that stand for its members" (
  fixed: Map<Few, Bool>,
  point: [Int; 3],
) {
  set = assignment_of(fixed)
  expect set.block().has(point) == set.has(PartialAssignment.member_at(point))
}

test "the blocks of boxes nest as the boxes do" (
  a: [(Few, Few); 2],
  b: [(Few, Few); 2],
  size: Few,
) {
  (inner, outer) = (box_of(a), box_of(b[..size]))
  expect inner.block().is_inside(outer.block()) == inner.is_inside(outer)
}

test "the blocks of assignments nest as the assignments do" (a: Map<Few, Bool>, b: Map<Few, Bool>) {
  (inner, outer) = (assignment_of(a), assignment_of(b))
  expect inner.block().is_inside(outer.block()) == inner.is_inside(outer)
}
