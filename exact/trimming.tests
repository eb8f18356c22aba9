// Trimming with no set named. The tests with names are in retiring.tests.
import random
import ../overlap { Union }
import ./listing {
  alone_has, every_assignment, every_point, indexes_of, is_plainly_redundant, left_after_deleting,
  rows_of, tangled_points,
}
import ./samples {
  SmallAssignment, SmallBox, assignments_of, boxes_of, copies_and_a_square, five_intervals,
  intervals, is_inner_tile, port_rules, rising_limits, six_pairs, tangled_assignments,
  tangled_boxes, tiled_square,
}
import ./trimming_checks { expect_harmless, kept_in, undecided_in }

// Trims the slow way, by listing every case. It keeps the sets that were undecided.
fn plainly_kept<S: BoxLike>(sets: [S], undecided: [Int], cases: [S.Member]) -> List<Int> {
  outermost = indexes_of(sets).filter(index => not is_plainly_redundant(sets, index, cases))
  left_after_deleting(sets, outermost.filter(index => not undecided.has(index)), outermost, cases)
}

fn expect_right_trimmings<S: BoxLike>(union: Union<S>, cases: [S.Member]) {
  sets = union.sets
  expect union.redundant_sets().map(found => found.set)
    == indexes_of(sets).filter(index => is_plainly_redundant(sets, index, cases))
  for limit in rising_limits {
    trimming = union.trim(limit)
    expect kept_in(trimming) == plainly_kept(sets, undecided_in(trimming), cases)
    expect_harmless(sets, trimming, [], limit, cases)
  }
}

test "trimming boxes agrees with their listed points" (small: List<SmallBox>) {
  expect_right_trimmings(boxes_of(small), every_point())
}

test "trimming assignments agrees with their listed members" (small: List<SmallAssignment>) {
  expect_right_trimmings(assignments_of(small), every_assignment())
}

test "trimming tangled sets agrees with their listed members" (seed: Int) {
  var rng = random.new(seed)
  expect_right_trimmings(tangled_boxes(edit rng), tangled_points())
  expect_right_trimmings(tangled_assignments(edit rng), rows_of(6))
}

expect port_rules().trim().deleted == [1, 2]
expect six_pairs().trim().deleted == [3, 4, 5]
expect copies_and_a_square().trim().deleted == [1]
expect intervals([]).trim() == Trimming { deleted: [], kept: [] }

test "trimming keeps enough of the sets that cover each other" {
  trimming = five_intervals().trim()
  expect trimming.deleted == [2, 3, 4] and kept_in(trimming) == [0, 1]
  expect trimming.kept[0].reason is :needed([x]) and 0 <= x <= 9
  expect trimming.kept[1].reason is :needed([x]) and 10 <= x <= 19
}

test "trimming with no steps deletes the redundant sets, and keeps those that it can't settle" {
  trimming = five_intervals().trim(0)
  expect trimming.deleted == [3, 4]
  expect trimming.kept.map(each => each.reason) == [:needed([0]), :undecided, :undecided]
}

test "trimming deletes the redundant tiles first, so the set that they covered is kept" {
  union = tiled_square()
  trimming = union.trim()
  expect trimming.deleted == List.filled_by(400, tile => tile).filter(is_inner_tile)
  expect trimming.kept.last() is some(Kept { set: 400, reason: :needed(point) })
    and alone_has(union.sets, 400, kept_in(trimming), point)
}
