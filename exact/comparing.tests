import random
import ../assignments { PartialAssignment }
import ../boxes { Box }
import ../helpers { every_int }
import ../support/pigeonholes { pigeonholes }
import ../overlap { Union, default_work_limit }
import ./listing { any_has, every_assignment, every_point, is_inside_one, rows_of, tangled_points }
import ./samples {
  SmallAssignment, SmallBox, all_but_sevens, assignments_of, boxes_of, intervals, rising_limits,
  tangled_assignments, tangled_boxes,
}

fn expect_right_comparisons<S: BoxLike of Equal>(
  here: Union<S>,
  there: Union<S>,
  cases: [S.Member],
) {
  var must_decide = here.sets.all(set => is_inside_one(set, there.sets, cases))
  for limit in rising_limits {
    comparison = here.compare(there, limit)
    difference = comparison.only_here
    expect difference == there.compare(here, limit).only_there
    match difference {
      :member(member) => expect any_has(here.sets, member) and not any_has(there.sets, member)
      :nothing =>
        expect cases.all(case => not any_has(here.sets, case) or any_has(there.sets, case))
      :undecided => expect not must_decide and limit < default_work_limit
    }

    must_decide = difference is not :undecided
  }
}

test "comparing boxes agrees with their listed points" (
  here: List<SmallBox>,
  there: List<SmallBox>,
) {
  expect_right_comparisons(boxes_of(here), boxes_of(there), every_point())
}

test "comparing assignments agrees with their listed members" (
  here: List<SmallAssignment>,
  there: List<SmallAssignment>,
) {
  expect_right_comparisons(assignments_of(here), assignments_of(there), every_assignment())
}

test "comparing tangled sets agrees with their listed members" (seed: Int) {
  var rng = random.new(seed)
  expect_right_comparisons(tangled_boxes(edit rng), tangled_boxes(edit rng), tangled_points())
  expect_right_comparisons(tangled_assignments(edit rng), tangled_assignments(edit rng), rows_of(6))
}

test "a comparison finds one point among 2^192" {
  expect Union([Box([every_int; 3])]).compare(Union(all_but_sevens()))
    == Comparison { only_here: :member([7, 7, 7]), only_there: :nothing }
}

test "a comparison answers for each direction" {
  union = intervals([(0, 9), (10, 19)])
  expect union.compare(intervals([(0, 19)]))
    == Comparison { only_here: :nothing, only_there: :nothing }
  expect union.compare(intervals([(0, 8), (10, 20)]))
    == Comparison { only_here: :member([9]), only_there: :member([20]) }
}

test "an empty union has nothing that another lacks" {
  comparison = intervals([(0, 9), (10, 19)]).compare(intervals([]))
  expect comparison.only_here is :member([x]) and 0 <= x <= 19
  expect comparison.only_there == :nothing
  expect intervals([]).compare(intervals([]), 0)
    == Comparison { only_here: :nothing, only_there: :nothing }
}

test "a comparison that's too hard is undecided, until the limit is raised" {
  (hard, everything) = (Union(pigeonholes(5)), Union([PartialAssignment(30, [])]))
  expect hard.compare(everything, 1000)
    == Comparison { only_here: :nothing, only_there: :undecided }
  expect hard.compare(everything, Int.max_value()).only_there == :nothing
}

test "an undecided set doesn't hide the difference that a later one shows, or use up its steps" {
  here = Union([PartialAssignment(156, []), PartialAssignment(2, [])])
  there =
    Union(pigeonholes(12) + [PartialAssignment(2, [(0, false)]), PartialAssignment(2, [(1, true)])])
  expect here.compare(there, 10_000).only_here == :member([true, false])
}

test "each set that's compared gets the whole limit" {
  here = each(intervals([(0, 9), (0, 9), (0, 9), (0, 19)]), intervals([(0, 19)]))
  there = intervals([(0, 9), (10, 19)])
  expect here.compare(there, 7) == Comparison { only_here: :nothing, only_there: :nothing }
  expect here.compare(there, 6) == Comparison { only_here: :undecided, only_there: :nothing }
}
