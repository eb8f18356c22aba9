import ./assignments { PartialAssignment }
import ./boxes { Box }
import ./helpers { Few, assignment_of, box_of, pigeonholes }
import ./overlap { Union, default_work_limit }

fn intervals(ranges: [(Int, Int)]) -> Union<Box> { Union(ranges.map(range => Box([range]))) }

const every_int = (Int.min_value(), Int.max_value())

// Together these have every point of three axes but [7, 7, 7].
fn all_but_sevens() -> List<Box> {
  List.filled_by(6, at => {
    var sides = [every_int; 3]
    sides[at / 2] = if at % 2 == 0 { (Int.min_value(), 6) } else { (8, Int.max_value()) }
    Box(sides)
  })
}

// Generated unions are small enough to list every case. A few of their sets are shorter.
data SmallBox { ends: [(Few, Few); 2], kind: Few }
data SmallAssignment { fixed: Map<Few, Bool>, kind: Few }

fn boxes_of(small: [SmallBox]) -> Union<Box> {
  Union(small.map(box => box_of(if box.kind == 3 { box.ends[..1] } else { box.ends[..] })))
}

fn assignments_of(small: [SmallAssignment]) -> Union<PartialAssignment> {
  Union(small.map(set => {
    if set.kind == 3 {
      PartialAssignment(1, [(0, set.fixed.has(0))])
    } else {
      assignment_of(set.fixed)
    }
  }))
}

fn every_point() -> List<List<Int>> {
  List.filled_by(4, x => [x].list()) + List.filled_by(16, cell => [cell % 4, cell / 4].list())
}

fn every_assignment() -> List<List<Bool>> {
  List.filled_by(2, row => [row == 1].list())
    + List.filled_by(16, row => List.filled_by(4, variable => (row >> variable) % 2 == 1))
}

// These run from too few steps for any split to enough for all of them.
const rising_limits: List<WorkLimit> = [0, 3, 10, 30, 100, 300, default_work_limit]

fn is_in_any<S: BoxLike>(sets: [S], member: S.Member) -> Bool { sets.any(set => set.has(member)) }

fn is_inside_one<S: BoxLike>(set: S, others: [S], cases: [S.Member]) -> Bool {
  others.any(other => cases.all(case => not set.has(case) or other.has(case)))
}

fn expect_right_comparisons<S: BoxLike of Equal>(
  here: Union<S>,
  there: Union<S>,
  cases: [S.Member],
) {
  var must_decide = here.sets.all(set => is_inside_one(set, there.sets, cases))
  for limit in rising_limits {
    comparison = here.compare(there, limit)
    difference = comparison.only_here
    expect difference == there.compare(here, limit).only_there
    match difference {
      :member(member) => expect is_in_any(here.sets, member) and not is_in_any(there.sets, member)
      :nothing =>
        expect cases.all(case => not is_in_any(here.sets, case) or is_in_any(there.sets, case))
      :undecided => expect not must_decide and limit < default_work_limit
    }

    must_decide = difference is not :undecided
  }
}

test "comparing boxes agrees with their listed points" (
  here: List<SmallBox>,
  there: List<SmallBox>,
) {
  expect_right_comparisons(boxes_of(here), boxes_of(there), every_point())
}

test "comparing assignments agrees with their listed members" (
  here: List<SmallAssignment>,
  there: List<SmallAssignment>,
) {
  expect_right_comparisons(assignments_of(here), assignments_of(there), every_assignment())
}

test "a comparison finds one point among 2^192" {
  expect Union([Box([every_int; 3])]).compare(Union(all_but_sevens()))
    == Comparison { only_here: :member([7, 7, 7]), only_there: :nothing }
}

test "a comparison answers for each direction" {
  union = intervals([(0, 9), (10, 19)])
  expect union.compare(intervals([(0, 19)]))
    == Comparison { only_here: :nothing, only_there: :nothing }
  expect union.compare(intervals([(0, 8), (10, 20)]))
    == Comparison { only_here: :member([9]), only_there: :member([20]) }
}

test "an empty union has nothing that another lacks" {
  comparison = intervals([(0, 9), (10, 19)]).compare(intervals([]))
  expect comparison.only_here is :member([x]) and 0 <= x <= 19
  expect comparison.only_there == :nothing
  expect intervals([]).compare(intervals([]), 0)
    == Comparison { only_here: :nothing, only_there: :nothing }
}

test "a comparison that's too hard is undecided, until the limit is raised" {
  (hard, everything) = (Union(pigeonholes(5)), Union([PartialAssignment(30, [])]))
  expect hard.compare(everything, 1000)
    == Comparison { only_here: :nothing, only_there: :undecided }
  expect hard.compare(everything, Int.max_value()).only_there == :nothing
}

test "an undecided set doesn't hide the difference that a later one shows, or use up its steps" {
  here = Union([PartialAssignment(156, []), PartialAssignment(2, [])])
  there =
    Union(pigeonholes(12) + [PartialAssignment(2, [(0, false)]), PartialAssignment(2, [(1, true)])])
  expect here.compare(there, 10_000).only_here == :member([true, false])
}
