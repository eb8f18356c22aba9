// Trimming with sets named to retire: against a slow model, by example, and then at the limit.
import random { Rng }
import sim
import tasks
import ../assignments { PartialAssignment }
import ../boxes { Box }
import ../support/pigeonholes { pigeonholes }
import ../overlap { BoxLike, Union, WorkLimit, default_work_limit }
import ./comparing { Difference }
import ./listing {
  every_assignment, every_point, indexes_of, left_after_deleting, rows_of, tangled_points,
}
import ./samples {
  SmallAssignment, SmallBox, assignments_of, boxes_of, intervals, rising_limits,
  tangled_assignments, tangled_boxes, tiled_square,
}
import ./trimming { Kept, Trimming }
import ./trimming_checks { expect_harmless, keeps_as_needed, kept_in, undecided_in }

// What only this set has, as far as comparing it with the others can tell at this limit.
fn lost_without<S: BoxLike + Copy>(
  set: Int,
  among: [Int],
  sets: [S],
  limit: WorkLimit,
) -> Difference<S.Member> {
  others = among.filter(index => index != set).map(index => sets[index])
  Union([sets[set]]).compare(Union(others), limit).only_here
}

// The named sets that retiring leaves undecided, and the `rest` that it leaves. Both ascend.
data Retirement { undecided: List<Int>, rest: List<Int> }

// Retires the slow way. A named set goes at just the limits where comparing it with the others
// finds nothing, and is undecided at just those where that is.
fn plainly_retired<S: BoxLike + Copy>(sets: [S], named: [Int], limit: WorkLimit) -> Retirement {
  var left = indexes_of(sets), undecided = List<Int>()
  for set in named.reversed() {
    match lost_without(set, left, sets, limit) {
      :nothing => left.retain(index => index != set)
      :undecided => undecided.insert(0, set)
      :member(_) => {}
    }
  }

  Retirement { rest: left.filter(index => not undecided.has(index)), undecided }
}

// Trims a union of just the sets at `left`, and lists what it keeps by the whole list's indexes.
fn kept_alone<S: BoxLike + Copy of Copy>(
  sets: [S],
  left: [Int],
  limit: WorkLimit,
) -> List<Kept<S.Member>> {
  Union(left.map(index => sets[index]))
    .trim(limit).kept
    .map(each => Kept { set: left[each.set], reason: each.reason })
}

// With enough steps, the model retires just the sets that the listed cases say it should.
fn expect_right_model<S: BoxLike + Copy>(sets: [S], named: [Int], cases: [S.Member]) {
  expect plainly_retired(sets, named, default_work_limit).rest
    == left_after_deleting(sets, named, indexes_of(sets), cases)
}

// The other sets are trimmed as a union of them alone would be.
fn expect_rest_trimmed_alone<S: BoxLike + Copy of Equal + Copy>(
  sets: [S],
  trimming: Trimming<S.Member>,
  named: [Int],
  retired: Retirement,
  limit: WorkLimit,
) {
  (kept, alone) = (kept_in(trimming), kept_alone(sets, retired.rest, limit))
  expect kept == (alone.map(each => each.set) + retired.undecided).sorted()

  // A reason only changes if an undecided named set has its member, or the set itself is named.
  for each in alone {
    match each.reason {
      :needed(member) if retired.undecided.any(index => sets[index].has(member)) => {
        is_needed = named.has(each.set) or lost_without(each.set, kept, sets, limit) is :member(_)
        expect undecided_in(trimming).has(each.set) != is_needed
      }
      :undecided if named.has(each.set) => {}
      else => expect trimming.kept.has(each)
    }
  }
}

fn expect_right_retirements<S: BoxLike + Copy of Equal + Copy>(
  union: Union<S>,
  cases: [S.Member],
  edit rng: Rng,
) {
  sets = union.sets
  named = indexes_of(sets).filter(_ => rng.chance(0.4))
  var jumbled = named + named.filter(_ => rng.chance(0.5))
  rng.shuffle(edit jumbled)

  expect_right_model(sets, named, cases)
  for limit in rising_limits {
    (trimming, retired) = (union.trim(limit, named), plainly_retired(sets, named, limit))
    expect trimming == union.trim(limit, jumbled)
    expect undecided_in(trimming).filter(set => named.has(set)) == retired.undecided
    expect_rest_trimmed_alone(sets, trimming, named, retired, limit)
    expect_harmless(sets, trimming, named, limit, cases)
  }
}

test "retiring boxes agrees with their listed points" (small: List<SmallBox>, seed: Int) {
  var rng = random.new(seed)
  expect_right_retirements(boxes_of(small), every_point(), edit rng)
}

test "retiring assignments agrees with their listed members" (
  small: List<SmallAssignment>,
  seed: Int,
) {
  var rng = random.new(seed)
  expect_right_retirements(assignments_of(small), every_assignment(), edit rng)
}

test "retiring tangled sets agrees with their listed members" (seed: Int) {
  var rng = random.new(seed)
  expect_right_retirements(tangled_boxes(edit rng), tangled_points(), edit rng)
  expect_right_retirements(tangled_assignments(edit rng), rows_of(6), edit rng)
}

fn broad_and_halves() -> Union<Box> { intervals([(0, 19), (0, 9), (10, 19)]) }

test "a broad set is retired in favor of the sets inside it, but only if it's named" {
  union = broad_and_halves()
  trimming = union.trim(retire: [0])
  expect trimming.deleted == [0] and keeps_as_needed(union, trimming, [1, 2])
  expect union.trim().deleted == [1, 2]
}

test "a named set that's needed stays, and the sets inside it go" {
  union = intervals([(0, 19), (0, 9), (11, 19)])
  trimming = union.trim(retire: [0])
  expect trimming.deleted == [1, 2] and keeps_as_needed(union, trimming, [0])
}

test "the first of two equal sets can be retired, even with no steps" {
  union = intervals([(0, 9), (0, 9)])
  trimming = union.trim(each(0, default_work_limit), retire: [0])
  expect trimming.deleted == [0] and keeps_as_needed(union, trimming, [1])
}

test "sets can be named in any order, and more than once" {
  union = intervals([(0, 19), (0, 9), (10, 19), (100, 119), (100, 109), (110, 119), (2, 5)])
  trimming = union.trim(retire: [3, 0, 3])
  expect trimming == union.trim(retire: [0, 3])
  expect trimming.deleted == [0, 3, 6] and keeps_as_needed(union, trimming, [1, 2, 4, 5])
}

test "an assignment can be retired, and then the rest are trimmed without it" {
  union = Union([
    PartialAssignment(1000, [(0, true)]),
    PartialAssignment(1000, [(0, true), (1, true)]),
    PartialAssignment(1000, [(0, true), (1, false)]),
    PartialAssignment(1000, [(1, false)]),
  ])

  trimming = union.trim(retire: [0])
  expect trimming.deleted == [0, 2] and keeps_as_needed(union, trimming, [1, 3])
  expect union.trim().deleted == [1, 2]
}

test "a set can be retired in favor of 400 tiles" {
  union = tiled_square()
  trimming = union.trim(retire: [400])
  expect trimming.deleted == [400]
  expect keeps_as_needed(union, trimming, List.filled_by(400, tile => tile))
}

test "naming a set that doesn't exist is a mistake, even among sets that do" {
  sim.allow_panics(1)
  retire = each([3].list(), [-1].list(), [0, Int.max_value(), 1].list())
  expect tasks.isolated(() => broad_and_halves().trim(retire: retire)) fails tasks.StopReport { .. }
}

test "an empty union has no set to name" {
  sim.allow_panics(1)
  expect tasks.isolated(() => intervals([]).trim(retire: [0])) fails tasks.StopReport { .. }
}

test "of named sets that rely on each other, the later one is retired" {
  retire = each([0, 1], [1, 0])
  expect intervals([(0, 9), (0, 9)]).trim(retire: retire).deleted == [1]
  expect broad_and_halves().trim(retire: retire).deleted == [1, 2]
  expect intervals([(0, 9), (0, 19), (10, 19)]).trim(retire: retire).deleted == [1]
}

test "a named set that reaches the limit is undecided, and its replacements stay" {
  union = intervals([(0, 19), (0, 9), (10, 19), (2, 5), (100, 109)])
  settled = union.trim(retire: [0])
  expect settled.deleted == [0, 3] and keeps_as_needed(union, settled, [1, 2, 4])

  trimming = union.trim(0, retire: [0])
  expect trimming.deleted == [3] and undecided_in(trimming) == [0, 1, 2]
  expect trimming.kept[3] == Kept { set: 4, reason: :needed([100]) }
}

test "replacements with a gap stay too, until the limit lets the gap be found" {
  trimming = intervals([(0, 19), (0, 9), (11, 19)]).trim(0, retire: [0])
  expect trimming.deleted.is_empty() and undecided_in(trimming) == [0, 1, 2]
}

test "a set that overlaps an undecided named one is needed only for a member outside it" {
  broad = PartialAssignment(31, [(30, false)])
  hard = pigeonholes(5).map(set => PartialAssignment(31, set.fixed.map((at, value) => (at, value))))
  union = Union([broad].list() + hard)
  trimming = union.trim(30_000, retire: [0])
  expect trimming.deleted.is_empty() and undecided_in(trimming) == [0]
  expect trimming.kept[1..].all(each => each.reason is :needed(values) and values[30])
}

test "a named set that reaches the limit doesn't use up another's steps" {
  halves = [PartialAssignment(1, [(0, false)]), PartialAssignment(1, [(0, true)])]
  union =
    Union([PartialAssignment(1, [])].list() + halves + [PartialAssignment(30, [])] + pigeonholes(5))
  expect union.trim(1000, retire: [0, 3]).deleted.filter(index => index <= 3) == [0]
  expect union.trim(retire: [0, 3]).deleted == [0, 3]
}

test "a named set that's needed stays needed, though its second search reaches the limit" {
  union = Union([
    Box([(3, 4), (1, 4)]),
    Box([(3, 3), (1, 4)]),
    Box([(1, 4), (3, 6)]),
    Box([(1, 3), (1, 4)]),
    Box([(0, 2), (2, 4)]),
  ])

  (unnamed, named) = (union.trim(15), union.trim(15, retire: [0]))
  expect unnamed.deleted == [1] and named.deleted == [1]
  expect unnamed.kept.map(each => each.reason)
    == [:undecided, :needed([1, 5]), :needed([1, 1]), :needed([0, 2])]
  expect named.kept.map(each => each.reason)
    == [:needed([4, 1]), :needed([1, 5]), :needed([1, 1]), :needed([0, 2])]
}

test "a named set can be retired on account of another that's undecided" {
  union = intervals([(0, 19), (0, 9), (10, 19), (5, 14)])
  hurried = union.trim(0, retire: [0, 3])
  expect hurried.deleted == [3] and undecided_in(hurried) == [0, 1, 2]
  expect union.trim(retire: [0, 3]) == Trimming {
    deleted: [0, 3],
    kept: [Kept { set: 1, reason: :needed([0]) }, Kept { set: 2, reason: :needed([10]) }],
  }
}
