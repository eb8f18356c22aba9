import random { Rng }
import sim
import tasks
import ./assignments { PartialAssignment }
import ./boxes { Box }
import ./helpers { Few, assignment_of, box_of, pigeonholes }
import ./exact/comparing { Comparison, Difference }
import ./exact/trimming { Kept, Trimming }
import ./overlap { BoxLike, Union, Verdict, WorkLimit, default_work_limit }

fn intervals(ranges: [(Int, Int)]) -> Union<Box> { Union(ranges.map(range => Box([range]))) }

const every_int = (Int.min_value(), Int.max_value())

// Together these have every point of three axes but [7, 7, 7].
fn all_but_sevens() -> List<Box> {
  List.filled_by(6, at => {
    var sides = [every_int; 3]
    sides[at / 2] = if at % 2 == 0 { (Int.min_value(), 6) } else { (8, Int.max_value()) }
    Box(sides)
  })
}

const every_address = (0, 4_294_967_295)

fn port_rules() -> Union<Box> {
  Union([(0, 65_535), (0, 21), (23, 65_535)].map(ports => Box([every_address, ports])))
}

fn five_intervals() -> Union<Box> { intervals([(0, 9), (10, 19), (5, 14), (0, 4), (15, 19)]) }

// Each says that one of three variables is true and another is false.
fn six_pairs() -> Union<PartialAssignment> {
  pairs = [(0, 1), (1, 2), (2, 0), (1, 0), (2, 1), (0, 2)]
  Union(pairs.map(((yes, no)) => PartialAssignment(1000, [(yes, true), (no, false)])))
}

fn copies_and_a_square() -> Union<Box> {
  Union([Box([(0, 9)]), Box([(0, 9)]), Box([(0, 9), (0, 9)])])
}

// Sets 0 to 399 tile a square, row by row. Set 400 is all of it but its rim.
fn tiled_square() -> Union<Box> {
  tiles = List.filled_by(400, tile => {
    Box([tile / 20, tile % 20].map(at => (at * 1_000_000, at * 1_000_000 + 999_999)))
  })

  Union(tiles + [Box([(1, 19_999_998); 2])])
}

fn is_inner_tile(tile: Int) -> Bool { 0 < tile / 20 < 19 and 0 < tile % 20 < 19 }

// Generated unions are small enough to list every case. A few of their sets are shorter.
data SmallBox { ends: [(Few, Few); 2], kind: Few }
data SmallAssignment { fixed: Map<Few, Bool>, kind: Few }

fn boxes_of(small: [SmallBox]) -> Union<Box> {
  Union(small.map(box => box_of(if box.kind == 3 { box.ends[..1] } else { box.ends[..] })))
}

fn assignments_of(small: [SmallAssignment]) -> Union<PartialAssignment> {
  Union(small.map(set => {
    if set.kind == 3 {
      PartialAssignment(1, [(0, set.fixed.has(0))])
    } else {
      assignment_of(set.fixed)
    }
  }))
}

// Generated lists often nest, which needs no search. These mostly cover each other only in groups.
fn tangled_boxes(edit rng: Rng) -> Union<Box> {
  Union(List.filled_by(16, _ => Box(List.filled_by(3, _ => {
    low = rng.below(3)
    (low, low + rng.between(1, 2))
  }))))
}

fn tangled_assignments(edit rng: Rng) -> Union<PartialAssignment> {
  Union(List.filled_by(20, _ => {
    variables = rng.sample([0, 1, 2, 3, 4, 5], 3)
    PartialAssignment(6, variables.map(variable => (variable, rng.chance(0.5))))
  }))
}

fn tangled_points() -> List<List<Int>> {
  List.filled_by(125, cell => [cell % 5, cell / 5 % 5, cell / 25].list())
}

fn every_point() -> List<List<Int>> {
  List.filled_by(4, x => [x].list()) + List.filled_by(16, cell => [cell % 4, cell / 4].list())
}

fn rows_of(variable_count: Size) -> List<List<Bool>> {
  List.filled_by(1 << variable_count, row => {
    List.filled_by(variable_count, variable => (row >> variable) % 2 == 1)
  })
}

fn every_assignment() -> List<List<Bool>> { rows_of(1) + rows_of(4) }

// These run from too few steps for any split to enough for all of them.
const rising_limits: List<WorkLimit> = [0, 3, 10, 30, 100, 300, default_work_limit]

fn is_in_any<S: BoxLike>(sets: [S], member: S.Member) -> Bool { sets.any(set => set.has(member)) }

fn is_inside<S: BoxLike>(set: S, other: S, cases: [S.Member]) -> Bool {
  cases.all(case => not set.has(case) or other.has(case))
}

fn is_inside_one<S: BoxLike>(set: S, others: [S], cases: [S.Member]) -> Bool {
  others.any(other => is_inside(set, other, cases))
}

fn is_covered<S: BoxLike>(sets: [S], index: Int, by: [Int], cases: [S.Member]) -> Bool {
  cases.all(case => not sets[index].has(case) or by.any(other => sets[other].has(case)))
}

// Whether, of the sets at `among`, just this one has the member.
fn alone_has<S: BoxLike>(sets: [S], index: Int, among: [Int], member: S.Member) -> Bool {
  among.filter(other => sets[other].has(member)) == [index]
}

fn indexes_of<S>(sets: [S]) -> List<Int> { List.filled_by(sets.size, index => index) }

fn kept_in<Member>(trimming: Trimming<Member>) -> List<Int> { trimming.kept.map(each => each.set) }

fn undecided_in<Member>(trimming: Trimming<Member>) -> List<Int> {
  trimming.kept.filter_map(each => if each.reason is :undecided { each.set } else { none })
}

// Whether each set that's kept as needed has a member that no other kept set has.
fn has_true_members<S: BoxLike>(sets: [S], trimming: Trimming<S.Member>) -> Bool {
  kept = kept_in(trimming)
  trimming.kept.all(each => match each.reason {
    :needed(member) => alone_has(sets, each.set, kept, member)
    :undecided => true
  })
}

// Whether just these sets are kept, and all are truly needed.
fn keeps_as_needed<S: BoxLike>(union: Union<S>, trimming: Trimming<S.Member>, kept: [Int]) -> Bool {
  kept_in(trimming) == kept
    and undecided_in(trimming).is_empty()
    and has_true_members(union.sets, trimming)
}

fn expect_right_verdicts<S: BoxLike>(union: Union<S>, cases: [S.Member]) {
  sets = union.sets
  is_nested = List.filled_by(sets.size, index => {
    is_inside_one(sets[index], sets[..index], cases)
      or is_inside_one(sets[index], sets[index + 1..], cases)
  })

  var must_decide = copy is_nested
  for limit in rising_limits {
    verdicts = union.verdicts(limit)
    expect verdicts.size == sets.size
    for index, verdict in verdicts {
      match verdict {
        :needed(member) => expect alone_has(sets, index, indexes_of(sets), member)
        :covered(by) => {
          expect by.is_sorted() and not by.has(index) and is_covered(sets, index, by, cases)
          expect (by.size == 1) == is_nested[index]
          for at in 0..by.size {
            expect not is_covered(sets, index, by[..at] + by[at + 1..], cases)
          }
        }
        :undecided => expect not must_decide[index] and limit < default_work_limit
      }

      must_decide[index] = verdict is not :undecided
    }
  }
}

test "the verdicts on boxes agree with their listed points" (small: List<SmallBox>) {
  expect_right_verdicts(boxes_of(small), every_point())
}

test "the verdicts on assignments agree with their listed members" (small: List<SmallAssignment>) {
  expect_right_verdicts(assignments_of(small), every_assignment())
}

test "the verdicts on tangled sets agree with their listed members" (seed: Int) {
  var rng = random.new(seed)
  expect_right_verdicts(tangled_boxes(edit rng), tangled_points())
  expect_right_verdicts(tangled_assignments(edit rng), rows_of(6))
}

test "a rule for all ports is needed for the one port that the others leave out" {
  verdicts = port_rules().verdicts()
  expect verdicts[0] is :needed([address, 22]) and 0 <= address <= 4_294_967_295
  expect verdicts[1..] == [:covered([0]), :covered([0])]
  expect port_rules().verdicts(0)[1..] == [:covered([0]), :covered([0])]
}

test "sets can cover each other" {
  expect five_intervals().verdicts()
    == [:covered([2, 3]), :covered([2, 4]), :covered([0, 1]), :covered([0]), :covered([1])]
}

test "assignments can be covered though none is redundant" {
  expect six_pairs().redundant_sets().is_empty()
  expect six_pairs().verdicts() == [[4, 5], [3, 5], [3, 4], [1, 2], [0, 2], [0, 1]].map(
    by => Verdict<List<Bool>>.covered(by.list())
  )
}

test "equal sets cover each other, and a set of another length is needed" {
  union = copies_and_a_square()
  verdicts = union.verdicts()
  expect verdicts[..2] == [:covered([1]), :covered([0])]
  expect verdicts[2] is :needed(point) and union.sets[2].has(point)
}

test "a set is needed for one point among 2^192" {
  expect Union([Box([every_int; 3])].list() + all_but_sevens()).verdicts()[0] == :needed([7, 7, 7])
}

test "a verdict can name 400 sets" {
  union = tiled_square()
  verdicts = union.verdicts()
  expect verdicts[400] == :covered(List.filled_by(400, tile => tile))
  for tile in 0..400 {
    if is_inner_tile(tile) {
      expect verdicts[tile] == :covered([400])
    } else {
      expect verdicts[tile] is :needed(point)
        and alone_has(union.sets, tile, indexes_of(union.sets), point)
    }
  }
}

test "a set with no axes has one member" {
  expect Union([Box([])]).verdicts(0) == [:needed([])]
  expect Union([Box([]), Box([])]).verdicts(0) == [:covered([1]), :covered([0])]
  expect intervals([]).verdicts().is_empty()
}

// Whether another set has all of this one's cases, and has more or is listed earlier.
fn is_plainly_redundant<S: BoxLike>(sets: [S], index: Int, cases: [S.Member]) -> Bool {
  is_inside_one(sets[index], sets[..index], cases) or sets.any(other => {
    is_inside(sets[index], other, cases) and not is_inside(other, sets[index], cases)
  })
}

// Tries sets from last to first, and deletes each whose cases are all in the others still there.
fn left_after_deleting<S: BoxLike>(
  sets: [S],
  tried: [Int],
  among: [Int],
  cases: [S.Member],
) -> List<Int> {
  var left = copy among
  for set in tried.reversed() {
    others = left.filter(index => index != set)
    if is_covered(sets, set, others, cases) { left = others }
  }

  left
}

// Trims the slow way, by listing every case. It keeps the sets that were undecided.
fn plainly_kept<S: BoxLike>(sets: [S], undecided: [Int], cases: [S.Member]) -> List<Int> {
  outermost = indexes_of(sets).filter(index => not is_plainly_redundant(sets, index, cases))
  left_after_deleting(sets, outermost.filter(index => not undecided.has(index)), outermost, cases)
}

// What a planner relies on at any limit, however trimming goes about it.
fn expect_harmless<S: BoxLike>(
  sets: [S],
  trimming: Trimming<S.Member>,
  named: [Int],
  limit: WorkLimit,
  cases: [S.Member],
) {
  (kept, undecided) = (kept_in(trimming), undecided_in(trimming))
  expect trimming.deleted == indexes_of(sets).filter(index => not kept.has(index))
  expect has_true_members(sets, trimming)
  expect limit < default_work_limit or undecided.is_empty()

  // No case is lost, and no unnamed set goes on account of a named one that's undecided.
  reliable = kept.filter(index => not (named.has(index) and undecided.has(index)))
  for set in trimming.deleted {
    expect is_covered(sets, set, if named.has(set) { kept } else { reliable }, cases)
  }

  // No named set is called needed where the unnamed ones do its job.
  unnamed = indexes_of(sets).filter(index => not named.has(index))
  for set in named.filter(index => kept.has(index)) {
    expect not unnamed.any(other => sets[set].is_inside(sets[other]))
    expect undecided.has(set) or not is_covered(sets, set, unnamed, cases)
  }
}

fn expect_right_trimmings<S: BoxLike>(union: Union<S>, cases: [S.Member]) {
  sets = union.sets
  expect union.redundant_sets().map(found => found.set)
    == indexes_of(sets).filter(index => is_plainly_redundant(sets, index, cases))
  for limit in rising_limits {
    trimming = union.trim(limit)
    expect kept_in(trimming) == plainly_kept(sets, undecided_in(trimming), cases)
    expect_harmless(sets, trimming, [], limit, cases)
  }
}

test "trimming boxes agrees with their listed points" (small: List<SmallBox>) {
  expect_right_trimmings(boxes_of(small), every_point())
}

test "trimming assignments agrees with their listed members" (small: List<SmallAssignment>) {
  expect_right_trimmings(assignments_of(small), every_assignment())
}

test "trimming tangled sets agrees with their listed members" (seed: Int) {
  var rng = random.new(seed)
  expect_right_trimmings(tangled_boxes(edit rng), tangled_points())
  expect_right_trimmings(tangled_assignments(edit rng), rows_of(6))
}

expect port_rules().trim().deleted == [1, 2]
expect six_pairs().trim().deleted == [3, 4, 5]
expect copies_and_a_square().trim().deleted == [1]
expect intervals([]).trim() == Trimming { deleted: [], kept: [] }

test "trimming keeps enough of the sets that cover each other" {
  trimming = five_intervals().trim()
  expect trimming.deleted == [2, 3, 4] and kept_in(trimming) == [0, 1]
  expect trimming.kept[0].reason is :needed([x]) and 0 <= x <= 9
  expect trimming.kept[1].reason is :needed([x]) and 10 <= x <= 19
}

test "trimming with no steps deletes the redundant sets, and keeps those that it can't settle" {
  trimming = five_intervals().trim(0)
  expect trimming.deleted == [3, 4]
  expect trimming.kept.map(each => each.reason) == [:needed([0]), :undecided, :undecided]
}

test "trimming deletes the redundant tiles first, so the set that they covered is kept" {
  union = tiled_square()
  trimming = union.trim()
  expect trimming.deleted == List.filled_by(400, tile => tile).filter(is_inner_tile)
  expect trimming.kept.last() is some(Kept { set: 400, reason: :needed(point) })
    and alone_has(union.sets, 400, kept_in(trimming), point)
}

// Trims a union of just the sets at `left`, and lists what it keeps by the whole list's indexes.
fn kept_alone<S: BoxLike + Copy of Copy>(
  sets: [S],
  left: [Int],
  limit: WorkLimit,
) -> List<Kept<S.Member>> {
  Union(left.map(index => sets[index]))
    .trim(limit).kept
    .map(each => Kept { set: left[each.set], reason: each.reason })
}

// What only this set has, as far as comparing it with the others can tell at this limit.
fn lost_without<S: BoxLike + Copy>(
  set: Int,
  among: [Int],
  sets: [S],
  limit: WorkLimit,
) -> Difference<S.Member> {
  others = among.filter(index => index != set).map(index => sets[index])
  Union([sets[set]]).compare(Union(others), limit).only_here
}

// The named sets that retiring leaves undecided, and the `rest` that it leaves. Both ascend.
data Retirement { undecided: List<Int>, rest: List<Int> }

// Retires the slow way. A named set goes at just the limits where comparing it with the others
// finds nothing, and is undecided at just those where that is.
fn plainly_retired<S: BoxLike + Copy>(sets: [S], named: [Int], limit: WorkLimit) -> Retirement {
  var left = indexes_of(sets), undecided = List<Int>()
  for set in named.reversed() {
    match lost_without(set, left, sets, limit) {
      :nothing => left.retain(index => index != set)
      :undecided => undecided.insert(0, set)
      :member(_) => {}
    }
  }

  Retirement { rest: left.filter(index => not undecided.has(index)), undecided }
}

// With enough steps, the model retires just the sets that the listed cases say it should.
fn expect_right_model<S: BoxLike + Copy>(sets: [S], named: [Int], cases: [S.Member]) {
  expect plainly_retired(sets, named, default_work_limit).rest
    == left_after_deleting(sets, named, indexes_of(sets), cases)
}

// The other sets are trimmed as a union of them alone would be.
fn expect_rest_trimmed_alone<S: BoxLike + Copy of Equal + Copy>(
  sets: [S],
  trimming: Trimming<S.Member>,
  named: [Int],
  retired: Retirement,
  limit: WorkLimit,
) {
  (kept, alone) = (kept_in(trimming), kept_alone(sets, retired.rest, limit))
  expect kept == (alone.map(each => each.set) + retired.undecided).sorted()

  // A reason only changes if an undecided named set has its member, or the set itself is named.
  for each in alone {
    match each.reason {
      :needed(member) if retired.undecided.any(index => sets[index].has(member)) => {
        is_needed = named.has(each.set) or lost_without(each.set, kept, sets, limit) is :member(_)
        expect undecided_in(trimming).has(each.set) != is_needed
      }
      :undecided if named.has(each.set) => {}
      else => expect trimming.kept.has(each)
    }
  }
}

fn expect_right_retirements<S: BoxLike + Copy of Equal + Copy>(
  union: Union<S>,
  cases: [S.Member],
  edit rng: Rng,
) {
  sets = union.sets
  named = indexes_of(sets).filter(_ => rng.chance(0.4))
  var jumbled = named + named.filter(_ => rng.chance(0.5))
  rng.shuffle(edit jumbled)

  expect_right_model(sets, named, cases)
  for limit in rising_limits {
    (trimming, retired) = (union.trim(limit, named), plainly_retired(sets, named, limit))
    expect trimming == union.trim(limit, jumbled)
    expect undecided_in(trimming).filter(set => named.has(set)) == retired.undecided
    expect_rest_trimmed_alone(sets, trimming, named, retired, limit)
    expect_harmless(sets, trimming, named, limit, cases)
  }
}

test "retiring boxes agrees with their listed points" (small: List<SmallBox>, seed: Int) {
  var rng = random.new(seed)
  expect_right_retirements(boxes_of(small), every_point(), edit rng)
}

test "retiring assignments agrees with their listed members" (
  small: List<SmallAssignment>,
  seed: Int,
) {
  var rng = random.new(seed)
  expect_right_retirements(assignments_of(small), every_assignment(), edit rng)
}

test "retiring tangled sets agrees with their listed members" (seed: Int) {
  var rng = random.new(seed)
  expect_right_retirements(tangled_boxes(edit rng), tangled_points(), edit rng)
  expect_right_retirements(tangled_assignments(edit rng), rows_of(6), edit rng)
}

fn broad_and_halves() -> Union<Box> { intervals([(0, 19), (0, 9), (10, 19)]) }

test "a broad set is retired in favor of the sets inside it, but only if it's named" {
  union = broad_and_halves()
  trimming = union.trim(retire: [0])
  expect trimming.deleted == [0] and keeps_as_needed(union, trimming, [1, 2])
  expect union.trim().deleted == [1, 2]
}

test "a named set that's needed stays, and the sets inside it go" {
  union = intervals([(0, 19), (0, 9), (11, 19)])
  trimming = union.trim(retire: [0])
  expect trimming.deleted == [1, 2] and keeps_as_needed(union, trimming, [0])
}

test "the first of two equal sets can be retired, even with no steps" {
  union = intervals([(0, 9), (0, 9)])
  trimming = union.trim(each(0, default_work_limit), retire: [0])
  expect trimming.deleted == [0] and keeps_as_needed(union, trimming, [1])
}

test "sets can be named in any order, and more than once" {
  union = intervals([(0, 19), (0, 9), (10, 19), (100, 119), (100, 109), (110, 119), (2, 5)])
  trimming = union.trim(retire: [3, 0, 3])
  expect trimming == union.trim(retire: [0, 3])
  expect trimming.deleted == [0, 3, 6] and keeps_as_needed(union, trimming, [1, 2, 4, 5])
}

test "an assignment can be retired, and then the rest are trimmed without it" {
  union = Union([
    PartialAssignment(1000, [(0, true)]),
    PartialAssignment(1000, [(0, true), (1, true)]),
    PartialAssignment(1000, [(0, true), (1, false)]),
    PartialAssignment(1000, [(1, false)]),
  ])

  trimming = union.trim(retire: [0])
  expect trimming.deleted == [0, 2] and keeps_as_needed(union, trimming, [1, 3])
  expect union.trim().deleted == [1, 2]
}

test "a set can be retired in favor of 400 tiles" {
  union = tiled_square()
  trimming = union.trim(retire: [400])
  expect trimming.deleted == [400]
  expect keeps_as_needed(union, trimming, List.filled_by(400, tile => tile))
}

test "naming a set that doesn't exist is a mistake, even among sets that do" {
  sim.allow_panics(1)
  retire = each([3].list(), [-1].list(), [0, Int.max_value(), 1].list())
  expect tasks.isolated(() => broad_and_halves().trim(retire: retire)) fails tasks.StopReport { .. }
}

test "an empty union has no set to name" {
  sim.allow_panics(1)
  expect tasks.isolated(() => intervals([]).trim(retire: [0])) fails tasks.StopReport { .. }
}

test "of named sets that rely on each other, the later one is retired" {
  retire = each([0, 1], [1, 0])
  expect intervals([(0, 9), (0, 9)]).trim(retire: retire).deleted == [1]
  expect broad_and_halves().trim(retire: retire).deleted == [1, 2]
  expect intervals([(0, 9), (0, 19), (10, 19)]).trim(retire: retire).deleted == [1]
}

test "a named set that reaches the limit is undecided, and its replacements stay" {
  union = intervals([(0, 19), (0, 9), (10, 19), (2, 5), (100, 109)])
  settled = union.trim(retire: [0])
  expect settled.deleted == [0, 3] and keeps_as_needed(union, settled, [1, 2, 4])

  trimming = union.trim(0, retire: [0])
  expect trimming.deleted == [3] and undecided_in(trimming) == [0, 1, 2]
  expect trimming.kept[3] == Kept { set: 4, reason: :needed([100]) }
}

test "replacements with a gap stay too, until the limit lets the gap be found" {
  trimming = intervals([(0, 19), (0, 9), (11, 19)]).trim(0, retire: [0])
  expect trimming.deleted.is_empty() and undecided_in(trimming) == [0, 1, 2]
}

test "a set that overlaps an undecided named one is needed only for a member outside it" {
  broad = PartialAssignment(31, [(30, false)])
  hard = pigeonholes(5).map(set => PartialAssignment(31, set.fixed.map((at, value) => (at, value))))
  union = Union([broad].list() + hard)
  trimming = union.trim(30_000, retire: [0])
  expect trimming.deleted.is_empty() and undecided_in(trimming) == [0]
  expect trimming.kept[1..].all(each => each.reason is :needed(values) and values[30])
}

test "a named set that reaches the limit doesn't use up another's steps" {
  halves = [PartialAssignment(1, [(0, false)]), PartialAssignment(1, [(0, true)])]
  union =
    Union([PartialAssignment(1, [])].list() + halves + [PartialAssignment(30, [])] + pigeonholes(5))
  expect union.trim(1000, retire: [0, 3]).deleted.filter(index => index <= 3) == [0]
  expect union.trim(retire: [0, 3]).deleted == [0, 3]
}

fn expect_right_comparisons<S: BoxLike of Equal>(
  here: Union<S>,
  there: Union<S>,
  cases: [S.Member],
) {
  var must_decide = here.sets.all(set => is_inside_one(set, there.sets, cases))
  for limit in rising_limits {
    comparison = here.compare(there, limit)
    difference = comparison.only_here
    expect difference == there.compare(here, limit).only_there
    match difference {
      :member(member) => expect is_in_any(here.sets, member) and not is_in_any(there.sets, member)
      :nothing =>
        expect cases.all(case => not is_in_any(here.sets, case) or is_in_any(there.sets, case))
      :undecided => expect not must_decide and limit < default_work_limit
    }

    must_decide = difference is not :undecided
  }
}

test "comparing boxes agrees with their listed points" (
  here: List<SmallBox>,
  there: List<SmallBox>,
) {
  expect_right_comparisons(boxes_of(here), boxes_of(there), every_point())
}

test "comparing assignments agrees with their listed members" (
  here: List<SmallAssignment>,
  there: List<SmallAssignment>,
) {
  expect_right_comparisons(assignments_of(here), assignments_of(there), every_assignment())
}

test "comparing tangled sets agrees with their listed members" (seed: Int) {
  var rng = random.new(seed)
  expect_right_comparisons(tangled_boxes(edit rng), tangled_boxes(edit rng), tangled_points())
  expect_right_comparisons(tangled_assignments(edit rng), tangled_assignments(edit rng), rows_of(6))
}

test "a comparison finds one point among 2^192" {
  expect Union([Box([every_int; 3])]).compare(Union(all_but_sevens()))
    == Comparison { only_here: :member([7, 7, 7]), only_there: :nothing }
}

test "a comparison answers for each direction" {
  union = intervals([(0, 9), (10, 19)])
  expect union.compare(intervals([(0, 19)]))
    == Comparison { only_here: :nothing, only_there: :nothing }
  expect union.compare(intervals([(0, 8), (10, 20)]))
    == Comparison { only_here: :member([9]), only_there: :member([20]) }
}

test "an empty union has nothing that another lacks" {
  comparison = intervals([(0, 9), (10, 19)]).compare(intervals([]))
  expect comparison.only_here is :member([x]) and 0 <= x <= 19
  expect comparison.only_there == :nothing
  expect intervals([]).compare(intervals([]), 0)
    == Comparison { only_here: :nothing, only_there: :nothing }
}

test "a comparison that's too hard is undecided, until the limit is raised" {
  (hard, everything) = (Union(pigeonholes(5)), Union([PartialAssignment(30, [])]))
  expect hard.compare(everything, 1000)
    == Comparison { only_here: :nothing, only_there: :undecided }
  expect hard.compare(everything, Int.max_value()).only_there == :nothing
}

test "an undecided set doesn't hide the difference that a later one shows, or use up its steps" {
  here = Union([PartialAssignment(156, []), PartialAssignment(2, [])])
  there =
    Union(pigeonholes(12) + [PartialAssignment(2, [(0, false)]), PartialAssignment(2, [(1, true)])])
  expect here.compare(there, 10_000).only_here == :member([true, false])
}

test "a set is needed for the same member, however another's pairs are written" {
  limit = each(0, default_work_limit)
  pairs = each([(1, false), (0, false)].list(), [(1, false), (0, false), (1, false)].list())
  plain = Union([PartialAssignment(2, []), PartialAssignment(2, [(0, false), (1, false)])])
  twin = Union([PartialAssignment(2, []), PartialAssignment(2, pairs)])
  expect twin.verdicts(limit) == plain.verdicts(limit)
  expect twin.trim(limit) == plain.trim(limit)
}

// Makes equal sets from shuffled pairs, some of which are repeated.
fn rewritten(union: Union<PartialAssignment>, edit rng: Rng) -> Union<PartialAssignment> {
  Union(union.sets.map(set => {
    var pairs = set.fixed.map((variable, value) => (variable, value))
    pairs.append(pairs.filter(_ => rng.chance(0.3)))
    rng.shuffle(edit pairs)
    PartialAssignment(set.variable_count, pairs)
  }))
}

test "equal unions get identical answers at every limit" (small: List<SmallAssignment>, seed: Int) {
  var rng = random.new(seed)
  for union in [assignments_of(small), tangled_assignments(edit rng)] {
    other = tangled_assignments(edit rng)
    (twin, other_twin) = (rewritten(union, edit rng), rewritten(other, edit rng))
    named = indexes_of(union.sets).filter(_ => rng.chance(0.3))
    expect twin.sets == union.sets
    for limit in rising_limits {
      expect twin.verdicts(limit) == union.verdicts(limit)
      expect twin.trim(limit, named) == union.trim(limit, named)
      expect twin.compare(other_twin, limit) == union.compare(other, limit)
    }
  }
}

// The answers on the path to each leaf of a tree, from the first question down. It asks variable 0
// first, and after variable v it asks 2v + 1 if v is false, and 2v + 2 if it's true.
fn tree_paths(depth: Size) -> List<List<(Int, Bool)>> {
  List.filled_by(1 << depth, leaf => {
    List.filled_by(depth, level => {
      node = ((1 << depth) + leaf) >> (depth - 1 - level)
      (node / 2 - 1, node % 2 == 1)
    })
  })
}

fn one_to(last: Size) -> List<Int> { List.filled_by(last, at => at + 1) }

test "a set is retired for the leaves of a tree, whichever way their pairs are written" {
  paths = [List<(Int, Bool)>()].list() + tree_paths(5)
  down = Union(paths.map(path => PartialAssignment(31, path)))
  up = Union(paths.map(path => PartialAssignment(31, path.reversed())))
  trimming = up.trim(retire: [0])
  expect trimming.deleted == [0] and keeps_as_needed(up, trimming, one_to(32))
  expect up.verdicts()[0] == :covered(one_to(32))
  expect down.trim(retire: [0]) == trimming and down.verdicts() == up.verdicts()
}

test "a box is retired for the leaves of a tree, whichever way the axes are numbered" {
  is_mirrored = each(false, true)
  union = Union(([List<(Int, Bool)>()].list() + tree_paths(5)).map(path => {
    var ranges = [(0, 99); 31]
    for (variable, value) in path {
      ranges[if is_mirrored { 30 - variable } else { variable }] = if value {
        (50, 99)
      } else {
        (0, 49)
      }
    }

    Box(ranges)
  }))

  trimming = union.trim(retire: [0])
  expect trimming.deleted == [0] and keeps_as_needed(union, trimming, one_to(32))
}

// The leaves of a tree in which variable v has the number `numbers[v]`.
fn renumbered_tree(numbers: [Int]) -> List<PartialAssignment> {
  tree_paths(7).map(path => {
    PartialAssignment(254, path.reversed().map(((variable, value)) => (numbers[variable], value)))
  })
}

test "two trees on different variables are compared, however those are numbered" {
  var numbers = List.filled_by(254, variable => variable), rng = random.new(1)
  if each(false, true) { rng.shuffle(edit numbers) }
  (here, there) = (Union(renumbered_tree(numbers[..127])), renumbered_tree(numbers[127..]))
  expect here.compare(Union(there)) == Comparison { only_here: :nothing, only_there: :nothing }

  comparison = here.compare(Union(there[..127]))
  expect comparison.only_there == :nothing
  expect comparison.only_here is :member(values)
    and [127, 129, 133, 141, 157, 189, 253].all(variable => values[numbers[variable]])
}

test "each set that's compared gets the whole limit" {
  here = each(intervals([(0, 9), (0, 9), (0, 9), (0, 19)]), intervals([(0, 19)]))
  there = intervals([(0, 9), (10, 19)])
  expect here.compare(there, 7) == Comparison { only_here: :nothing, only_there: :nothing }
  expect here.compare(there, 6) == Comparison { only_here: :undecided, only_there: :nothing }
}

test "a named set that's needed stays needed, though its second search reaches the limit" {
  union = Union([
    Box([(3, 4), (1, 4)]),
    Box([(3, 3), (1, 4)]),
    Box([(1, 4), (3, 6)]),
    Box([(1, 3), (1, 4)]),
    Box([(0, 2), (2, 4)]),
  ])

  (unnamed, named) = (union.trim(15), union.trim(15, retire: [0]))
  expect unnamed.deleted == [1] and named.deleted == [1]
  expect unnamed.kept.map(each => each.reason)
    == [:undecided, :needed([1, 5]), :needed([1, 1]), :needed([0, 2])]
  expect named.kept.map(each => each.reason)
    == [:needed([4, 1]), :needed([1, 5]), :needed([1, 1]), :needed([0, 2])]
}

test "a named set can be retired on account of another that's undecided" {
  union = intervals([(0, 19), (0, 9), (10, 19), (5, 14)])
  hurried = union.trim(0, retire: [0, 3])
  expect hurried.deleted == [3] and undecided_in(hurried) == [0, 1, 2]
  expect union.trim(retire: [0, 3]) == Trimming {
    deleted: [0, 3],
    kept: [Kept { set: 1, reason: :needed([0]) }, Kept { set: 2, reason: :needed([10]) }],
  }
}

test "a square is compared with its pieces in few steps, by splitting at their seams" {
  pieces = Union([
    Box([(1, 3), (0, 8)]),
    Box([(4, 9), (1, 9)]),
    Box([(0, 3), (9, 9)]),
    Box([(0, 0), (0, 8)]),
    Box([(4, 9), (0, 0)]),
  ])

  expect Union([Box([(0, 9), (0, 9)])]).compare(pieces, 100)
    == Comparison { only_here: :nothing, only_there: :nothing }
}
