import random
import sim
import tasks
import ./assignments { PartialAssignment }
import ./boxes { Box }
import ./helpers { Below, chance_of_fluke, int, is_plausible, is_uniform, nat, ratio }

// A set of the caller's own, which is small enough to list, and may be empty.
data Listed { members: List<Int> }

Listed is Drawable {
  Member = Int

  fn size(self) -> Nat { nat(@members.size) }
  fn draw(self, edit rng: Rng) -> Int { @members[rng.below(@members.size)] }
  fn has(self, member: Int) -> Bool { @members.has(member) }
}

fn union_of(lists: [List<Int>]) -> Union<Listed> { Union(lists.map(members => Listed { members })) }

fn listed(sets: [Set<Below<12>>]) -> List<List<Int>> {
  sets.map(set => set.map(member => Int(member)))
}

// The plain way to find a union.
fn all_members(lists: [List<Int>]) -> Set<Int> { Set.of(lists.flat_map(members => copy members)) }

fn drawn<S: Drawable>(union: Union<S>, count: Int) -> List<S.Member> {
  var rng = random.new(1)
  List.filled_by(count, _ => union.draw(edit rng) else panic("the union is empty"))
}

fn frequencies<T: Key + Copy + Owned>(draws: [T]) -> List<Int> {
  var counts = Map<T, Int>()
  for draw in draws { counts.increment(draw) }
  counts.values()
}

test "there's a draw unless every set is empty, and it's in a set" (
  sets: List<Set<Below<12>>>,
  seed: Int,
) {
  var rng = random.new(seed)
  members = all_members(listed(sets))
  match union_of(listed(sets)).draw(edit rng) {
    some(member) => expect members.has(member)
    none => expect members.is_empty()
  }
}

fn asks_plainly<S: Drawable>(_index: Int, set: S, member: S.Member) -> Bool { set.has(member) }

test "each member is credited to exactly one of its sets" (sets: List<Set<Below<12>>>) {
  union = union_of(listed(sets))
  var credited = List<Int>()
  for rank, index in union.ranking.order {
    credited.append(
      union.sets[index].members.filter(member => union.is_credited_to(rank, member, asks_plainly))
    )
  }

  expect credited.sorted() == all_members(listed(sets)).keys().sorted()
}

test "a member of many sets is drawn no more often than a member of one" {
  union = union_of([[0], [0, 1], [], [0, 1, 2, 3, 4], [0, 5], [0, 5], [6], [0]])
  expect is_uniform(frequencies(drawn(union, 14_000)), 7)
}

// The 300 members below 0, which every Petal shares, and one of its own.
data Petal { own: Size }

Petal is Drawable {
  Member = Int

  fn size(self) -> Nat { nat(301) }
  fn has(self, member: Int) -> Bool { -300 <= member < 0 or member == @own }

  fn draw(self, edit rng: Rng) -> Int {
    member = rng.between(-300, 0)
    if member == 0 { @own } else { member }
  }
}

// The shared members are half of this union, and only one try in 150 is accepted.
fn flower() -> Union<Petal> { Union(List.filled_by(300, own => Petal { own })) }

test "a member of hundreds of sets has no advantage, though a draw takes hundreds of tries" {
  expect is_plausible(drawn(flower(), 1000).count(member => member < 0), 1000, 0.5)
}

test "overlapping boxes are drawn uniformly" {
  union = Union([Box([(0, 2), (0, 2)]), Box([(1, 3), (1, 3)]), Box([(2, 2), (0, 4)])])
  expect is_uniform(frequencies(drawn(union, 15_000)), 15)
}

test "a seed always gives the same draws" {
  expect drawn(Union([Box([(0, 9)]), Box([(5, 14)])]), 6) == [[5], [6], [8], [9], [8], [4]]
}

test "boxes of different dimensions share no points" {
  union = Union([Box([(0, 1)]), Box([(0, 1), (0, 1)])])
  expect is_uniform(frequencies(drawn(union, 6000)), 6)
}

test "the overlap of two huge sets gets only its share of the draws" {
  union = Union([PartialAssignment(1100, [(0, true)]), PartialAssignment(1100, [(1099, true)])])
  draws = drawn(union, 3000)
  expect draws.all(values => values[0] or values[1099])
  expect is_plausible(draws.count(values => values[0] and values[1099]), 3000, 1.0 / 3.0)
}

test "a set of the caller's own can draw evenly with random_below" {
  var rng = random.new(1)
  numbers = List.filled_by(6000, _ => int(random_below(nat(6), edit rng)))
  expect numbers.max() == 5 and is_uniform(frequencies(numbers), 6)
}

// With a risk this low, a test that fails has found a bug and not bad luck.
const rough = Accuracy { error: 0.2, risk: 1e-12 }

test "the size estimate is close, and between the largest set and the sum" (
  sets: List<Set<Below<12>>>,
  seed: Int,
) {
  var rng = random.new(seed)
  estimate = union_of(listed(sets)).estimate_size(edit rng, rough)
  (low, value, high) = (int(estimate.low), int(estimate.value), int(estimate.high))
  truth = all_members(listed(sets)).size
  expect sets.all(set => set.size <= low) and high <= sets.sum(set => set.size)
  expect low <= value <= high and low <= truth <= high
  expect 5 * (value - truth).abs() <= truth
}

test "no sets, or one set, need no trials" {
  var rng = random.new(1)
  expect union_of([]).estimate_size(edit rng) == Estimate.exactly(nat(0))
  expect union_of([[], [4, 5, 6]]).estimate_size(edit rng) == Estimate.exactly(nat(3))
}

fn huge_box(low: Int, high: Int) -> Box { Box([(low, high), (1, 1 << 60), (1, 1 << 60)]) }

test "nested sets give exactly the largest size, and disjoint sets exactly the sum" {
  var rng = random.new(1)
  nested = Union([huge_box(2, 3), huge_box(1, 9), huge_box(1, 9)])
  expect nested.estimate_size(edit rng).value == nat(9).shl(120)
  disjoint = Union([huge_box(1, 2), huge_box(3, 9), huge_box(10, 10)])
  expect disjoint.estimate_size(edit rng).value == nat(10).shl(120)
}

test "a union that's too large for a float is estimated to within 1% by default" {
  // Each set fixes two variables of its own, so (3/4)^5 of all assignments are in none of them.
  union = Union(List.filled_by(5, at => PartialAssignment(1100, [(at, true), (at + 1000, false)])))
  var rng = random.new(1)
  estimate = union.estimate_size(edit rng)
  expect (ratio(estimate.value, nat(1024 - 243).shl(1090)) - 1.0).abs() <= 0.01
}

test "estimates are right on average, and miss no more often than the risk allows" {
  union = Union(List.filled_by(8, at => Box([(at * 300_000, at * 300_000 + 999_999)])))
  truth = nat(3_100_000)
  var rng = random.new(1)
  estimates =
    List.filled_by(200, _ => union.estimate_size(edit rng, Accuracy { error: 0.1, risk: 0.05 }))
  errors = estimates.map(estimate => ratio(estimate.value, truth) - 1.0)
  expect errors.count(error => error.abs() > 0.1) <= 10
  expect estimates.count(each => each.low.compare(truth) > 0 or each.high.compare(truth) < 0) <= 10
  expect (errors.sum() / 200.0).abs() < 0.005
}

test "a set's contribution is close to what the union would lose without it" (
  sets: List<Set<Below<12>>>,
  seed: Int,
) {
  var rng = random.new(seed)
  lists = listed(sets)
  contributions = union_of(lists).estimate_contributions(edit rng, rough)
  expect contributions.size == lists.size
  for index, estimate in contributions {
    (low, value, high) = (int(estimate.low), int(estimate.value), int(estimate.high))
    lost = all_members(lists).size - all_members(lists[..index] + lists[index + 1..]).size
    expect low <= value <= high <= lists[index].size and low <= lost <= high
    expect 5 * (value - lost).abs() <= lists[index].size
  }
}

test "a tiny set beside huge ones still gets a good estimate" {
  tiny = Box([(1, 1), (-749, 250), (1, 1)])
  union = Union([tiny, huge_box(1, 4), huge_box(4, 5), huge_box(2, 2)])
  var rng = random.new(1)
  contributions = union.estimate_contributions(edit rng, Accuracy { error: 0.01 })
  values = contributions.map(estimate => estimate.value)
  expect (int(values[0]) - 750).abs() <= 10
  expect (ratio(values[1], nat(4).shl(120)) - 0.5).abs() <= 0.01
  expect (ratio(values[2], nat(2).shl(120)) - 0.5).abs() <= 0.01
  expect values[3] == nat(0)
}

test "the size of hundreds of sets is close, though nearly every trial misses" {
  var rng = random.new(1)
  estimate = flower().estimate_size(edit rng, Accuracy { error: 0.2, risk: 1e-4 })
  expect int(estimate.low) <= 600 <= int(estimate.high) and (int(estimate.value) - 600).abs() <= 120
}

// A test can count this port's calls, which measures work without a clock.
port Questions {
  ask()
}

data Listener {}

Listener is Questions {
  fn ask(self) {}
}

// The members from low to high. It reports each time that it's asked about one.
data Watched { low: Int, high: Int }

Watched is Drawable {
  Member = Int

  fn size(self) -> Nat { nat(@high - @low + 1) }
  fn draw(self, edit rng: Rng) -> Int { rng.between(@low, @high) }

  fn has(self, member: Int) -> Bool {
    Questions.ask()
    @low <= member <= @high
  }
}

test "a trial takes only a few questions when the sets form two groups of near copies"
    with Questions = Listener {} {
  union = Union(List.filled_by(60, index => {
    if index < 30 {
      Watched { low: index, high: 9999 }
    } else {
      Watched { low: -9000, high: -index }
    }
  }))

  var rng = random.new(1)
  estimate = union.estimate_size(edit rng, Accuracy { error: 0.5 })
  expect Questions.ask.calls.size <= 4 * estimate.trials
}

// On average, a draw tries each of a member's sets once for each time that it returns the member.
// So this limits a draw to one question for each set, and an estimate's trials are the same tries.
test "however the sets overlap, all of a member's tries take at most one question for each set" (
  ends: List<(Below<12>, Below<12>)>,
  member: Below<12>,
) with Questions = Listener {} {
  union = Union(ends.map(((a, b)) => Watched { low: min(a, b), high: max(a, b) }))
  for rank, index in union.ranking.order {
    set = union.sets[index]
    if set.low <= member <= set.high { _ = union.is_credited_to(rank, member, asks_plainly) }
  }

  expect Questions.ask.calls.size <= union.sets.size
}

// A built-in set as a set of the caller's own, which is asked without any clues.
data Plainly<S: Drawable> { set: S }

Plainly<S: Drawable> is Drawable {
  Member = S.Member

  fn size(self) -> Nat { @set.size() }
  fn draw(self, edit rng: Rng) -> S.Member { @set.draw(edit rng) }
  fn has(self, member: S.Member) -> Bool { @set.has(member) }
}

fn expect_plain_estimates<S: Drawable + Copy>(sets: List<S>, seed: Int) {
  (union, plain) = (Union(sets), Union(sets.map(set => Plainly { set })))
  var rng = random.new(seed), twin = random.new(seed)
  accuracy = Accuracy { error: 0.3 }
  expect union.estimate_size(edit rng, accuracy) == plain.estimate_size(edit twin, accuracy)
  expect union.estimate_contributions(edit rng, accuracy)
    == plain.estimate_contributions(edit twin, accuracy)
}

test "clues never change the estimates for a seed" (seed: Int) {
  var rng = random.new(seed)
  boxes = List.filled_by(5, _ => {
    Box(List.filled_by(rng.between(3, 4), _ => (rng.below(3), rng.between(5, 7))))
  })

  assignments = List.filled_by(5, _ => {
    variables = rng.sample(List.filled_by(12, variable => variable), rng.below(12))
    PartialAssignment(rng.between(12, 13), variables.map(variable => (variable, rng.chance(0.9))))
  })

  expect_plain_estimates(boxes, seed)
  expect_plain_estimates(assignments, seed)
}

// A set of the caller's own that mixes the built-in kinds.
type Mixed = box(Box) | assignment(PartialAssignment)
type MixedMember = point(List<Int>) | values(List<Bool>)

Mixed is Drawable {
  Member = MixedMember

  fn size(self) -> Nat {
    match self {
      :box(box) => box.size()
      :assignment(set) => set.size()
    }
  }

  fn draw(self, edit rng: Rng) -> MixedMember {
    match self {
      :box(box) => :point(box.draw(edit rng))
      :assignment(set) => :values(set.draw(edit rng))
    }
  }

  fn has(self, member: MixedMember) -> Bool {
    match self {
      :box(box) => member is :point(point) and box.has(point)
      :assignment(set) => member is :values(values) and set.has(values)
    }
  }
}

test "a variant can mix the kinds of set in one union" {
  union = Union([
    Mixed.box(Box([(0, 9)])),
    Mixed.box(Box([(5, 14)])),
    Mixed.assignment(PartialAssignment(3, [(0, true)])),
  ])

  var rng = random.new(1)
  expect union.estimate_size(edit rng).value == nat(19)
  expect union.estimate_contributions(edit rng).map(estimate => int(estimate.value)) == [5, 5, 4]
}

test "the last of 600 sets gets the right contribution, as the first does" {
  // Of every three sets, the first two are equal and the third is apart.
  union = union_of(List.filled_by(600, index => [if index % 3 == 1 { index - 1 } else { index }]))
  var rng = random.new(1)
  contributions = union.estimate_contributions(edit rng).map(estimate => int(estimate.value))
  expect contributions == List.filled_by(600, index => if index % 3 == 2 { 1 } else { 0 })
}

// Two sets of 2^40 members, which have this many in common.
fn overlapping_pair(common: Int) -> Union<Box> {
  Union([Box([(1, 1 << 40)]), Box([((1 << 40) - common + 1, (1 << 41) - common)])])
}

// Every trial was a hit, so only the low end can be wrong. It may have half of the risk, and the
// other rounds take some of that.
fn expect_risk_of(lowest_rate: F64, trials: Int, risk: Fraction) {
  expect risk / 2000.0 < chance_of_fluke(1.0, lowest_rate, trials) <= risk / 2.0
}

test "the size estimate has the error and the risk that were asked for" {
  error = each(0.3, 0.002)
  accuracy = Accuracy { error, risk: each(0.9, 1e-6, 1e-30) }
  var rng = random.new(1)
  estimate = overlapping_pair(0).estimate_size(edit rng, accuracy)
  expect estimate.value == nat(1 << 41)
  expect ratio(estimate.value, estimate.low) <= 1.0 + error
  expect_risk_of(ratio(estimate.low, nat(1 << 40)) - 1.0, estimate.trials, accuracy.risk)
}

test "each contribution has the error and the risk that were asked for" {
  error = each(0.3, 0.002)
  accuracy = Accuracy { error, risk: each(0.9, 1e-6, 1e-30) }
  var rng = random.new(1)
  for estimate in overlapping_pair(0).estimate_contributions(edit rng, accuracy) {
    expect estimate.value == nat(1 << 40)
    expect ratio(estimate.low, estimate.value) >= 1.0 - error
    expect_risk_of(ratio(estimate.low, estimate.value), estimate.trials, accuracy.risk)
  }
}

expect Accuracy {} == Accuracy { error: none, risk: 0.01 }

// The error only decides which round is the last, so it takes many overlaps to see a small change.
test "by default the risk is 1%, and the error is 1% for the size and 5% for contributions" {
  union = overlapping_pair(each(0..=32) << 34)
  var rng = random.new(1), twin = random.new(1)
  expect union.estimate_size(edit rng)
    == union.estimate_size(edit twin, Accuracy { error: 0.01, risk: 0.01 })
  expect union.estimate_contributions(edit rng)
    == union.estimate_contributions(edit twin, Accuracy { error: 0.05, risk: 0.01 })
}

test "asking only for a lower risk leaves a contribution's error at 5%" {
  union = overlapping_pair(1 << 39)
  var rng = random.new(1), twin = random.new(1)
  expect union.estimate_contributions(edit rng, Accuracy { risk: 1e-9 })
    == union.estimate_contributions(edit twin, Accuracy { error: 0.05, risk: 1e-9 })
}

test "a narrow range still holds the truth when it's printed" {
  union = Union([Box([(1, 1_000_000_000)]), Box([(-400_000, -1)])])
  var rng = random.new(1)
  estimate = union.estimate_size(edit rng, Accuracy { error: 1e-6, risk: 1e-9 })
  expect estimate.value == nat(1_000_400_000)
  expect "{estimate}" == "1.000e9 (1.000e9 to 1.001e9)"
}

test "a box is reported with an outermost box around it, and the first of two copies is kept" {
  union = Union([Box([(3, 4)]), Box([(2, 5)]), Box([(1, 6)]), Box([(5, 9)]), Box([(1, 6)])])
  expect union.redundant_sets().map(found => (found.set, found.inside)) == [(0, 2), (1, 2), (4, 2)]
}

test "a set that's only covered by several together isn't reported" {
  expect Union([Box([(1, 4)]), Box([(3, 6)]), Box([(5, 8)])]).redundant_sets().is_empty()
}

test "sets of different dimensions aren't inside each other" {
  expect Union([Box([(1, 2)]), Box([(1, 2), (1, 2)])]).redundant_sets().is_empty()
  expect Union([PartialAssignment(2, []), PartialAssignment(3, [])]).redundant_sets().is_empty()
}

// The multiples of a step from 0 to 59. The step has to divide 60.
data Multiples { step: Size }

Multiples is Drawable {
  Member = Int

  fn size(self) -> Nat { nat(60 / @step) }
  fn draw(self, edit rng: Rng) -> Int { rng.below(60 / @step) * @step }
  fn has(self, member: Int) -> Bool { 0 <= member < 60 and member % @step == 0 }
}

Multiples is Nestable {
  fn is_inside(self, other: Multiples) -> Bool { @step % other.step == 0 }
}

test "a set of the caller's own is reported if it can tell when it's inside another" {
  union = Union([12, 6, 10, 6, 30].map(step => Multiples { step }))
  expect union.redundant_sets().map(found => (found.set, found.inside)) == [(0, 1), (3, 1), (4, 1)]
}

// Checks a report against the sets' members, which are listed in full.
fn expect_right_report(report: [Redundancy], members: [Set<Int>]) {
  reported = report.map(found => found.set)
  for found in report {
    expect members[found.inside].has_all(members[found.set]) and not reported.has(found.inside)
  }

  var expected = List<Int>()
  for index, set in members {
    has_earlier_copy = members[..index].any(other => other == set)
    has_larger_set = members.any(other => other.has_all(set) and other.size > set.size)
    if has_earlier_copy or has_larger_set { expected.push(index) }
  }

  expect reported == expected
}

test "the report on boxes matches their listed points" (corners: List<[Below<3>; 4]>) {
  boxes =
    corners.map(([x1, x2, y1, y2]) => Box([(min(x1, x2), max(x1, x2)), (min(y1, y2), max(y1, y2))]))
  cells = List.filled_by(9, cell => cell)
  members = boxes.map(box => Set.of(cells.filter(cell => box.has([cell % 3, cell / 3]))))
  expect_right_report(Union(boxes).redundant_sets(), members)
}

test "the report on partial assignments matches their listed members" (
  rules: List<Map<Below<3>, Bool>>,
) {
  sets =
    rules.map(rule => PartialAssignment(3, rule.map((variable, value) => (Int(variable), value))))
  rows = List.filled_by(8, row => row)
  members =
    sets.map(set => Set.of(rows.filter(row => set.has([row % 2 == 1, row % 4 >= 2, row >= 4]))))
  expect_right_report(Union(sets).redundant_sets(), members)
}

data Faulty {}

Faulty is Drawable {
  Member = Int

  fn size(self) -> Nat { nat(1) }
  fn draw(self, edit _rng: Rng) -> Int { 1 }
  fn has(self, member: Int) -> Bool { member == 0 }
}

test "a set that draws outside itself is caught" {
  sim.allow_panics(1)
  expect tasks.isolated(() => drawn(Union([Faulty {}]), 1)) fails tasks.StopReport { .. }
}

test "a set that draws outside itself is caught by both estimates" {
  sim.allow_panics(1)
  union = Union([Faulty {}, Faulty {}])
  wants_size = each(true, false)
  expect tasks.isolated(() => {
    var rng = random.new(1)
    if wants_size {
      _ = union.estimate_size(edit rng)
    } else {
      _ = union.estimate_contributions(edit rng)
    }
  }) fails tasks.StopReport { .. }
}
