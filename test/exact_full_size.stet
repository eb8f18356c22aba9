// Runs the exact answers at full size and the default limit, where each has to take under 10 s.
import arrays
import overlap { BoxLike, Union }
import random { Rng }
import overlap/assignments { PartialAssignment }
import overlap/boxes { Box }
import ../support/checks { check }
import ../support/pigeonholes { pigeonholes }
import ../support/timing { timed }

const axis_ends = [4_294_967_295, 4_294_967_295, 65_535, 65_535]

fn in_time<T: Owned>(what: Str, work: fn() -> T) -> T {
  (answer, took) = timed(work)
  Console.print("{what}: {took.ms()} ms")
  check("{what} takes under 10 s", took < 10s)
  answer
}

fn check_clean_up<S: BoxLike + Copy>(title: Str, union: Union<S>, edit rng: Rng) {
  sets = union.sets
  for index, verdict in in_time("{title}, verdicts", () => union.verdicts()) {
    match verdict {
      :needed(member) => check(
        "{title}: set {index} alone has its member",
        sets[index].has(member) and sets.count(set => set.has(member)) == 1,
      )
      :covered(by) => for _ in 0..20 {
        member = sets[index].draw(edit rng)
        check("{title}: set {index} is covered", by.any(other => sets[other].has(member)))
      }
      :undecided => check("{title}: set {index} has a verdict", false)
    }
  }

  check_trimming("{title}, trimming", union, [])
  check_trimming("{title}, retiring all", union, List.filled_by(sets.size, index => index))
}

fn check_trimming<S: BoxLike + Copy>(title: Str, union: Union<S>, retire: [Int]) {
  sets = union.sets
  trimming = in_time(title, () => union.trim(retire: retire))
  kept = Union(trimming.kept.map(each => sets[each.set]))
  check("{title}: nothing is lost", union.compare(kept).only_here is :nothing)
  for each in trimming.kept {
    check(
      "{title}: kept set {each.set} is needed",
      each.reason is :needed(member)
        and sets[each.set].has(member)
        and kept.sets.count(set => set.has(member)) == 1,
    )
  }
}

fn network(edit rng: Rng) -> (Int, Int) {
  size = 1 << rng.between(24, 32)
  first = rng.below((1 << 32) / size) * size
  (first, first + size - 1)
}

// A range that's `percent` of its axis, unless it's cut off by one of the axis's ends.
fn stretch(axis: Int, percent: Int, edit rng: Rng) -> (Int, Int) {
  length = axis_ends[axis] * percent / 100
  low = rng.between(-length, axis_ends[axis])
  (max(low, 0), min(low + length, axis_ends[axis]))
}

fn network_rule(edit rng: Rng) -> Box {
  Box([network(edit rng), network(edit rng), (0, 65_535), stretch(3, 20, edit rng)])
}

fn wide_rule(edit rng: Rng) -> Box { Box(List.filled_by(4, axis => stretch(axis, 60, edit rng))) }

// Rules like these cross each other, so most are covered only by dozens together.
fn crossing_rule(edit rng: Rng) -> Box {
  var ranges = axis_ends.map(end => (0, end))
  for axis in rng.sample([0, 1, 2, 3], 2) { ranges[axis] = stretch(axis, 20, edit rng) }
  Box(ranges)
}

// Each axis is cut into 125 strips, and each strip is covered only by all of another axis's.
fn strip(index: Int) -> Box {
  var ranges = [(0, 1249); 4]
  ranges[index % 4] = (index / 4 * 10, index / 4 * 10 + 9)
  Box(ranges)
}

fn random_assignment(edit rng: Rng) -> PartialAssignment {
  variables = rng.sample(List.filled_by(1000, variable => variable), 3)
  PartialAssignment(1000, variables.map(variable => (variable, rng.chance(0.5))))
}

fn check_too_hard() {
  (hard, everything) = (Union(pigeonholes(12)), Union([PartialAssignment(156, [])]))
  comparison = in_time("pigeonholes, comparing", () => hard.compare(everything))
  check("there are 949 sets", hard.sets.size == 949)
  check("the pigeonholes have nothing more", comparison.only_here is :nothing)
  check("the pigeonholes lack no member", comparison.only_there is not :member(_))
}

// The last set is covered by the others together, but no search can show it in time.
fn check_too_hard_to_retire() {
  union = Union(pigeonholes(12) + [PartialAssignment(156, [])])
  trimming = in_time("pigeonholes, retiring their union", () => union.trim(retire: [949]))
  check("a set that's too hard to retire keeps its replacements", trimming.deleted.is_empty())
  check("it and they are undecided", trimming.kept.all(each => each.reason is :undecided))
}

// Long sets make each split slower, so the limit has to allow fewer splits, even when it's doubled.
fn check_too_hard_and_long() {
  common = List.filled_by(5000, at => (156 + at, true))
  hard = Union(pigeonholes(12).map(set => {
    PartialAssignment(5156, set.fixed.map((variable, value) => (variable, value)) + common[..])
  }))

  whole = Union([PartialAssignment(5156, common)])
  comparison = in_time("long pigeonholes, comparing", () => whole.compare(hard, 200_000_000))
  check("the long pigeonholes lack no member", comparison.only_here is not :member(_))
}

// Each point takes a split of its own, one inside another.
fn check_deep_search() {
  points = Union(List.filled_by(50_000, at => Box([(at, at)])))
  comparison = Union([Box([(0, 49_999)])]).compare(points, Int.max_value())
  check("50,000 points cover their range", comparison.only_here is :nothing)
}

// Which piece is cut next: any, the oldest for an even tree, or the newest for a priority list.
// A vine is as deep as half of that list, and each branch off its trunk is cut once more.
type Growth = random | even | chain | vine

// Cuts a box in two, again and again, at a random place on a random axis. The pieces are shuffled.
fn split(whole: List<(Int, Int)>, growth: Growth, edit rng: Rng) -> List<List<(Int, Int)>> {
  var pieces = [whole].list()
  while pieces.size < 500 {
    at = match growth {
      :random => rng.below(pieces.size)
      :even => 0
      :chain => pieces.size - 1
      :vine => max(pieces.size - 2 - pieces.size % 2, 0)
    }

    piece = pieces.remove(at)
    axes = List.filled_by(piece.size, axis => axis).filter(axis => piece[axis].0 < piece[axis].1)
    axis = rng.choice(axes) else {
      pieces.insert(rng.below(pieces.size), piece)
      continue
    }

    (low, high) = piece[axis]
    last = rng.between(low, high - 1)
    var halves = [(low, last), (last + 1, high)]
    rng.shuffle(edit halves)
    for half in halves.sorted_by(side => side.1 - side.0) {
      var part = copy piece
      part[axis] = half
      pieces.push(part)
    }
  }

  rng.shuffle(edit pieces)
  pieces
}

// Each side is from 0 to 1, or has just the one value that its variable is fixed to.
fn assignment_in(ranges: [(Int, Int)]) -> PartialAssignment {
  var pairs = List<(Int, Bool)>()
  for variable, (low, high) in ranges {
    if low == high { pairs.push((variable, low == 1)) }
  }

  PartialAssignment(ranges.size, pairs)
}

// Both lists are splits of the whole, so every answer is known.
fn check_split<S: BoxLike + Copy>(title: Str, whole: S, pieces: List<S>, others: List<S>) {
  union = Union([whole].list() + pieces)
  trimming = in_time("{title}, retiring", () => union.trim(retire: [0]))
  check("{title}: the whole is retired", trimming.deleted == [0])
  check("{title}: each piece is needed", trimming.kept.all(each => each.reason is :needed(_)))

  verdicts = in_time("{title}, verdicts", () => union.verdicts())
  check("{title}: it takes every piece", verdicts[0] is :covered(by) and by.size == pieces.size)
  check("{title}: each is in the whole", verdicts[1..].all(verdict => verdict is :covered([0])))

  gapped = Union([whole].list() + pieces[1..])
  check(
    "{title}: the whole is needed for a missing piece",
    in_time("{title}, a gap", () => gapped.verdicts())[0] is :needed(member)
      and pieces[0].has(member),
  )

  for sets in [[whole].list(), others] {
    comparison = in_time("{title}, against {sets.size}", () => Union(pieces).compare(Union(sets)))
    check("{title}: nothing is lost", comparison.only_here is :nothing)
    check("{title}: nothing is gained", comparison.only_there is :nothing)
  }
}

fn check_splits(growth: Growth, edit rng: Rng) {
  for axis_count in [2, 10, 20, 30] {
    whole = List.filled(axis_count, (0, 999_999))
    [pieces, others] =
      arrays.map([0, 1], _ => split(whole, growth, edit rng).map(each => Box(each)))
    check_split("{growth} split of {axis_count} axes", Box(whole), pieces, others)
  }

  for variable_count in [100, 1000] {
    whole = List.filled(variable_count, (0, 1))
    [pieces, others] =
      arrays.map([0, 1], _ => split(whole, growth, edit rng).map(each => assignment_in(each)))
    check_split(
      "{growth} split of {variable_count} variables",
      assignment_in(whole),
      pieces,
      others,
    )
  }
}

fn main() {
  var rng = random.new(1)
  check_clean_up("networks", Union(List.filled_by(500, _ => network_rule(edit rng))), edit rng)
  check_clean_up("wide rules", Union(List.filled_by(500, _ => wide_rule(edit rng))), edit rng)
  check_clean_up("crossing", Union(List.filled_by(500, _ => crossing_rule(edit rng))), edit rng)
  check_clean_up("strips", Union(List.filled_by(500, strip)), edit rng)
  check_clean_up(
    "3 of 1,000",
    Union(List.filled_by(500, _ => random_assignment(edit rng))),
    edit rng,
  )
  check_clean_up("pigeonholes", Union(pigeonholes(12)), edit rng)
  check_too_hard()
  check_too_hard_to_retire()
  check_too_hard_and_long()
  check_deep_search()
  for growth in Growth.all { check_splits(growth, edit rng) }
}
