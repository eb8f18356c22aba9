// Times the estimates on rules that share a long condition, which mustn't matter wherever it is.
import big { Nat }
import overlap { Accuracy, Drawable, Union }
import random { Rng }
import overlap/assignments { PartialAssignment }
import overlap/boxes { Box }
import ../support/checks { Wrong, check }
import ../support/timing { timed }

// Each way has to take about as long as the first. A busy machine can only slow one down, so it
// gets three tries.
fn check_times(title: Str, ways: Size, work: fn(Int) fails Wrong) {
  (_, first) = timed(() => work(0))
  Console.print("{title}, way 0: {first.ms()} ms")
  for way in 1..ways {
    is_quick = [1, 2, 3].any(_ => {
      (_, took) = timed(() => work(way))
      Console.print("{title}, way {way}: {took.ms()} ms")
      took < first * 3 + 100ms
    })

    check("{title}: way {way} takes about as long as way 0", is_quick)
  }
}

// Each set fixes variables 0 to 407. Those in `digits` spell its index, and the others are true.
fn numbered_sets(digits: [Int], is_written_last: Bool) -> Union<PartialAssignment> {
  common = List.filled_by(408, at => (at, true)).filter(((at, _)) => not digits.has(at))
  Union(List.filled_by(256, index => {
    own = List.filled_by(8, bit => (digits[bit], (index >> bit) % 2 == 1))
    PartialAssignment(1000, if is_written_last { common[..] + own } else { own + common[..] })
  }))
}

fn check_numbered_sets() {
  unions = [(0, 1), (400, 1), (25, 51)].flat_map(((first, gap)) => {
    digits = List.filled_by(8, bit => first + gap * bit)
    [false, true].map(is_written_last => numbered_sets(digits, is_written_last))
  })

  check_times("numbered sets", unions.size, way => {
    var rng = random.new(1)
    contributions = unions[way].estimate_contributions(edit rng)
    check(
      "each numbered set's contribution is 2^592",
      contributions.all(each => each.value == Nat.from_u64(1).shl(592)),
    )
    size = unions[way].estimate_size(edit rng)
    check("the size of the numbered sets is 2^600", size.value == Nat.from_u64(1).shl(600))
  })
}

// Ways to order some items: as they are, with the first `moved` of them last or in the middle, and
// at random.
fn orders(count: Size, moved: Size, edit rng: Rng) -> List<List<Int>> {
  rotations = [0, moved, count / 2].map(shift => List.filled_by(count, at => (at + shift) % count))
  rotations + [rng.sample(rotations[0], count)]
}

// The unions are the same but for their order or numbering.
fn check_estimates<S: Drawable>(title: Str, unions: [Union<S>]) {
  check_times("{title}, size", unions.size, way => {
    var rng = random.new(1)
    _ = unions[way].estimate_size(edit rng, Accuracy { error: 0.02 })
  })

  check_times("{title}, contributions", unions.size, way => {
    var rng = random.new(1)
    _ = unions[way].estimate_contributions(edit rng, Accuracy { error: 0.2 })
  })
}

// Each rule has nine settings of its own, and then 400 that it shares with its group.
fn check_assignments(group_count: Size, edit rng: Rng) {
  groups = List.filled_by(group_count, _ => List.filled_by(400, at => (600 + at, rng.chance(0.5))))
  rules = List.filled_by(500, index => {
    own = rng.sample(List.filled_by(600, at => at), 9).map(at => (at, rng.chance(0.5)))
    own + groups[index % group_count]
  })

  // Each way moves the shared part both in the numbering and in the writing.
  numberings = orders(1000, 400, edit rng)
  var unions = List<Union<PartialAssignment>>()
  for way, order in orders(409, 9, edit rng) {
    unions.push(Union(rules.map(rule => {
      PartialAssignment(1000, order.map(at => (numberings[way][rule[at].0], rule[at].1)))
    })))
  }

  check_estimates("{group_count.with_noun("group", "groups")} of assignments", unions)
}

// Each box is cut to a fifth on four axes. On the other 96, it's from about 0 to `shared_end`.
fn check_boxes(shared_end: Size, slack: Size, edit rng: Rng) {
  rules = List.filled_by(500, _ => List.filled_by(100, axis => {
    low = rng.below(800_000)
    if axis < 4 { (low, low + 199_999) } else { (rng.between(0, slack), shared_end) }
  }))

  check_estimates(
    "boxes that share {shared_end} values, give or take {slack}",
    orders(100, 4, edit rng).map(order => Union(rules.map(rule => Box(order.map(at => rule[at]))))),
  )
}

fn main() {
  check_numbered_sets()
  var rng = random.new(1)
  for group_count in [1, 3] { check_assignments(group_count, edit rng) }
  check_boxes(999_999, 0, edit rng)
  check_boxes(9999, 50, edit rng)
}
