// Equal sets get the same answers, however their pairs were written.
import random { Rng }
import ../assignments { PartialAssignment }
import ../overlap { Union, default_work_limit }
import ./listing { indexes_of }
import ./samples { SmallAssignment, assignments_of, rising_limits, tangled_assignments }

// Makes equal sets from shuffled pairs, some of which are repeated.
fn rewritten(union: Union<PartialAssignment>, edit rng: Rng) -> Union<PartialAssignment> {
  Union(union.sets.map(set => {
    var pairs = set.fixed.map((variable, value) => (variable, value))
    pairs.append(pairs.filter(_ => rng.chance(0.3)))
    rng.shuffle(edit pairs)
    PartialAssignment(set.variable_count, pairs)
  }))
}

test "equal unions get identical answers at every limit" (small: List<SmallAssignment>, seed: Int) {
  var rng = random.new(seed)
  for union in [assignments_of(small), tangled_assignments(edit rng)] {
    other = tangled_assignments(edit rng)
    (twin, other_twin) = (rewritten(union, edit rng), rewritten(other, edit rng))
    named = indexes_of(union.sets).filter(_ => rng.chance(0.3))
    expect twin.sets == union.sets
    for limit in rising_limits {
      expect twin.verdicts(limit) == union.verdicts(limit)
      expect twin.trim(limit, named) == union.trim(limit, named)
      expect twin.compare(other_twin, limit) == union.compare(other, limit)
    }
  }
}

test "a set is needed for the same member, however another's pairs are written" {
  limit = each(0, default_work_limit)
  pairs = each([(1, false), (0, false)].list(), [(1, false), (0, false), (1, false)].list())
  plain = Union([PartialAssignment(2, []), PartialAssignment(2, [(0, false), (1, false)])])
  twin = Union([PartialAssignment(2, []), PartialAssignment(2, pairs)])
  expect twin.verdicts(limit) == plain.verdicts(limit)
  expect twin.trim(limit) == plain.trim(limit)
}
