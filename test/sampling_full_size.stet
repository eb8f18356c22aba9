// Runs draws, estimates and the report of redundant sets on hundreds of huge sets, whose true
// answers are known. exact_full_size.stet runs verdicts, trimming and comparing.
import big { Nat }
import overlap { Accuracy, Union }
import random
import overlap/assignments { PartialAssignment }
import ../support/checks { check }

const set_count = 300
const fixed_count = 8
const variable_count = set_count * fixed_count

// Each set fixes variables of its own, so the sets are independent, and each has 1/256 of all
// cases.
fn independent_set(index: Int) -> PartialAssignment {
  pairs = List.filled_by(fixed_count, at => (index * fixed_count + at, at % 2 == 0))
  PartialAssignment(variable_count, pairs)
}

fn check_close(what: Str, found: F64, expected: F64, tolerance: F64) {
  check("{what}: {found} is close to {expected}", (found - expected).abs() <= tolerance)
}

// Returns the count divided by 2^bits.
fn fraction(count: Nat, bits: Size) -> F64 {
  whole = Nat.from_u64(1).shl(bits).to_integer()
  count.to_integer().divide_to_float(whole) else panic("the count is far too large")
}

fn check_independent_sets() {
  union = Union(List.filled_by(set_count, index => independent_set(index)))
  var rng = random.new(1)
  miss = 255.0 / 256.0
  covered = 1.0 - miss.powi(set_count)
  alone = miss.powi(set_count - 1)

  total = union.estimate_size(edit rng)
  check_close("total", fraction(total.value, variable_count), covered, 0.01 * covered)

  for estimate in union.estimate_contributions(edit rng, Accuracy { error: 0.1, risk: 1e-6 }) {
    check_close("contribution", fraction(estimate.value, variable_count - fixed_count), alone, 0.1)
  }

  // Without the correction for repeated coverage, 31% would be in just one set, and not 53%.
  var in_one_set = 0
  for _ in 0..10_000 {
    values = union.draw(edit rng) else panic("the union isn't empty")
    coverage = union.sets.count(set => set.has(values))
    check("a draw is in some set", coverage > 0)
    if coverage == 1 { in_one_set += 1 }
  }

  expected = F64(set_count) / 256.0 * alone / covered
  check_close("draws in one set", F64(in_one_set) / 10_000.0, expected, 0.025)
  check("no independent set is called redundant", union.redundant_sets().is_empty())
}

// One set has the cases where variable 0 is false. Each other case is in about 150 of the rest.
fn check_heavy_overlap() {
  union = Union(List.filled_by(set_count, index => {
    PartialAssignment(variable_count, [(0, index > 0), (index, index > 0)])
  }))

  var rng = random.new(2)
  total = union.estimate_size(edit rng, Accuracy { error: 0.1, risk: 1e-6 })
  check_close("heavily covered total", fraction(total.value, variable_count), 1.0, 0.1)

  var in_many_sets = 0
  for _ in 0..2500 {
    values = union.draw(edit rng) else panic("the union isn't empty")
    if values[0] { in_many_sets += 1 }
  }

  check_close("draws in many sets", F64(in_many_sets) / 2500.0, 0.5, 0.05)
}

fn main() {
  check_independent_sets()
  check_heavy_overlap()
}
