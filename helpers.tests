// Checks that the tests of several modules share.
import big { Nat }
import ./assignments { PartialAssignment }
import ./boxes { Box }

pub fn nat(n: Int) -> Nat { Nat.from_u64(u64(n)) }

pub fn int(n: Nat) -> Int { n.to_integer().to_int() else panic("{n} is too large") }

pub fn ratio(a: Nat, b: Nat) -> F64 {
  a.to_integer().divide_to_float(b.to_integer()) else panic("{a} / {b} isn't finite")
}

// Whether a count is within five standard deviations of what this chance should give.
pub fn is_plausible(count: Int, draws: Int, chance: F64) -> Bool {
  mean = F64(draws) * chance
  (F64(count) - mean).abs() <= 5.0 * (mean * (1.0 - chance)).sqrt()
}

// Whether exactly this many different values were drawn, each about equally often.
pub fn is_uniform(counts: [Int], value_count: Int) -> Bool {
  draws = counts.sum()
  counts.size == value_count
    and counts.all(count => is_plausible(count, draws, 1.0 / F64(value_count)))
}

// The Chernoff bound on the chance of a hit rate as far off as `seen`, if the true one is `rate`.
// It's written apart from the code's own, so that one slip can't change both.
pub fn chance_of_fluke(seen: F64, rate: F64, trials: Int) -> F64 {
  per_trial = (rate / seen).pow(seen) * ((1.0 - rate) / (1.0 - seen)).pow(1.0 - seen)
  per_trial.pow(F64(trials))
}

pub const every_int = (Int.min_value(), Int.max_value())

// Generated sets take their numbers from a short range, so that they often overlap.
pub type Below<limit> = Int where 0 <= it < limit

pub fn box_of(ends: [(Below<4>, Below<4>)]) -> Box {
  Box(ends.map(((a, b)) => (min(a, b), max(a, b))))
}

pub fn assignment_of(fixed: Map<Below<4>, Bool>) -> PartialAssignment {
  PartialAssignment(4, fixed.map((variable, value) => (Int(variable), value)))
}
