// Checks that the tests of several modules share.
import big { Nat }
import ./assignments { PartialAssignment }
import ./boxes { Box }

pub fn nat(n: Int) -> Nat { Nat.from_u64(u64(n)) }

pub fn int(n: Nat) -> Int { n.to_integer().to_int() else panic("{n} is too large") }

pub fn ratio(a: Nat, b: Nat) -> F64 {
  a.to_integer().divide_to_float(b.to_integer()) else panic("{a} / {b} isn't finite")
}

// Whether a count is within five standard deviations of what this chance should give.
pub fn is_plausible(count: Int, draws: Int, chance: F64) -> Bool {
  mean = F64(draws) * chance
  (F64(count) - mean).abs() <= 5.0 * (mean * (1.0 - chance)).sqrt()
}

// Whether exactly this many different values were drawn, each about equally often.
pub fn is_uniform(counts: [Int], value_count: Int) -> Bool {
  draws = counts.sum()
  counts.size == value_count
    and counts.all(count => is_plausible(count, draws, 1.0 / F64(value_count)))
}

// The Chernoff bound on the chance of a hit rate as far off as `seen`, if the true one is `rate`.
// It's written apart from the code's own, so that one slip can't change both.
pub fn chance_of_fluke(seen: F64, rate: F64, trials: Int) -> F64 {
  per_trial = (rate / seen).pow(seen) * ((1.0 - rate) / (1.0 - seen)).pow(1.0 - seen)
  per_trial.pow(F64(trials))
}

// Generated sets have few possible members, so that they often overlap.
pub type Few = Int where 0 <= it < 4

pub fn box_of(ends: [(Few, Few)]) -> Box { Box(ends.map(((a, b)) => (min(a, b), max(a, b)))) }

pub fn assignment_of(fixed: Map<Few, Bool>) -> PartialAssignment {
  PartialAssignment(4, fixed.map((variable, value) => (Int(variable), value)))
}

// Every assignment is in one of these sets, since the pigeons are one more than the holes. Showing
// that by splitting takes a number of steps that grows as the factorial of the holes.
pub fn pigeonholes(holes: Size) -> List<PartialAssignment> {
  variable_count = (holes + 1) * holes
  var sets = List<PartialAssignment>()
  for pigeon in 0..=holes {
    homeless = List.filled_by(holes, hole => (holes * pigeon + hole, false))
    sets.push(PartialAssignment(variable_count, homeless))
  }

  for hole in 0..holes {
    for second in 0..=holes {
      for first in 0..second {
        sharing = [(holes * first + hole, true), (holes * second + hole, true)]
        sets.push(PartialAssignment(variable_count, sharing))
      }
    }
  }

  sets
}
