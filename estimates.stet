// Turns random trials into an estimate of a count, with a range that very likely holds the truth.
import big { Nat }

pub type Fraction = F64 where 0.0 < it < 1.0

// Halving the error can take four times as long, but a much lower risk costs little.
pub data Accuracy {
  // How far off an estimate may be, so 0.01 is 1%. Each call has a default.
  error: Fraction? = none,
  risk: Fraction = 0.01,  // The highest acceptable chance that it's further off than that.
}

// The true count is from low to high, apart from the risk that was accepted.
pub data Estimate { value: Nat, low: Nat, high: Nat, trials: Int }

Estimate is Shown {
  // The ends are rounded outward, so that the printed range holds whatever the real one does.
  fn text(self) -> Text {
    "{rounded(@value, :nearest)} ({rounded(@low, :down)} to {rounded(@high, :up)})"
  }
}

pub fn Estimate.exactly(count: Nat) -> Estimate {
  Estimate { value: count, low: count, high: count, trials: 0 }
}

// Whether the whole range is close to the value: no further from it than `error` times `scale`.
pub fn Estimate.is_within(self, error: Fraction, scale: Nat) -> Bool {
  is_close(@value, @low, error, scale) and is_close(@value, @high, error, scale)
}

fn is_close(a: Nat, b: Nat, error: Fraction, scale: Nat) -> Bool {
  gap = a.to_integer().sub(b.to_integer()).abs()
  gap.is_zero() or (gap.divide_to_float(scale.to_integer()) is some(ratio) and ratio <= error)
}

const first_round_trials = 256

// Estimates `certain` plus the number of `candidates` that count. Each `trial` has to pick a
// candidate uniformly, and say whether it counts. The trials double until `is_enough` is satisfied.
pub fn estimate_count(
  certain: Nat,
  candidates: Nat,
  risk: Fraction,
  trial: fn() -> Bool,
  is_enough: fn(Estimate) -> Bool,
) -> Estimate {
  claim certain.value() <= result.low.value() <= result.value.value() <= result.high.value()
  claim result.high.value() <= certain.value() + candidates.value()

  // Each round counts every trial so far, and takes its own share of the risk.
  claim before Tally.estimate(tally, base, sampled, limit) {
    base == certain
      and sampled == candidates
      and tally.trials == run_trial.calls.size
      and tally.hits == run_trial.calls.count(call => call.result == true)
      and identical(limit, surprise_limit(risk, Tally.estimate.calls.size + 1))
  } except [trial, is_enough]

  claim if candidates.is_zero() {
    result == Estimate.exactly(certain)
  } else {
    last Tally.estimate returned estimate and result == estimate
  } except [trial, is_enough]

  if candidates.is_zero() { return Estimate.exactly(certain) }

  var hits = 0, trials = 0, round = 1
  loop {
    invariant round == Tally.estimate.calls.size + 1 and trials == run_trial.calls.size
    invariant hits == run_trial.calls.count(call => call.result == true)

    new_trials = max(trials, first_round_trials)
    for done in 0..new_trials {
      invariant trials + done == run_trial.calls.size
      invariant hits == run_trial.calls.count(call => call.result == true)

      if run_trial(trial) { hits += 1 }
    }

    trials += new_trials
    estimate = Tally { hits, trials }.estimate(certain, candidates, surprise_limit(risk, round))
    if is_enough(estimate) { return estimate }
    round += 1
  }
}

// A claim can't count the calls of a parameter, so it counts these.
inline fn run_trial(trial: fn() -> Bool) -> Bool { trial() }

// Any round may turn out to be the last, so the rounds have to share the risk. Round r gets
// 1 / (r (r + 1)) of it, which adds up to 1, and splits that between the two ends of its range.
// Returns -ln of one end's share.
fn surprise_limit(risk: Fraction, round: Int) -> F64 {
  (2.0 * F64(round) * (F64(round) + 1.0)).ln() - risk.ln()
}

data Tally { hits: Int, trials: Int } where 0 <= hits <= trials

// Scales the hits, and the range of plausible ones, up to all of the candidates.
fn Tally.estimate(self, certain: Nat, candidates: Nat, limit: F64) -> Estimate {
  require @trials > 0
  spec plausible = @plausible_hits(limit)
  claim result.value.value() == certain.value() + share_of(candidates, @hits, @trials).value()
  claim result.low.value() == certain.value() + share_of(candidates, plausible.0, @trials).value()
  claim result.high.value() == certain.value() + share_of(candidates, plausible.1, @trials).value()
  claim result.trials == @trials
  claim certain.value() <= result.low.value() <= result.value.value() <= result.high.value()
  claim result.high.value() <= certain.value() + candidates.value()

  (fewest, most) = @plausible_hits(limit)
  Estimate {
    value: certain.add(share_of(candidates, @hits, @trials)),
    low: certain.add(share_of(candidates, fewest, @trials)),
    high: certain.add(share_of(candidates, most, @trials)),
    trials: @trials,
  }
}

// Returns the lowest and highest numbers of hits that these trials could have on average, given
// what was seen. Both are rounded outward.
fn Tally.plausible_hits(self, limit: F64) -> (Int, Int) {
  claim 0 <= result.0 <= @hits <= result.1 <= @trials

  // Each end is as far out as it can go, or else is already too surprising to believe.
  claim result.0 == 0 or not (@surprise(result.0) < limit)
  claim result.1 == @trials or not (@surprise(result.1) < limit)

  misses = @trials - @hits
  below = @hits.partition_point(gap => @surprise(@hits - gap) < limit)
  above = misses.partition_point(gap => @surprise(@hits + gap) < limit)
  (@hits - below, @hits + above)
}

// If the average number of hits is `expected`, then by the Chernoff bound, the chance of a tally at
// least this far off in this direction is at most e^-surprise. Unlike a bound that only looks at
// the number of trials, this one is tight when nearly all of them hit or miss, which is common.
fn Tally.surprise(self, expected: Int) -> F64 {
  relative_entropy(@hits, expected) + relative_entropy(@trials - @hits, @trials - expected)
}

fn relative_entropy(seen: Int, expected: Int) -> F64 {
  if seen == 0 { 0.0 } else { F64(seen) * (F64(seen) / F64(expected)).ln() }
}

// Returns `part / whole` of a count, rounded to the nearest whole number. That also suits the ends
// of a range, since it can't move one past the true count, which is whole.
fn share_of(count: Nat, part: Int, whole: Int) -> Nat {
  require 0 <= part <= whole, whole > 0
  claim result.value() == (count.value() * part + whole / 2) / whole
  claim result.value() <= count.value()

  scaled = count.mul(Nat.from_u64(u64(part))).add(Nat.from_u64(u64(whole / 2)))
  division = scaled.div_rem(Nat.from_u64(u64(whole))) else panic("the whole isn't zero")
  division.quotient
}

type Direction = down | nearest | up

// Writes a count in full if it's short, and otherwise to four significant digits, as in 1.235e40.
fn rounded(count: Nat, direction: Direction) -> Text {
  exact = count.decimal()
  if exact.size <= 9 { return exact }
  dropped = exact.bytes[4..]
  goes_up = match direction {
    :down => false
    :nearest => dropped[0] >= '5'
    :up => dropped.any(digit => digit != '0')
  }

  digits = if goes_up { count.add(Nat.from_u64(10).pow(dropped.size)).decimal() } else { exact }
  "{digits[..1]}.{digits[1..4]}e{digits.size - 1}"
}
