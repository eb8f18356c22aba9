import random
import ./helpers { chance_of_fluke, nat, ratio }

expect share_of(nat(10), 1, 3) == nat(3) and share_of(nat(10), 2, 3) == nat(7)
expect rounded(nat(999_999_999), :nearest) == "999999999"

expect rounded(nat(1_234_499_999), :nearest) == "1.234e9"
  and rounded(nat(1_234_500_000), :nearest) == "1.235e9"

expect rounded(nat(99_995_000_000), :nearest) == "1.000e11"
expect rounded(nat(2).pow(2000), :nearest) == "1.148e602"
expect rounded(nat(2).pow(20_000), :nearest) == "3.980e6020"
expect rounded(nat(99_990_000_000), :up) == "9.999e10"
expect rounded(nat(99_990_000_001), :up) == "1.000e11"
expect rounded(nat(99_999_999_999), :down) == "9.999e10"
expect "{Estimate { value: nat(7), low: nat(6), high: nat(9), trials: 256 }}" == "7 (6 to 9)"

// Reads a count back from its text. Returns it, and what its last digit is worth.
fn read_back(text: Str) -> (Nat, Nat) {
  (digits, exponent) = text.replace(".", "").cut('e')
  place = nat(10).pow(if exponent is some(power) { whole_number(power) - 3 } else { 0 })
  (nat(whole_number(digits)).mul(place), place)
}

fn whole_number(text: Str) -> Int { text.to_int() else panic("{text} isn't a number") }

test "a printed range is the narrowest one that holds the real range" (a: u64, b: u64, c: u64) {
  scale = nat(10).pow(each(0, 7, 400))
  [low, value, high] = [a, b, c].sorted().map(count => Nat.from_u64(count).mul(scale)) else {
    panic("there are three counts")
  }

  text = "{Estimate { value, low, high, trials: 256 }}".replace("(", "").replace(")", "")
  [_, low_text, "to", high_text] = text.words().list() else panic("{text} has no range")
  (shown_low, low_place) = read_back(low_text)
  (shown_high, high_place) = read_back(high_text)
  expect shown_low.compare(low) <= 0 and shown_low.add(low_place).compare(low) > 0
  expect shown_high.compare(high) >= 0 and shown_high.compare(high.add(high_place)) < 0
}

test "both ends of the range have to be within the error" {
  (low, high) = each((90, 101), (99, 110))
  estimate = Estimate { value: nat(100), low: nat(low), high: nat(high), trials: 256 }
  expect estimate.is_within(0.1, nat(100)) and not estimate.is_within(0.1, nat(99))
}

test "the error is judged exactly, however large the counts are" (gap: u8, scale: u16, parts: u8) {
  shift = each(0, 60, 10_000)
  error = (F64(parts) + 1.0) / 4096.0
  estimate = Estimate { value: nat(0), low: nat(0), high: nat(gap).shl(shift), trials: 256 }
  is_close_enough = Int(gap) * 4096 <= (Int(parts) + 1) * scale
  expect estimate.is_within(error, nat(scale).shl(shift)) == is_close_enough
}

test "a range that's only just too wide isn't within the error" {
  (error, scale) = each((0.5, 2), (0.01, 100), (1e-12, 1_000_000_000_000))
  unit = nat(1).shl(each(0, 10_000))
  estimate = Estimate { value: unit, low: nat(0), high: unit, trials: 256 }
  expect estimate.is_within(error, unit.mul(nat(scale)))
  expect not estimate.is_within(error, unit.mul(nat(scale - 1)))
}

// The exact chance of this many hits, from the binomial distribution.
fn chance_of(tally: Tally, rate: F64) -> F64 {
  var ways = 1.0
  for hit in 0..tally.hits { ways *= F64(tally.trials - hit) / F64(hit + 1) }
  ways * rate.pow(F64(tally.hits)) * (1.0 - rate).pow(F64(tally.trials - tally.hits))
}

test "each end of a range misses the true rate no more often than its limit allows" {
  rate = each(0.0, 0.001, 0.02, 0.3, 0.5, 0.77, 0.99, 1.0)
  limit = each(1.0, 5.0, 20.0)
  var too_high = 0.0, too_low = 0.0
  for hits in 0..=256 {
    tally = Tally { hits, trials: 256 }
    (fewest, most) = tally.plausible_hits(limit)
    if F64(fewest) > rate * 256.0 { too_high += chance_of(tally, rate) }
    if F64(most) < rate * 256.0 { too_low += chance_of(tally, rate) }
  }

  expect too_high <= (-limit).exp() and too_low <= (-limit).exp()
}

test "both ends of all the rounds together stay within the risk" {
  risk = each(0.5, 0.01, 1e-300)
  var total = 0.0
  for round in 1..64 { total += 2.0 * (-surprise_limit(risk, round)).exp() }
  expect 0.9 * risk < total <= risk
}

// With no hits, the bound is (1 - rate)^trials <= e^-limit. Near a half, it's about the normal one.
expect Tally { hits: 0, trials: 10_000 }.plausible_hits(4.5) == (0, 5)
expect Tally { hits: 5000, trials: 10_000 }.plausible_hits(4.51) == (4849, 5151)

test "with no candidates, the answer is exact and takes no trials" {
  estimate = estimate_count(nat(7), nat(0), 0.01, () => panic("no trial is needed"), _ => false)
  expect estimate == Estimate { value: nat(7), low: nat(7), high: nat(7), trials: 0 }
}

test "the trials go on until the estimate is good enough" {
  var rng = random.new(1)
  estimate = estimate_count(
    nat(1000),
    nat(4000),
    0.001,
    () => rng.chance(0.25),
    so_far => so_far.is_within(0.02, so_far.low),
  )

  expect estimate.trials > first_round_trials and estimate.is_within(0.02, estimate.low)
  expect estimate.low.compare(nat(2000)) <= 0 and estimate.high.compare(nat(2000)) >= 0
}

// This many candidates divide evenly among any round's trials, so nothing is rounded.
const many = nat(1 << 40)

// The estimates of a call's first ten rounds, when every fourth trial is a hit.
fn ten_rounds(risk: Fraction) -> List<Estimate> {
  var trials = 0, rounds = List<Estimate>()
  _ = estimate_count(
    nat(0),
    many,
    risk,
    () => {
      trials += 1
      trials % 4 == 0
    },
    so_far => {
      rounds.push(so_far)
      rounds.size == 10
    },
  )

  rounds
}

test "the ranges of all of a call's rounds together stay within the risk" {
  risk = each(0.5, 0.01, 1e-30)
  var spent = 0.0
  for estimate in ten_rounds(risk) {
    expect ratio(estimate.value, many) == 0.25
    for end in [estimate.low, estimate.high] {
      spent += chance_of_fluke(0.25, ratio(end, many), estimate.trials)
    }
  }

  expect spent <= risk
}

test "each round's range is the narrowest that its share of the risk allows" {
  risk = each(0.5, 0.01, 1e-30)
  for earlier, estimate in ten_rounds(risk) {
    share = risk / F64(2 * (earlier + 1) * (earlier + 2))
    one_hit = 1.0 / F64(estimate.trials)
    for (end, inward) in [(estimate.low, one_hit), (estimate.high, -one_hit)] {
      expect chance_of_fluke(0.25, ratio(end, many), estimate.trials) <= share
      expect chance_of_fluke(0.25, ratio(end, many) + inward, estimate.trials) > share
    }
  }
}
