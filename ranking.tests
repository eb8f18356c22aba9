import random
import ./helpers { is_plausible, is_uniform, nat }

expect Ranking([nat(2), nat(0), nat(5), nat(2)]).order == [2, 0, 3, 1]

test "a set holds one ticket for each of its members" (sizes: List<u8>) {
  ranking = Ranking(sizes.map(size => nat(size)))
  var held = List.filled(sizes.size, 0)
  for ticket in 0..sizes.sum(size => Int(size)) {
    held[ranking.order[ranking.holder_of(nat(ticket))]] += 1
  }

  expect held == sizes.map(size => Int(size))
}

test "sets that are too large for a float are picked by size" {
  unit = nat(10).pow(400)
  ranking = Ranking([unit, unit.mul(nat(6)), unit.mul(nat(3))])
  var rng = random.new(1)
  among_all = List.filled_by(5000, _ => ranking.pick_from(0, edit rng))
  for rank, chance in [0.6, 0.3, 0.1] {
    expect is_plausible(among_all.count(pick => pick == rank), 5000, chance)
  }

  after_largest = List.filled_by(5000, _ => ranking.pick_from(1, edit rng))
  for rank, chance in [0.0, 0.75, 0.25] {
    expect is_plausible(after_largest.count(pick => pick == rank), 5000, chance)
  }
}

test "an empty set is never picked" {
  var rng = random.new(2)
  expect Ranking([]).pick_from(0, edit rng) is none
  expect Ranking([nat(0), nat(0)]).pick_from(0, edit rng) is none
  expect Ranking([nat(0), nat(4)]).pick_from(1, edit rng) is none
}

test "every number below a small limit is equally likely" {
  limit = each(1, 2, 5, 8, 9)
  var rng = random.new(3), counts = Map<u64?, Int>()
  for _ in 0..4000 {
    counts.increment(random_below(nat(limit), edit rng).to_u64())
  }

  expect is_uniform(counts.values(), limit)
}

test "both ends of a number below a large limit are random" {
  shift = each(62, 63, 64, 200)
  var rng = random.new(4), counts = Map<(u64?, Bool), Int>()
  for _ in 0..4000 {
    number = random_below(nat(3).shl(shift), edit rng)
    counts.increment((number.shr(shift).to_u64(), number.is_odd()))
  }

  expect is_uniform(counts.values(), 6)
}

test "every bit of a number below a large limit is a fair flip of its own" {
  var rng = random.new(5)
  numbers = List.filled_by(1000, _ => random_below(nat(3).shl(400), edit rng))
  for bit in 0..400 {
    repeats = numbers.count(number => number.has_bit(bit) == number.has_bit((bit + 64) % 400))
    expect is_plausible(numbers.count(number => number.has_bit(bit)), 1000, 0.5)
    expect is_plausible(repeats, 1000, 0.5)
  }
}
