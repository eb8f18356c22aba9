import random
import ./helpers { is_plausible, is_uniform, nat }

expect PartialAssignment(0, []).size() == nat(1)
expect PartialAssignment(5, [(0, true), (4, false)]).size() == nat(8)
expect PartialAssignment(5, [(2, true), (2, true)]).size() == nat(16)
expect PartialAssignment(1000, [(999, true)]).size() == nat(2).pow(999)

expect PartialAssignment(5, [(5, true)]) fails :out_of_range(5)
expect PartialAssignment(5, [(-1, true)]) fails :out_of_range(-1)
expect PartialAssignment(5, [(2, true), (0, true), (2, false)]) fails :contradicted(2)
expect "{BadVariable.out_of_range(5)}" == "there's no variable 5"
expect "{BadVariable.contradicted(2)}" == "variable 2 is fixed as both true and false"

test "a member agrees with every fixed variable, and has a value for each of the others" {
  set = PartialAssignment(3, [(0, true), (2, false)])
  expect set.has([true, true, false]) and set.has([true, false, false])
  expect not set.has([false, true, false]) and not set.has([true, true, true])
  expect not set.has([true, true]) and not set.has([true, true, false, false])
}

test "every draw is a member" (fixed: Map<u8, Bool>, seed: Int) {
  set = PartialAssignment(256, fixed.map((variable, value) => (Int(variable), value)))
  var rng = random.new(seed)
  expect set.has(set.draw(edit rng))
}

test "every member is drawn equally often" {
  set = PartialAssignment(6, [(1, true), (4, false)])
  var rng = random.new(1), counts = Map<List<Bool>, Int>()
  for _ in 0..16_000 { counts.increment(set.draw(edit rng)) }
  expect is_uniform(counts.values(), 16)
}

test "variables beyond the first 64 get fair flips of their own" {
  set = PartialAssignment(130, [])
  var rng = random.new(2)
  draws = List.filled_by(2000, _ => set.draw(edit rng))
  for variable in 0..130 {
    expect is_plausible(draws.count(values => values[variable]), 2000, 0.5)
    expect is_plausible(
      draws.count(values => values[variable] == values[(variable + 64) % 130]),
      2000,
      0.5,
    )
  }
}

test "each of 10,000 free variables is true about half the time" {
  set = PartialAssignment(10_000, [])
  var rng = random.new(3)
  draws = List.filled_by(100, _ => set.draw(edit rng))
  for variable in 0..10_000 {
    expect is_plausible(draws.count(values => values[variable]), 100, 0.5)
  }
}

test "one wrong variable among many is noticed, wherever it is" {
  set = PartialAssignment(20, List.filled_by(20, variable => (variable, true)))
  var values = List.filled(20, true)
  expect set.has(values)
  values[each(0..20)] = false
  expect not set.has(values)
}
