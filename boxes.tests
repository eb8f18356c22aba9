import random
import ./helpers { every_int, is_plausible, is_uniform, nat }

expect Box([(1, 3), (-2, 2)]).size() == nat(15)
expect Box([(7, 7)]).size() == nat(1)
expect Box([]).size() == nat(1)
expect Box([every_int, every_int, every_int]).size() == nat(2).pow(192)
expect Box([(0, 1), (5, 4)]) fails BackwardSide { axis: 1 }
expect "{BackwardSide { axis: 1 }}" == "side 1 of the box ends before it starts"

test "a box has its corners, and nothing beyond them" {
  box = Box([(1, 3), (-2, 2)])
  expect box.has([1, -2]) and box.has([3, 2])
  expect not box.has([0, 0]) and not box.has([4, 0])
  expect not box.has([2, -3]) and not box.has([2, 3])
}

test "a box has no point of another dimension" {
  box = Box([(1, 3), (-2, 2)])
  expect not box.has([2]) and not box.has([2, 0, 0])
}

test "every draw is in the box" (ends: List<(Int, Int)>, seed: Int) {
  box = Box(ends.map(((a, b)) => (min(a, b), max(a, b))))
  var rng = random.new(seed)
  expect box.has(box.draw(edit rng))
}

test "every point is drawn equally often" {
  box = Box([(1, 3), (-2, 2)])
  var rng = random.new(1), counts = Map<List<Int>, Int>()
  for _ in 0..15_000 { counts.increment(box.draw(edit rng)) }
  expect is_uniform(counts.values(), 15)
}

test "a side with more values than an Int can count is drawn evenly" {
  box = Box([every_int, (-(1 << 62), Int.max_value())])
  var rng = random.new(2)
  points = List.filled_by(6000, _ => box.draw(edit rng))
  expect is_plausible(points.count(point => point[0] < 0), 6000, 1.0 / 2.0)
  expect is_plausible(points.count(point => point[1] < 0), 6000, 1.0 / 3.0)
}

test "every bit of a long side's coordinate is random, on either side of 2^63 values" {
  high = each((1 << 62) - 2, (1 << 62) - 1, 1 << 62)
  box = Box([(-(1 << 62), high)])
  var rng = random.new(3)
  points = List.filled_by(1000, _ => box.draw(edit rng))
  for bit in 0..64 {
    expect is_plausible(points.count(point => ((point[0] >> bit) & 1) == 1), 1000, 0.5)
  }
}
