// Sets of points with whole coordinates, where each coordinate has a range of its own.

pub module

import big { Nat }
import random { Rng }
import ./blocks { Block, BoxLike }
import ./clues { Clues, meets_all }
import ./overlap { Drawable, Nestable }

// The whole numbers from low to high, including both.
pub data Side { low: Int, high: Int } where low <= high

// A point has one coordinate for each of a box's sides, so boxes with different numbers of sides
// have no point in common.
pub type Box { pub readonly sides: List<Side> }

// The side at this position ends before it starts.
pub data BackwardSide { axis: Size }

BackwardSide is Shown {
  fn text(self) -> Text { "side {@axis} of the box ends before it starts" }
}

// Makes a box from a (low, high) pair for each axis. Both ends are included.
pub fn Box.new(ranges: [(Int, Int)]) -> Box fails BackwardSide {
  claim fails == ranges.any(((low, high)) => low > high)
  claim if succeeds {
    result.sides.size == ranges.size
      and every axis, side in result.sides { (side.low, side.high) == ranges[axis] }
  }

  var sides = List<Side>()
  for axis, (low, high) in ranges {
    if low > high { fail BackwardSide { axis } }
    sides.push(Side { low, high })
  }

  Box { sides }
}

// How many clues are tested between branches. Unlike a fixed variable, one side can turn nearly
// every point away, so testing a second with it would often be wasted.
const batch = 1

pub Box is Drawable {
  Member = List<Int>

  fn size(self) -> Nat {
    claim result.value() == volume(@sides)

    var product = Nat.from_u64(1)
    for side in @sides { product = product.mul(side.size()) }
    product
  }

  fn draw(self, edit rng: Rng) -> List<Int> {
    claim @covers(result)

    var point = List<Int>()
    point.reserve(@sides.size)
    for side in @sides { point.push(side.draw(edit rng)) }
    point
  }

  fn has(self, point: List<Int>) -> Bool {
    claim result == @covers(point)

    if point.size != @sides.size { return false }
    for axis, side in @sides {
      if not side.has(point[axis]) { return false }
    }

    true
  }

  fn has_given_clues(self, point: List<Int>, edit clues: Clues) -> Bool {
    claim result == @covers(point)

    point.size == @sides.size
      and meets_all(@sides.size, edit clues, batch, axis => @sides[axis].has(point[axis]))
  }
}

pub Box is Nestable {
  fn is_inside(self, other: Box) -> Bool {
    claim if result {
      every point: [Int] {
        if @covers(point) { other.covers(point) }
      }
    }

    claim if not result {
      @covers(@corner_avoiding(other)) and not other.covers(@corner_avoiding(other))
    }

    if other.sides.size != @sides.size { return false }
    for axis, side in @sides {
      if side.low < other.sides[axis].low or side.high > other.sides[axis].high { return false }
    }

    true
  }
}

pub Box is BoxLike {
  fn block(self) -> Block {
    var sides = Map<Int, Side>()
    for axis, side in @sides { sides[axis] = side }

    prove every axis, side in @sides { sides.get(axis) == side }
    Block(@sides.size, sides)
  }

  fn member_at(point: [Int]) -> List<Int> { copy point }

  spec fn contains(self, point: List<Int>) -> Bool { @covers(point) }
  spec fn member_for(point: [Int]) -> List<Int> { point }
  spec fn point_for(point: List<Int>) -> [Int] { point }
}

// What it means for a point to be in a box.
pub spec fn Box.covers(self, point: [Int]) -> Bool {
  point.size == @sides.size and every axis, side in @sides { side.low <= point[axis] <= side.high }
}

// A corner of this box that's outside the other, if any point is.
spec fn Box.corner_avoiding(self, other: Box) -> [Int] {
  range_list(0, @sides.size).map(axis => {
    side = @sides[axis]
    if other.sides.get(axis) is some(limit) and side.high > limit.high {
      side.high
    } else {
      side.low
    }
  })
}

// The product of the sides' lengths.
pub spec fn volume(sides: [Side]) -> Int {
  claim result >= 1

  last = sides.last() else return 1
  volume(sides[..sides.size - 1]) * (last.high - last.low + 1)
}

internal fn Side.has(self, coordinate: Int) -> Bool { @low <= coordinate <= @high }

internal fn Side.is_inside(self, other: Side) -> Bool { other.low <= @low and @high <= other.high }

// A side can have as many as 2^64 values, but the distance between its ends always fits.
fn Side.span(self) -> u64 { u64(i128(@high) - @low) }

fn Side.size(self) -> Nat {
  claim result.value() == @high - @low + 1

  Nat.from_u64(@span()).add(Nat.from_u64(1))
}

fn Side.draw(self, edit rng: Rng) -> Int {
  claim @low <= result <= @high

  // The coordinate is the generator's choice from the whole side, or else from all Ints.
  claim if @span() < Int.max_value() {
    last Rng.between(_, @low, @high) returned chosen and result == chosen
  } else {
    last Rng.next returned bits and result == Int.wrap(bits)
  }

  if @span() < Int.max_value() { return rng.between(@low, @high) }

  // This side is too long for `between`. It has at least half of all Ints, so few tries are needed.
  loop {
    coordinate = Int.wrap(rng.next())
    if @has(coordinate) { return coordinate }
  }
}
