// The one form in which both built-in kinds of set are searched for exact answers.
import ./boxes { Side }
import ./overlap { Drawable, Nestable }

// This is internal, so that callers can name it, by overlap's alias, but can't see a Block.
internal trait BoxLike: Drawable + Nestable {
  // Returns the points that stand for this set's members.
  block(self) -> Block
    claim stands_for(result, self)

  // Returns the member that a point stands for.
  member_at(point: [Int]) -> Self.Member
    claim identical(result, Self.member_for(point))

  // For claims: whether this is a member, the member for a point, and some point for a member.
  spec contains(self, member: Self.Member) -> Bool
  spec member_for(point: [Int]) -> Self.Member
  spec point_for(member: Self.Member) -> [Int]
}

// Whether a block has just the points that stand for a set's members, and one for each of them.
internal spec fn stands_for<S: BoxLike>(block: Block, set: S) -> Bool {
  (every point: [Int] { block.covers(point) == set.contains(S.member_for(point)) })
    and every member: S.Member { set.contains(member) == block.covers(S.point_for(member)) }
}

pub const whole_axis = Side { low: Int.min_value(), high: Int.max_value() }

// A box that only lists the sides that it limits, so that fixing 3 of 1,000 variables takes 3
// entries. On each other axis, it has every Int.
pub type Block { pub readonly axis_count: Size, pub readonly sides: Map<Int, Side> }
  claim every axis, _ in @sides { 0 <= axis < @axis_count }

pub fn Block.new(axis_count: Size, take sides: Map<Int, Side>) -> Block {
  proved require every axis, _ in sides { 0 <= axis < axis_count }

  Block { axis_count, sides }
}

pub fn Block.side(self, axis: Int) -> Side { @sides.get(axis) else whole_axis }

// What it means for a point to be in a block.
pub spec fn Block.covers(self, point: [Int]) -> Bool {
  point.size == @axis_count and every axis, side in @sides { side.low <= point[axis] <= side.high }
}

pub fn Block.has(self, point: [Int]) -> Bool {
  claim result == @covers(point)

  point.size == @axis_count and @sides.all((axis, side) => side.has(point[axis]))
}

pub fn Block.is_inside(self, other: Block) -> Bool {
  claim if result {
    every point: [Int] {
      if @covers(point) { other.covers(point) }
    }
  }

  other.axis_count == @axis_count and other.sides.all((axis, side) => @side(axis).is_inside(side))
}

// The points that both blocks have. There have to be some.
pub fn Block.intersection(self, other: Block) -> Block {
  require other.axis_count == @axis_count
  claim every point: [Int] {
    result.covers(point) == (@covers(point) and other.covers(point))
  }

  var sides = copy @sides
  narrow(edit sides, other.sides)
  Block { axis_count: @axis_count, sides }
}

// A block whose points are all in one of these two. Their sides have to overlap on every other
// axis, and at least meet on this one.
pub fn Block.joined(take self, other: Block, axis: Int) -> Block {
  require other.axis_count == @axis_count, 0 <= axis < @axis_count
  require meet(@side(axis), other.side(axis))
  claim every point: [Int] {
    if result.covers(point) { (old self).covers(point) or other.covers(point) }
  }

  (mine, theirs) = (@side(axis), other.side(axis))
  var sides = take @sides
  sides.swap_remove(axis)
  narrow(edit sides, other.sides)
  sides[axis] = Side { low: min(mine.low, theirs.low), high: max(mine.high, theirs.high) }
  Block { axis_count: @axis_count, sides }
}

// Cuts each side down to what it shares with the limit on its axis.
fn narrow(edit sides: Map<Int, Side>, limits: Map<Int, Side>) {
  claim every axis: Int {
    is_shared(sides.get(axis), (old sides).get(axis), limits.get(axis))
  }

  for axis, limit in limits {
    invariant every at: Int {
      is_shared(
        sides.get(at),
        (old sides).get(at),
        if _rest.has(at) { none } else { limits.get(at) },
      )
    }

    edit side = sides.get_or_insert(axis, limit)
    side = Side { low: max(side.low, limit.low), high: min(side.high, limit.high) }
  }
}

// Whether a side has just what two others both have. One that's none is a whole axis.
spec fn is_shared(shared: Side?, first: Side?, second: Side?) -> Bool {
  a = first else return shared == second
  b = second else return shared == first
  shared is some(side) and side.low == max(a.low, b.low) and side.high == min(a.high, b.high)
}

// Whether there's no whole number between two sides.
fn meet(a: Side, b: Side) -> Bool { i128(max(a.low, b.low)) - 1 <= min(a.high, b.high) }
