// The one form in which both built-in kinds of set are searched for exact answers.
import ./boxes { Side }
import ./overlap { Drawable, Nestable }

internal trait BoxLike: Drawable + Nestable {
  // Returns the points that stand for this set's members.
  block(self) -> Block

  // Returns the member that a point stands for.
  member_at(point: [Int]) -> Self.Member
}

pub const whole_axis = Side { low: Int.min_value(), high: Int.max_value() }

// A box that only lists the sides that it limits, so that fixing 3 of 1,000 variables takes 3
// entries. On each other axis, it has every Int.
pub type Block { pub readonly axis_count: Size, pub readonly sides: Map<Int, Side> }
  claim every axis, _ in @sides { 0 <= axis < @axis_count }

pub fn Block.new(axis_count: Size, take sides: Map<Int, Side>) -> Block {
  proved require every axis, _ in sides { 0 <= axis < axis_count }

  Block { axis_count, sides }
}

pub fn Block.side(self, axis: Int) -> Side { @sides.get(axis) else whole_axis }

pub fn Block.has(self, point: [Int]) -> Bool {
  point.size == @axis_count and @sides.all((axis, side) => side.has(point[axis]))
}

pub fn Block.is_inside(self, other: Block) -> Bool {
  other.axis_count == @axis_count and other.sides.all((axis, side) => @side(axis).is_inside(side))
}

// The points that both blocks have. There have to be some.
pub fn Block.intersection(self, other: Block) -> Block {
  require other.axis_count == @axis_count

  var sides = copy @sides
  for axis, side in other.sides { narrow(edit sides, axis, side) }
  Block { axis_count: @axis_count, sides }
}

// A block whose points are all in one of these two. Their sides have to overlap on every other
// axis, and at least meet on this one.
pub fn Block.joined(take self, other: Block, axis: Int) -> Block {
  require other.axis_count == @axis_count, 0 <= axis < @axis_count
  require meet(@side(axis), other.side(axis))

  (mine, theirs) = (@side(axis), other.side(axis))
  var sides = take @sides
  for limited, side in other.sides {
    if limited != axis { narrow(edit sides, limited, side) }
  }

  sides[axis] = Side { low: min(mine.low, theirs.low), high: max(mine.high, theirs.high) }
  Block { axis_count: @axis_count, sides }
}

fn narrow(edit sides: Map<Int, Side>, axis: Int, limit: Side) {
  edit side = sides.get_or_insert(axis, limit)
  side = Side { low: max(side.low, limit.low), high: min(side.high, limit.high) }
}

// Whether there's no whole number between two sides.
fn meet(a: Side, b: Side) -> Bool { i128(max(a.low, b.low)) - 1 <= min(a.high, b.high) }
