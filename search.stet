// Decides whether some blocks together cover another, without listing any points.
//
// The search splits the target at the ends of the other blocks' sides, until a part is inside one
// block or has a corner that's in none. A limit only cuts it short, and never changes its course.
//
// A block that a split goes through has to be searched on both sides, and that's what multiplies
// the work. So the search splits at a *seam*, which goes through no block, wherever there is one.
// The pieces of a set that was cut in two, again and again, always have one.
import ./blocks { Block, whole_axis }
import ./boxes { Side }
import ./covers { Cover, is_in }

pub type Finding = gap(List<Int>) | covered(Set<Int>) | undecided

// Looks for a point of the target that's in none of the blocks at the indexes in `others`. It takes
// a step for each side that it compares with a region, and won't split one once the steps run out.
pub fn search(target: Block, blocks: [Block], others: [Int], edit steps_left: Int) -> Finding {
  claim if result is :gap(point) {
    target.covers(point) and every index in others { not is_in(point, blocks, index) }
  }

  claim if result is :covered(by) {
    (every index in by { others.has(index) }) and every point: [Int] {
      if target.covers(point) {
        any index in by { is_in(point, blocks, index) }
      }
    }
  }

  var trail = Trail.new(target, blocks, others, edit steps_left)
  loop {
    invariant trail.holds(blocks, others)

    // Each answer is checked before it's given, so no proof depends on how the region is split.
    match trail.survey(blocks, edit steps_left) {
      :corner_is_free => {
        point = trail.region.map(side => side.low)
        if not target.has(point) or others.any(index => blocks[index].has(point)) {
          panic("the search found a gap that isn't one")
        }

        return :gap(point)
      }
      :inside(index) => if trail.back_up(Cover.of(blocks, index)) is some(cover) {
        if not target.is_inside(cover.block) { panic("the search missed a part of its target") }
        return :covered(cover.by)
      }
      :crossed(crossing) => {
        if steps_left <= 0 { return :undecided }
        (axis, avoided) = trail.choose_cut(crossing, blocks, edit steps_left)
        trail.split(axis, avoided, none)
      }
    }
  }
}

// The part of the target that's being searched, and the splits that led to it. These are kept in a
// list, since there can be more of them than the stack has room for.
type Trail {
  region: List<Side>,
  // The first `live_count` of these indexes include every block that overlaps the region.
  candidates: List<Int>,
  live_count: Int,
  // How each live block cuts the region, by index. A split only changes one side, so these are
  // updated and not counted again, and `undo` has what they were.
  cuts: List<Cuts>,
  undo: List<(Int, Cuts)> = [],
  splits: List<Split> = [],
}

// How many low and high ends of a block's sides cut the region. `axes` has the bit for each axis
// that the block limits, which saves looking up most of the others.
data Cuts { low: Int = 0, high: Int = 0, axes: u64 = 0 }

fn bit_for(axis: Int) -> u64 { u64(1) << (axis & 63) }

// A live block's side on this axis, or none if it doesn't limit it.
inline fn Trail.side_of(self, index: Int, axis: Int, blocks: [Block]) -> Side? {
  if (@cuts[index].axes & bit_for(axis)) == 0 { none } else { blocks[index].sides.get(axis) }
}

// What the trail had before a split, and what covers its first part.
data Split { axis: Int, side: Side, live_count: Int, undo_size: Int, first: Cover? }

// The region's lowest corner is in no block, or the region is inside one, or it has to be split.
type Survey = corner_is_free | inside(Int) | crossed(Crossing)

// The block with the fewest cuts, and the same among those that have the region's lowest corner.
data Crossing { simplest: Int, at_corner: Int }

// The trail only names the allowed blocks, and each cover that it has saved is true.
spec fn Trail.holds(self, blocks: [Block], allowed: [Int]) -> Bool {
  (every index in @candidates { allowed.has(index) }) and every split in @splits {
    if split.first is some(cover) { cover.holds(blocks, allowed) }
  }
}

fn Trail.new(target: Block, blocks: [Block], others: [Int], edit steps_left: Int) -> Trail {
  claim result.holds(blocks, others)

  var region = List.filled(target.axis_count, whole_axis)
  for axis, side in target.sides { region[axis] = side }

  var candidates = List<Int>(), cuts = List.filled(blocks.size, Cuts {})
  for index in others {
    if blocks[index].axis_count != target.axis_count { continue }
    steps_left -= blocks[index].sides.size
    cuts[index] = count_cuts(blocks[index], region) else continue
    candidates.push(index)
  }

  Trail { region, live_count: candidates.size, candidates, cuts }
}

// Returns none if the block misses the region.
fn count_cuts(block: Block, region: [Side]) -> Cuts? {
  var cuts = Cuts {}
  for axis, side in block.sides {
    span = region[axis]
    if side.low > span.high or side.high < span.low { return none }
    cuts.low += Int(side.low > span.low)
    cuts.high += Int(side.high < span.high)
    cuts.axes |= bit_for(axis)
  }

  cuts
}

// Compares each live block with the side that the latest split narrowed, as it was and as it is. It
// sets aside the blocks that now miss the region, and says what the rest make of it.
fn Trail.survey(edit self, blocks: [Block], edit steps_left: Int) -> Survey {
  claim every index in @candidates { (old @candidates).has(index) }
  claim if result is :inside(index) { (old @candidates).has(index) }

  (axis, was, span) = match @splits.last() {
    some(split) => (split.axis, split.side, @region[split.axis])
    none => (0, whole_axis, whole_axis)
  }

  var simplest = 0, fewest = Int.max_value(), at_corner = 0, fewest_at_corner = Int.max_value()
  var at = 0
  while at < @live_count {
    index = @candidates[at]
    steps_left -= 2
    var cuts = @cuts[index]
    if @side_of(index, axis, blocks) is some(side) {
      if side.low > span.high or side.high < span.low {
        @live_count -= 1
        @candidates.swap(at, @live_count)
        continue
      }

      cuts.low -= Int(was.low < side.low <= span.low)
      cuts.high -= Int(span.high <= side.high < was.high)
      if cuts != @cuts[index] { @undo.push((index, replace(edit @cuts[index], cuts))) }
    }

    count = cuts.low + cuts.high
    if count == 0 {
      steps_left -= blocks[index].sides.size  // Its cover is about to be compared with another.
      return :inside(index)
    }

    if count < fewest { (simplest, fewest) = (index, count) }
    if count < fewest_at_corner and cuts.low == 0 { (at_corner, fewest_at_corner) = (index, count) }
    at += 1
  }

  if fewest_at_corner == Int.max_value() { return :corner_is_free }
  :crossed(Crossing { simplest, at_corner })
}

// Returns an axis to split on, and a side there that the first part has to avoid.
fn Trail.choose_cut(
  self,
  crossing: Crossing,
  blocks: [Block],
  edit steps_left: Int,
) -> (Int, Side) {
  // One cut leaves no choice, so that's always worth making. And every block cuts the axis that a
  // seam is on, so only the simplest one's axes need to be tried.
  cuts = @cuts[crossing.simplest]
  steps_left -= blocks[crossing.simplest].sides.size
  for axis, side in blocks[crossing.simplest].sides {
    if @region[axis].is_inside(side) { continue }
    if cuts.low + cuts.high == 1 { return (axis, side) }
    if @below_seam(axis, blocks, edit steps_left) is some(below) { return (axis, below) }
  }

  // Otherwise, only a block that has the corner is in the way of a gap. Step past whichever of its
  // ends goes through the fewest others.
  var best: (Int, Side)? = none, fewest = Int.max_value()
  steps_left -= blocks[crossing.at_corner].sides.size
  for axis, side in blocks[crossing.at_corner].sides {
    if @region[axis].is_inside(side) { continue }
    steps_left -= @live_count
    severed = @candidates[..@live_count].count(index => {
      other = @side_of(index, axis, blocks) else return true
      other.low <= side.high < other.high
    })

    if severed < fewest { (best, fewest) = ((axis, side), severed) }
  }

  best else panic("the block doesn't cross the region")
}

// The part of the region's side that's below the lowest seam on this axis, if it has one.
fn Trail.below_seam(self, axis: Int, blocks: [Block], edit steps_left: Int) -> Side? {
  span = @region[axis]
  var sides = List<Side>()
  for index in @candidates[..@live_count] {
    steps_left -= 1
    side = blocks[index].side(axis)
    if span.is_inside(side) { return none }
    sides.push(side)
  }

  sides.sort_by_int(side => side.low)
  var high = span.low
  for side in sides {
    if side.low <= high { high = max(high, side.high) }
  }

  if high < span.high { Side { low: span.low, high } } else { none }
}

// Splits the region on this axis, and goes on with a part that's beyond `avoided`.
fn Trail.split(edit self, axis: Int, avoided: Side, take first: Cover?) {
  side = @region[axis]
  @splits.push(Split { axis, side, live_count: @live_count, undo_size: @undo.size, first })
  @region[axis] = if avoided.low > side.low {
    Side { low: side.low, high: avoided.low - 1 }
  } else {
    Side { low: avoided.high + 1, high: side.high }
  }
}

// Takes a cover of the region, and moves to the next part that's left to search. If there's none,
// it returns a cover of the whole target.
fn Trail.back_up(edit self, take found: Cover) -> Cover? {
  claim every blocks: [Block] {
    every allowed: [Int] {
      if (old self).holds(blocks, allowed) and (old found).holds(blocks, allowed) {
        @holds(blocks, allowed) and if result is some(cover) { cover.holds(blocks, allowed) }
      }
    }
  }

  var cover = found
  while @splits.pop() is some(split) {
    @region[split.axis] = split.side
    @live_count = split.live_count
    while @undo.size > split.undo_size and @undo.pop() is some((index, cuts)) {
      @cuts[index] = cuts
    }

    // A cover often reaches past the split. Skipping what it reaches keeps blocks that make no
    // difference from multiplying the work.
    reach = cover.block.side(split.axis)
    if split.side.is_inside(reach) { continue }
    if split.first is some(first) {
      cover = first.joined(cover, split.axis)
    } else {
      @split(split.axis, reach, cover)
      return none
    }
  }

  cover
}
