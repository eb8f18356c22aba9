// Decides whether some blocks together cover another, without listing any points.
//
// The search splits the target at the ends of the other blocks' sides, until a part is inside one
// block or has a corner that's in none. A limit only cuts it short, and never changes its course.
import ./blocks { Block, whole_axis }
import ./boxes { Side }
import ./covers { Cover, is_in }

pub type Finding = gap(List<Int>) | covered(Set<Int>) | undecided

// Looks for a point of the target that's in none of the blocks at the indexes in `others`. It takes
// a step for each side that it compares with a region, and won't split one once the steps run out.
pub fn search(target: Block, blocks: [Block], others: [Int], edit steps_left: Int) -> Finding {
  claim if result is :gap(point) {
    target.covers(point) and every index in others { not is_in(point, blocks, index) }
  }

  claim if result is :covered(by) {
    (every index in by { others.has(index) }) and every point: [Int] {
      if target.covers(point) {
        any index in by { is_in(point, blocks, index) }
      }
    }
  }

  var trail =
    Trail.new(target, others.filter(index => blocks[index].axis_count == target.axis_count))
  loop {
    invariant trail.holds(blocks, others)

    // Each answer is checked before it's given, so no proof depends on how the region is split.
    match trail.survey(blocks, edit steps_left) {
      :corner_is_free => {
        point = trail.region.map(side => side.low)
        if not target.has(point) or others.any(index => blocks[index].has(point)) {
          panic("the search found a gap that isn't one")
        }

        return :gap(point)
      }
      :inside(index) => if trail.back_up(Cover.of(blocks, index)) is some(cover) {
        if not target.is_inside(cover.block) { panic("the search missed a part of its target") }
        return :covered(cover.by)
      }
      :crossed_by(index) => {
        if steps_left <= 0 { return :undecided }
        trail.step_outside(blocks[index])
      }
    }
  }
}

// The part of the target that's being searched, and the splits that led to it. These are kept in a
// list, since there can be more of them than the stack has room for.
type Trail {
  region: List<Side>,
  // The first `live_count` of these indexes include every block that overlaps the region.
  candidates: List<Int>,
  live_count: Int,
  splits: List<Split> = [],
}

// What the region's side and the live count were before a split, and what covers its first part.
data Split { axis: Int, side: Side, live_count: Int, first: Cover? = none }

// The region's lowest corner is in no block, or the region is inside one, or it has to be split.
type Survey = corner_is_free | inside(Int) | crossed_by(Int)

// The trail only names the allowed blocks, and each cover that it has saved is true.
spec fn Trail.holds(self, blocks: [Block], allowed: [Int]) -> Bool {
  (every index in @candidates { allowed.has(index) }) and every split in @splits {
    if split.first is some(cover) { cover.holds(blocks, allowed) }
  }
}

fn Trail.new(target: Block, take candidates: List<Int>) -> Trail {
  var region = List.filled(target.axis_count, whole_axis)
  for axis, side in target.sides { region[axis] = side }
  Trail { region, live_count: candidates.size, candidates }
}

// Sets aside the blocks that miss the region, and picks one to split it by. The fewer of a block's
// ends cut the region, the fewer parts are left to search. One cut leaves no choice, so that's
// always worth making. Otherwise, only a block that has the corner is in the way of a gap.
fn Trail.survey(edit self, blocks: [Block], edit steps_left: Int) -> Survey {
  claim every index in @candidates { (old @candidates).has(index) }
  claim if result is :inside(index) { (old @candidates).has(index) }

  var best = 0, fewest = Int.max_value(), is_corner_free = true, at = 0
  while at < @live_count {
    index = @candidates[at]
    steps_left -= blocks[index].sides.size
    (low_cuts, high_cuts) = count_cuts(blocks[index], @region) else {
      @live_count -= 1
      @candidates.swap(at, @live_count)
      continue
    }

    (cuts, has_corner) = (low_cuts + high_cuts, low_cuts == 0)
    if cuts == 0 { return :inside(index) }
    if cuts < fewest and (cuts == 1 or has_corner) { (best, fewest) = (index, cuts) }
    is_corner_free &= not has_corner
    at += 1
  }

  if is_corner_free { :corner_is_free } else { :crossed_by(best) }
}

// How many low and high ends of the block's sides cut the region, or none if the two don't overlap.
fn count_cuts(block: Block, region: [Side]) -> (Int, Int)? {
  var low_cuts = 0, high_cuts = 0
  for axis, side in block.sides {
    span = region[axis]
    if side.low > span.high or side.high < span.low { return none }
    low_cuts += Int(side.low > span.low)
    high_cuts += Int(side.high < span.high)
  }

  (low_cuts, high_cuts)
}

// Splits the region at one end of a block that crosses it, and goes on with the part beyond that.
fn Trail.step_outside(edit self, block: Block) {
  for axis, side in block.sides {
    if @region[axis].is_inside(side) { continue }
    @split(Split { axis, side: @region[axis], live_count: @live_count }, side)
    return
  }

  panic("the block doesn't cross the region")
}

// Narrows the region to a part of the split's side that's beyond `avoided`.
fn Trail.split(edit self, take split: Split, avoided: Side) {
  @region[split.axis] = if avoided.low > split.side.low {
    Side { low: split.side.low, high: avoided.low - 1 }
  } else {
    Side { low: avoided.high + 1, high: split.side.high }
  }

  @live_count = split.live_count
  @splits.push(split)
}

// Takes a cover of the region, and moves to the next part that's left to search. If there's none,
// it returns a cover of the whole target.
fn Trail.back_up(edit self, take found: Cover) -> Cover? {
  claim every blocks: [Block] {
    every allowed: [Int] {
      if (old self).holds(blocks, allowed) and (old found).holds(blocks, allowed) {
        @holds(blocks, allowed) and if result is some(cover) { cover.holds(blocks, allowed) }
      }
    }
  }

  var cover = found
  while @splits.pop() is some(split) {
    @region[split.axis] = split.side

    // A cover often reaches past the split. Skipping what it reaches keeps blocks that make no
    // difference from multiplying the work.
    reach = cover.block.side(split.axis)
    if split.side.is_inside(reach) { continue }
    if split.first is some(first) {
      cover = first.joined(cover, split.axis)
    } else {
      @split(Split { ..split, first: cover }, reach)
      return none
    }
  }

  cover
}
