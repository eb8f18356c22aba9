// Decides whether some blocks together cover another, without listing any points.
//
// The search splits the target at the ends of the other blocks' sides, until a part is inside one
// block or has a corner that's in none. A limit only cuts it short, and never changes its course.
//
// A block that a split goes through has to be searched on both sides, and that's what multiplies
// the work. So the search splits at a *seam*, which goes through no block, wherever there is one.
// The pieces of a set that was cut in two, again and again, always have one.
import ./blocks { Block, whole_axis }
import ./boxes { Side }
import ./covers { Cover, is_in }
import ./steps { Steps }

pub type Finding = gap(List<Int>) | covered(Set<Int>) | undecided

// Looks for a point of the target that's in none of the blocks at the indexes in `others`. It
// spends steps on setting up, surveying, choosing cuts and joining covers, and gives up if they've
// run out when it has to split a region.
pub fn search(target: Block, blocks: [Block], others: [Int], edit steps: Steps) -> Finding {
  claim if result is :gap(point) {
    target.covers(point) and every index in others { not is_in(point, blocks, index) }
  }

  claim if result is :covered(by) {
    (every index in by { others.has(index) }) and every point: [Int] {
      if target.covers(point) {
        any index in by { is_in(point, blocks, index) }
      }
    }
  }

  var trail = Trail.new(target, blocks, others, edit steps)
  loop {
    invariant trail.holds(blocks, others)

    // Each answer is checked before it's given, so no proof depends on how the region is split.
    match trail.survey(blocks, edit steps) {
      :corner_is_free => {
        point = trail.region.map(side => side.low)
        if not target.has(point) or others.any(index => blocks[index].has(point)) {
          panic("the search found a gap that isn't one")
        }

        return :gap(point)
      }
      :inside(index) => if trail.back_up(Cover.of(blocks, index)) is some(cover) {
        if not target.is_inside(cover.block) { panic("the search missed a part of its target") }
        return :covered(cover.by)
      }
      :crossed(crossing) => {
        if steps.have_run_out() { return :undecided }
        (axis, avoided) = trail.choose_cut(crossing, blocks, edit steps)
        trail.split(axis, avoided, none)
      }
    }
  }
}

// The part of the target that's being searched, and the splits that led to it. These are kept in a
// list, since there can be more of them than the stack has room for.
type Trail {
  region: List<Side>,
  // The first `live_count` of these indexes include every block that overlaps the region.
  candidates: List<Int>,
  live_count: Int,
  // How each live block cuts the region, by index. A split only changes one side, so these are
  // updated and not counted again, and `undo` has what they were.
  cuts: List<Cuts>,
  undo: List<(Int, Cuts)> = [],
  splits: List<Split> = [],
}

// How many low and high ends of a block's sides cut the region. `axes` has the bit for each axis
// that the block limits, which saves looking up most of the others.
data Cuts { low: Int = 0, high: Int = 0, axes: u64 = 0 }

fn Cuts.count(self) -> Int { @low + @high }

fn bit_for(axis: Int) -> u64 { u64(1) << (axis & 63) }

// A live block's side on this axis, or none if it doesn't limit it.
inline fn Trail.side_of(self, index: Int, axis: Int, blocks: [Block]) -> Side? {
  if (@cuts[index].axes & bit_for(axis)) == 0 { none } else { blocks[index].sides.get(axis) }
}

// What the trail had before a split, and what covers its first part.
data Split { axis: Int, side: Side, live_count: Int, undo_size: Int, first: Cover? }

// How a split changed the region's side on one axis.
data Narrowing { axis: Int, was: Side, now: Side }

// The region's lowest corner is in no block, or the region is inside one, or it has to be split.
type Survey = corner_is_free | inside(Int) | crossed(Crossing)

// The block with the fewest cuts, and the same among those that have the region's lowest corner.
data Crossing { simplest: Fewest = Fewest {}, at_corner: Fewest = Fewest {} }

fn Crossing.consider(edit self, index: Int, cuts: Cuts) {
  found = Fewest { index, cut_count: cuts.count() }
  if found.cut_count < @simplest.cut_count { @simplest = found }
  if found.cut_count < @at_corner.cut_count and cuts.low == 0 { @at_corner = found }
}

// The first block with the fewest cuts so far. Until there's one, the count is more than any has.
data Fewest { index: Int = 0, cut_count: Int = Int.max_value() }

fn Fewest.is_found(self) -> Bool { @cut_count < Int.max_value() }

// The trail only names the allowed blocks, and each cover that it has saved is true.
spec fn Trail.holds(self, blocks: [Block], allowed: [Int]) -> Bool {
  (every index in @candidates { allowed.has(index) }) and every split in @splits {
    if split.first is some(cover) { cover.holds(blocks, allowed) }
  }
}

fn Trail.new(target: Block, blocks: [Block], others: [Int], edit steps: Steps) -> Trail {
  claim result.holds(blocks, others)

  var region = List.filled(target.axis_count, whole_axis)
  for axis, side in target.sides { region[axis] = side }

  var candidates = List<Int>(), cuts = List.filled(blocks.size, Cuts {})
  for index in others {
    block = blocks[index]
    if block.axis_count != target.axis_count { continue }
    steps.spend_on_sides(block)
    cuts[index] = count_cuts(block, region) else continue
    candidates.push(index)
  }

  Trail { region, live_count: candidates.size, candidates, cuts }
}

// Returns none if the block misses the region.
fn count_cuts(block: Block, region: [Side]) -> Cuts? {
  var cuts = Cuts {}
  for axis, side in block.sides {
    span = region[axis]
    if side.low > span.high or side.high < span.low { return none }
    cuts.low += Int(side.low > span.low)
    cuts.high += Int(side.high < span.high)
    cuts.axes |= bit_for(axis)
  }

  cuts
}

// Says what the live blocks make of the region, and stops at the first that it's inside. Each has
// its cuts updated on the way, since a pass of its own for that is slower.
fn Trail.survey(edit self, blocks: [Block], edit steps: Steps) -> Survey {
  claim every index in @candidates { (old @candidates).has(index) }
  claim if result is :inside(index) { (old @candidates).has(index) }

  (latest, was_live) = (@latest_narrowing(), @live_count)
  var crossing = Crossing {}, at = 0
  while at < @live_count {
    index = @candidates[at]
    cuts = @update_cuts(index, latest, blocks) else {
      @set_aside(at)
      continue
    }

    if cuts.count() == 0 {
      set_aside_count = was_live - @live_count
      steps.spend_on_survey(set_aside_count + at + 1)  // The later ones were never looked at.
      steps.spend_on_sides(blocks[index])  // This pays for joining its cover with another.
      return :inside(index)
    }

    crossing.consider(index, cuts)
    at += 1
  }

  steps.spend_on_survey(was_live)
  if crossing.at_corner.is_found() { :crossed(crossing) } else { :corner_is_free }
}

// Returns none before the first split, when the cuts are as `Trail.new` counted them.
fn Trail.latest_narrowing(self) -> Narrowing? {
  split = try @splits.last()
  Narrowing { axis: split.axis, was: split.side, now: @region[split.axis] }
}

// Stops counting the ends of a live block that no longer cut the region. Returns its cuts, or none
// if it now misses the region.
inline fn Trail.update_cuts(edit self, index: Int, latest: Narrowing?, blocks: [Block]) -> Cuts? {
  var cuts = @cuts[index]
  Narrowing { axis, was, now } = latest else return cuts
  side = @side_of(index, axis, blocks) else return cuts
  if side.low > now.high or side.high < now.low { return none }

  cuts.low -= Int(was.low < side.low <= now.low)
  cuts.high -= Int(now.high <= side.high < was.high)
  if cuts != @cuts[index] { @undo.push((index, replace(edit @cuts[index], cuts))) }
  cuts
}

// Moves the candidate at this position out of the live ones, and the last of those into its place.
inline fn Trail.set_aside(edit self, at: Int) {
  @live_count -= 1
  @candidates.swap(at, @live_count)
}

// Returns an axis to split on, and a side there that the first part has to avoid.
fn Trail.choose_cut(self, crossing: Crossing, blocks: [Block], edit steps: Steps) -> (Int, Side) {
  // One cut leaves no choice, so that's always worth making. And every block cuts the axis that a
  // seam is on, so only the simplest one's axes need to be tried.
  simplest = blocks[crossing.simplest.index]
  steps.spend_on_sides(simplest)
  for axis, side in simplest.sides {
    if @region[axis].is_inside(side) { continue }
    if crossing.simplest.cut_count == 1 { return (axis, side) }
    if @below_seam(axis, blocks, edit steps) is some(below) { return (axis, below) }
  }

  // Otherwise, only a block that has the corner is in the way of a gap. Step past whichever of its
  // ends goes through the fewest others.
  var best: (Int, Side)? = none, fewest = Int.max_value()
  at_corner = blocks[crossing.at_corner.index]
  steps.spend_on_sides(at_corner)
  for axis, side in at_corner.sides {
    if @region[axis].is_inside(side) { continue }
    steps.spend_on_lookups(@live_count)
    severed = @candidates[..@live_count].count(index => {
      other = @side_of(index, axis, blocks) else return true
      other.low <= side.high < other.high
    })

    if severed < fewest { (best, fewest) = ((axis, side), severed) }
  }

  best else panic("the block doesn't cross the region")
}

// The part of the region's side that's below the lowest seam on this axis, if it has one.
fn Trail.below_seam(self, axis: Int, blocks: [Block], edit steps: Steps) -> Side? {
  span = @region[axis]
  var sides = List<Side>()
  for index in @candidates[..@live_count] {
    steps.spend_on_lookups(1)
    side = blocks[index].side(axis)
    if span.is_inside(side) { return none }
    sides.push(side)
  }

  sides.sort_by_int(side => side.low)
  var high = span.low
  for side in sides {
    if side.low <= high { high = max(high, side.high) }
  }

  if high < span.high { Side { low: span.low, high } } else { none }
}

// Splits the region on this axis, and goes on with a part that's beyond `avoided`.
fn Trail.split(edit self, axis: Int, avoided: Side, take first: Cover?) {
  side = @region[axis]
  @splits.push(Split { axis, side, live_count: @live_count, undo_size: @undo.size, first })
  @region[axis] = if avoided.low > side.low {
    Side { low: side.low, high: avoided.low - 1 }
  } else {
    Side { low: avoided.high + 1, high: side.high }
  }
}

// Takes a cover of the region, and moves to the next part that's left to search. If there's none,
// it returns a cover of the whole target.
fn Trail.back_up(edit self, take found: Cover) -> Cover? {
  claim every blocks: [Block] {
    every allowed: [Int] {
      if (old self).holds(blocks, allowed) and (old found).holds(blocks, allowed) {
        @holds(blocks, allowed) and if result is some(cover) { cover.holds(blocks, allowed) }
      }
    }
  }

  var cover = found
  while @splits.pop() is some(split) {
    @region[split.axis] = split.side
    @live_count = split.live_count
    while @undo.size > split.undo_size and @undo.pop() is some((index, cuts)) {
      @cuts[index] = cuts
    }

    // A cover often reaches past the split. Skipping what it reaches keeps blocks that make no
    // difference from multiplying the work.
    reach = cover.block.side(split.axis)
    if split.side.is_inside(reach) { continue }
    if split.first is some(first) {
      cover = first.joined(cover, split.axis)
    } else {
      @split(split.axis, reach, cover)
      return none
    }
  }

  cover
}
