// The answers that are exact, or else undecided. Each searches one set at a time, and gives every
// set the whole work limit.
import ./blocks { Block, BoxLike, stands_for }
import ./covers { is_in }
import ./nesting { nests_consistently, supersedes }
import ./search { search }

pub type WorkLimit = Int where it >= 0

// A set is needed for a member that no other has, or is covered by the sets at these indexes.
pub type Verdict<Member> = needed(Member) | covered(List<Int>) | undecided

// Every set is in one of these lists, which both ascend by index.
pub data Trimming<Member> { deleted: List<Int>, kept: List<Kept<Member>> }

pub data Kept<Member> { set: Int, reason: Reason<Member> }

// A set is kept for a member that no other kept set has, or because the limit came first.
pub type Reason<Member> = needed(Member) | undecided

// What one union has that another lacks: this member at least, or nothing at all.
pub type Difference<Member> = member(Member) | nothing | undecided

pub data Comparison<Member> { only_here: Difference<Member>, only_there: Difference<Member> }

pub fn verdicts<S: BoxLike>(sets: [S], limit: WorkLimit) -> List<Verdict<S.Member>> {
  claim result.size == sets.size
  claim every index, verdict in result { is_true_verdict(verdict, sets, index) }

  blocks = blocks_of(sets)
  List.filled_by(sets.size, index => verdict_on(index, sets, blocks, limit))
}

fn verdict_on<S: BoxLike>(
  index: Int,
  sets: [S],
  blocks: [Block],
  limit: WorkLimit,
) -> Verdict<S.Member> {
  proved require 0 <= index < sets.size and all_stand_for(blocks, sets)
  claim is_true_verdict(result, sets, index)

  others = all_but(indexes_below(sets.size), index)
  var steps_left: Int = limit
  match search(blocks[index], blocks, others, edit steps_left) {
    :gap(point) => :needed(S.member_at(point))
    :covered(by) => {
      named = others.filter(other => by.has(other))
      :covered(pared(blocks[index], blocks, named, edit steps_left) else return :undecided)
    }
    :undecided => :undecided
  }
}

// Takes the indexes of blocks that cover the target, and leaves out each that the rest can do
// without. Returns none if the steps run out first.
fn pared(target: Block, blocks: [Block], named: [Int], edit steps_left: Int) -> List<Int>? {
  proved require ascends(named) and is_cover(named, target, blocks)
  claim if result is some(kept) {
    ascends(kept) and is_cover(kept, target, blocks) and every index in kept {
      named.has(index) and is_relied_on(index, kept, target, blocks)
    }
  }

  var kept = copy named
  for at, index in named {
    invariant ascends(kept) and is_cover(kept, target, blocks)
    invariant every other in kept { named.has(other) }
    invariant every done in named[..at] {
      if kept.has(done) { is_relied_on(done, kept, target, blocks) }
    }

    // Leaving a block out can only uncover its own part of the target.
    rest = all_but(kept, index)
    match search(target.intersection(blocks[index]), blocks, rest, edit steps_left) {
      :gap(_) => {}
      :covered(_) => kept = rest
      :undecided => return none
    }
  }

  kept
}

pub fn trim<S: BoxLike>(sets: [S], limit: WorkLimit, retire: [Int]) -> Trimming<S.Member> {
  claim is_true_trimming(result, sets)

  // Unless a search reaches the limit, no named set stays where the unnamed ones would do.
  claim if search never returned :undecided {
    every each in result.kept { not is_replaced(each.set, retire, sets) }
  }

  blocks = blocks_of(sets)
  named = in_order(retire, sets.size)
  prove every index in 0..sets.size {
    if is_replaced(index, retire, sets) { is_replaced(index, named, sets) }
  }

  trim_among(not_retired(named, sets, blocks, limit), sets, blocks, limit)
}

// Lists the sets that are left after deleting, from last to first, each named one that the others
// still there are found to cover.
fn not_retired<S: BoxLike>(
  named: [Int],
  sets: [S],
  blocks: [Block],
  limit: WorkLimit,
) -> List<Int> {
  proved require all_stand_for(blocks, sets) and every index in named { 0 <= index < sets.size }
  claim loses_nothing(result, sets) and every index in result { 0 <= index < sets.size }
  claim every index in 0..sets.size { named.has(index) or result.has(index) }
  claim if search never returned :undecided {
    every index in result { not is_replaced(index, named, sets) }
  }

  var remaining = indexes_below(sets.size)
  for at, set in reverse named {
    invariant loses_nothing(remaining, sets) and every index in remaining { 0 <= index < sets.size }
    invariant every index in 0..sets.size { named.has(index) or remaining.has(index) }
    invariant if search never returned :undecided {
      every done in named[at..] { not (remaining.has(done) and is_replaced(done, named, sets)) }
    }

    rest = all_but(remaining, set)
    var steps_left: Int = limit
    match search(blocks[set], blocks, rest, edit steps_left) {
      :gap(point) => {
        spec member = S.member_for(point)
        prove is_in_set(member, sets, set)
        prove every other in rest { not is_in_set(member, sets, other) }
        prove not is_replaced(set, named, sets)
      }
      :covered(_) => remaining = rest
      :undecided => {}
    }
  }

  remaining
}

// Trims as though only the sets at `indexes` were listed, and counts the rest as deleted.
fn trim_among<S: BoxLike>(
  indexes: [Int],
  sets: [S],
  blocks: [Block],
  limit: WorkLimit,
) -> Trimming<S.Member> {
  proved require all_stand_for(blocks, sets)
  proved require loses_nothing(indexes, sets) and every index in indexes { 0 <= index < sets.size }
  claim is_true_trimming(result, sets)
  claim every each in result.kept { indexes.has(each.set) }

  var remaining = not_redundant(indexes, sets)
  var kept = List<Kept<S.Member>>()
  for set in reverse 0..sets.size {
    invariant loses_nothing(remaining, sets)
    invariant every index in remaining { 0 <= index < sets.size and indexes.has(index) }
    invariant every each in kept {
      each.set >= set and remaining.has(each.set) and has_true_reason(each, remaining, sets)
    }

    invariant every index in remaining {
      index < set or any each in kept { each.set == index }
    }

    invariant every later in 0..kept.size {
      every earlier in 0..later { kept[earlier].set > kept[later].set }
    }

    if not remaining.has(set) { continue }

    // A member that the rest lack is still this set's alone after more of them are deleted.
    rest = all_but(remaining, set)
    var steps_left: Int = limit
    match search(blocks[set], blocks, rest, edit steps_left) {
      :gap(point) => kept.push(Kept { set, reason: :needed(S.member_at(point)) })
      :covered(_) => remaining = rest
      :undecided => kept.push(Kept { set, reason: :undecided })
    }
  }

  kept.reverse()
  Trimming { deleted: indexes_below(sets.size).filter(index => not remaining.has(index)), kept }
}

// Leaves out the sets that would be reported as redundant if only those at `indexes` were listed.
fn not_redundant<S: BoxLike>(indexes: [Int], sets: [S]) -> List<Int> {
  proved require loses_nothing(indexes, sets) and every index in indexes { 0 <= index < sets.size }
  claim loses_nothing(result, sets) and every index in result { indexes.has(index) }
  claim every index in indexes {
    result.has(index) == is_outermost_among(indexes, sets, index)
  }

  prove nests_consistently(sets)
  var remaining = copy indexes
  for at, set in indexes {
    invariant loses_nothing(remaining, sets) and every index in remaining { indexes.has(index) }
    invariant every index in indexes {
      remaining.has(index) or any other in remaining { supersedes(sets, other, index) }
    }

    invariant every done in indexes[..at] {
      if remaining.has(done) { is_outermost_among(indexes, sets, done) }
    }

    if remaining.any(other => supersedes(sets, other, set)) { remaining = all_but(remaining, set) }
  }

  remaining
}

// Looks for a member of `sets` that's in none of `others`.
pub fn difference<S: BoxLike>(sets: [S], others: [S], limit: WorkLimit) -> Difference<S.Member> {
  claim is_true_difference(result, sets, others)

  blocks = blocks_of(others)
  indexes = indexes_below(others.size)
  var is_settled = true
  for at, set in sets {
    invariant if is_settled {
      every member: S.Member {
        if is_in_any(member, sets[..at]) { is_in_any(member, others) }
      }
    }

    var steps_left: Int = limit
    match search(set.block(), blocks, indexes, edit steps_left) {
      :gap(point) => return :member(S.member_at(point))
      :covered(_) => {}
      :undecided => is_settled = false  // A later set may still show a difference.
    }
  }

  if is_settled { :nothing } else { :undecided }
}

fn blocks_of<S: BoxLike>(sets: [S]) -> List<Block> {
  claim all_stand_for(result, sets)

  sets.map(set => set.block())
}

fn indexes_below(count: Size) -> List<Int> {
  claim ascends(result) and every index: Int { result.has(index) == (0 <= index < count) }

  List.filled_by(count, index => index)
}

// Lists the indexes from 0 to `count - 1` that are among these, once each and ascending.
fn in_order(indexes: [Int], count: Size) -> List<Int> {
  claim result == range_list(0, count).filter(index => indexes.has(index))

  indexes_below(count).filter(index => indexes.has(index))
}

fn all_but(indexes: [Int], left_out: Int) -> List<Int> {
  claim every index: Int {
    result.has(index) == (indexes.has(index) and index != left_out)
  }

  claim if ascends(indexes) { ascends(result) }

  indexes.filter(index => index != left_out)
}

// These say what makes each answer true, in terms of the caller's own sets and their members.

pub spec fn is_true_verdict<S: BoxLike>(verdict: Verdict<S.Member>, sets: [S], index: Int) -> Bool {
  match verdict {
    :needed(member) => is_in_set(member, sets, index)
      and every other in 0..sets.size { other == index or not is_in_set(member, sets, other) }
    :covered(by) => ascends(by)
      and (every other in by { 0 <= other < sets.size and other != index })
      and (every member: S.Member {
        if is_in_set(member, sets, index) {
          any other in by { is_in_set(member, sets, other) }
        }
      })
      and every named in by {
        any member: S.Member {
          is_in_set(member, sets, index)
            and every other in by { other == named or not is_in_set(member, sets, other) }
        }
      }
    :undecided => true
  }
}

pub spec fn is_true_trimming<S: BoxLike>(trimming: Trimming<S.Member>, sets: [S]) -> Bool {
  kept = trimming.kept.map(each => each.set)
  ascends(kept)
    and ascends(trimming.deleted)
    and (every index in kept + trimming.deleted { 0 <= index < sets.size })
    and (every index in 0..sets.size { trimming.deleted.has(index) != kept.has(index) })
    and loses_nothing(kept, sets)
    and every each in trimming.kept { has_true_reason(each, kept, sets) }
}

spec fn loses_nothing<S: BoxLike>(kept: [Int], sets: [S]) -> Bool {
  every member: S.Member {
    if is_in_any(member, sets) {
      any index in kept { is_in_set(member, sets, index) }
    }
  }
}

spec fn has_true_reason<S: BoxLike>(each: Kept<S.Member>, kept: [Int], sets: [S]) -> Bool {
  :needed(member) = each.reason else return true
  is_in_set(member, sets, each.set)
    and every other in kept { other == each.set or not is_in_set(member, sets, other) }
}

// Of the sets at `indexes`, any that contains this one is an equal one, and isn't listed earlier.
spec fn is_outermost_among<S: BoxLike>(indexes: [Int], sets: [S], index: Int) -> Bool {
  0 <= index < sets.size and every at, other in sets {
    if indexes.has(at) and sets[index].is_inside(other) {
      other.is_inside(sets[index]) and index <= at
    }
  }
}

// Whether this set is named, and the sets that aren't named have all of its members.
spec fn is_replaced<S: BoxLike>(index: Int, named: [Int], sets: [S]) -> Bool {
  named.has(index) and every member: S.Member {
    if is_in_set(member, sets, index) {
      any other in 0..sets.size { not named.has(other) and is_in_set(member, sets, other) }
    }
  }
}

pub spec fn is_true_difference<S: BoxLike>(
  difference: Difference<S.Member>,
  sets: [S],
  others: [S],
) -> Bool {
  match difference {
    :member(member) => is_in_any(member, sets) and not is_in_any(member, others)
    :nothing => every member: S.Member {
      if is_in_any(member, sets) { is_in_any(member, others) }
    }
    :undecided => true
  }
}

spec fn is_in_any<S: BoxLike>(member: S.Member, sets: [S]) -> Bool {
  any set in sets { set.contains(member) }
}

spec fn is_in_set<S: BoxLike>(member: S.Member, sets: [S], index: Int) -> Bool {
  0 <= index < sets.size and sets[index].contains(member)
}

spec fn ascends(indexes: [Int]) -> Bool {
  every later in 0..indexes.size {
    every earlier in 0..later { indexes[earlier] < indexes[later] }
  }
}

// The rest are about blocks, and only serve the proofs.

spec fn all_stand_for<S: BoxLike>(blocks: [Block], sets: [S]) -> Bool {
  blocks.size == sets.size and every index, set in sets { stands_for(blocks[index], set) }
}

spec fn is_cover(by: [Int], target: Block, blocks: [Block]) -> Bool {
  every point: [Int] {
    if target.covers(point) {
      any index in by { is_in(point, blocks, index) }
    }
  }
}

// Whether the cover would miss a point of the target without this block.
spec fn is_relied_on(index: Int, by: [Int], target: Block, blocks: [Block]) -> Bool {
  any point: [Int] {
    target.covers(point) and every other in by { other == index or not is_in(point, blocks, other) }
  }
}
