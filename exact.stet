// The answers that are exact, or else undecided. Each searches one set at a time, and gives every
// set the whole work limit.
import ./blocks { Block, BoxLike, stands_for }
import ./covers { is_in }
import ./nesting { nests_consistently, supersedes }
import ./search { Finding, search }

pub type WorkLimit = Int where it >= 0

// A set is needed for a member that no other has, or is covered by the sets at these indexes.
pub type Verdict<Member> = needed(Member) | covered(List<Int>) | undecided

// Every set is in one of these lists, which both ascend by index.
pub data Trimming<Member> { deleted: List<Int>, kept: List<Kept<Member>> }

pub data Kept<Member> { set: Int, reason: Reason<Member> }

// A set is kept for a member that no other kept set has, or because the limit came first, for it or
// for a named set that it may be replacing.
pub type Reason<Member> = needed(Member) | undecided

// What one union has that another lacks: this member at least, or nothing at all.
pub type Difference<Member> = member(Member) | nothing | undecided

pub data Comparison<Member> { only_here: Difference<Member>, only_there: Difference<Member> }

pub fn verdicts<S: BoxLike>(sets: [S], limit: WorkLimit) -> List<Verdict<S.Member>> {
  claim result.size == sets.size
  claim every index, verdict in result { is_true_verdict(verdict, sets, index) }

  blocks = blocks_of(sets)
  List.filled_by(sets.size, index => verdict_on(index, sets, blocks, limit))
}

fn verdict_on<S: BoxLike>(
  index: Int,
  sets: [S],
  blocks: [Block],
  limit: WorkLimit,
) -> Verdict<S.Member> {
  proved require 0 <= index < sets.size and all_stand_for(blocks, sets)
  claim is_true_verdict(result, sets, index)

  others = all_but(indexes_below(sets.size), index)
  var steps_left: Int = limit
  match search(blocks[index], blocks, others, edit steps_left) {
    :gap(point) => :needed(S.member_at(point))
    :covered(by) => {
      named = others.filter(other => by.has(other))
      :covered(pared(blocks[index], blocks, named, edit steps_left) else return :undecided)
    }
    :undecided => :undecided
  }
}

// Takes the indexes of blocks that cover the target, and leaves out each that the rest can do
// without. Returns none if the steps run out first.
fn pared(target: Block, blocks: [Block], named: [Int], edit steps_left: Int) -> List<Int>? {
  proved require ascends(named) and is_cover(named, target, blocks)
  claim if result is some(kept) {
    ascends(kept) and is_cover(kept, target, blocks) and every index in kept {
      named.has(index) and is_relied_on(index, kept, target, blocks)
    }
  }

  var kept = copy named
  for at, index in named {
    invariant ascends(kept) and is_cover(kept, target, blocks)
    invariant every other in kept { named.has(other) }
    invariant every done in named[..at] {
      if kept.has(done) { is_relied_on(done, kept, target, blocks) }
    }

    // Leaving a block out can only uncover its own part of the target.
    rest = all_but(kept, index)
    match search(target.intersection(blocks[index]), blocks, rest, edit steps_left) {
      :gap(_) => {}
      :covered(_) => kept = rest
      :undecided => return none
    }
  }

  kept
}

pub fn trim<S: BoxLike>(sets: [S], limit: WorkLimit, retire: [Int]) -> Trimming<S.Member> {
  claim is_true_trimming(result, sets)
  claim is_fair_retirement(result, retire, sets)

  claim if search never returned :undecided {
    every each in result.kept { each.reason is :needed(_) }
  }

  blocks = blocks_of(sets)
  all = indexes_below(sets.size)
  named = in_order(retire, sets.size)
  retiring = thin_out(named, all, sets, blocks, limit)
  prove every index, point in retiring.gaps { not is_replaced(index, retire, sets) } by {
    is_not_replaced(S.member_for(point), index, retire, retiring.left, sets)
  }

  // A named set that reached the limit stays, and the rest are trimmed as though it had gone.
  stalled = named.filter(set => retiring.left.has(set) and not retiring.gaps.has(set))
  reliable = retiring.left.filter(set => not stalled.has(set))
  outermost = not_redundant(reliable, sets)
  trimmed = thin_out(outermost, outermost, sets, blocks, limit)
  proof covers_in_turn(trimmed.left, outermost, reliable, sets)
  prove every index in 0..sets.size { retire.has(index) or reliable.has(index) }
  prove every index in 0..sets.size { retire.has(index) or is_covered(index, trimmed.left, sets) }
  prove every index in trimmed.left { retiring.gaps.has(index) or not retire.has(index) }

  left = retiring.left.filter(set => stalled.has(set) or trimmed.left.has(set))
  proof covers_with_more(left, retiring.left, trimmed.left, reliable, sets)
  proof covers_in_turn(left, retiring.left, all, sets)

  // A named set that was found to be needed still is, even if its second search reached the limit.
  var thinned = Thinned { left, gaps: retiring.gaps }
  thinned.add_gaps(trimmed, stalled, sets, blocks, limit)
  prove every index in trimmed.left { reliable.has(index) and thinned.left.has(index) }
  prove if search never returned :undecided { stalled.is_empty() }
  prove if search never returned :undecided {
    every index in thinned.left { thinned.gaps.has(index) }
  }

  trimming = trimming_of(thinned, sets)
  proof retires_fairly(trimming, thinned, trimmed.left, retire, sets)
  trimming
}

// Adds the points that were found without the stalled sets. If one of those has a set's point, this
// looks for another, and a set with none only stays because they may yet be retired.
fn Thinned.add_gaps<S: BoxLike>(
  edit self,
  trimmed: Thinned,
  stalled: [Int],
  sets: [S],
  blocks: [Block],
  limit: WorkLimit,
) {
  proved require all_stand_for(blocks, sets) and @is_true(sets) and trimmed.is_true(sets)
  proved require every index in @left { stalled.has(index) or trimmed.left.has(index) }
  claim @is_true(sets) and @left == old @left
  claim every index: Int {
    if @gaps.has(index) { (old @gaps).has(index) or trimmed.left.has(index) }
  }

  claim every index: Int {
    if (old @gaps).has(index) { @gaps.has(index) }
  }

  claim if stalled.is_empty() {
    every index in trimmed.left {
      if trimmed.gaps.has(index) { @gaps.has(index) }
    }
  }

  for set in trimmed.left {
    point = trimmed.gaps.get(set) else continue
    if not stalled.any(other => blocks[other].has(point)) {
      @gaps[set] = point
    } else if not @gaps.has(set)
        and search_set(set, all_but(@left, set), sets, blocks, limit) is :gap(further) {
      @gaps[set] = further
    }
  }
}

// Words what's left as the answer. A set that has no point of its own is undecided.
fn trimming_of<S: BoxLike>(thinned: Thinned, sets: [S]) -> Trimming<S.Member> {
  proved require thinned.is_true(sets)
  proved require every index in 0..sets.size { is_covered(index, thinned.left, sets) }
  claim is_true_trimming(result, sets) and words(result, thinned)

  kept = thinned.left.map(set => match thinned.gaps.get(set) {
    some(point) => Kept<S.Member> { set, reason: :needed(S.member_at(point)) }
    none => Kept<S.Member> { set, reason: :undecided }
  })

  prove kept.map(each => each.set) == thinned.left
  proof nothing_is_lost(thinned.left, sets)
  Trimming { deleted: indexes_below(sets.size).filter(index => not thinned.left.has(index)), kept }
}

// The indexes of the sets that are left, and for each that was found to be needed, a point that
// only it has. A set that was tried, and is left with no point, reached the limit.
data Thinned { left: List<Int>, gaps: Map<Int, List<Int>> }

spec fn Thinned.is_true<S: BoxLike>(self, sets: [S]) -> Bool {
  ascends(@left)
    and (every index in @left { 0 <= index < sets.size })
    and every index, point in @gaps { is_only_in(S.member_for(point), index, @left, sets) }
}

// Tries sets from last to first, and deletes each that the others still there are found to cover.
fn thin_out<S: BoxLike>(
  tried: [Int],
  among: [Int],
  sets: [S],
  blocks: [Block],
  limit: WorkLimit,
) -> Thinned {
  proved require all_stand_for(blocks, sets) and ascends(among)
  proved require every index in tried { 0 <= index < sets.size }
  claim is_part_of(result.left, among) and covers_all(result.left, among, sets)
  claim every index in among { tried.has(index) or result.left.has(index) }
  claim every index, point in result.gaps {
    is_only_in(S.member_for(point), index, result.left, sets)
  }

  claim if search never returned :undecided {
    every index in tried { result.gaps.has(index) or not result.left.has(index) }
  }

  var left = copy among, gaps = Map<Int, List<Int>>()
  for at, set in reverse tried {
    invariant is_part_of(left, among) and covers_all(left, among, sets)
    invariant every index in among { tried.has(index) or left.has(index) }
    invariant every index, point in gaps { is_only_in(S.member_for(point), index, left, sets) }
    invariant if search never returned :undecided {
      every done in tried[at..] { gaps.has(done) or not left.has(done) }
    }

    // A member that the rest lack is still this set's alone after more of them are deleted.
    rest = all_but(left, set)
    match search_set(set, rest, sets, blocks, limit) {
      :gap(point) => gaps[set] = point
      :covered(_) => {
        proof covers_in_turn(rest, left, among, sets)
        left = rest
      }
      :undecided => {}
    }
  }

  Thinned { left, gaps }
}

// Searches one set with the whole limit, and says what that shows of its members.
fn search_set<S: BoxLike>(
  set: Int,
  others: [Int],
  sets: [S],
  blocks: [Block],
  limit: WorkLimit,
) -> Finding {
  proved require 0 <= set < sets.size and all_stand_for(blocks, sets)
  claim if result is :gap(point) { is_only_in(S.member_for(point), set, others, sets) }
  claim if result is :covered(_) { is_covered(set, others, sets) }
  claim if result is :undecided { search returned :undecided }

  var steps_left: Int = limit
  search(blocks[set], blocks, others, edit steps_left)
}

// Leaves out the sets that would be reported as redundant if only those at `indexes` were listed.
fn not_redundant<S: BoxLike>(indexes: [Int], sets: [S]) -> List<Int> {
  proved require ascends(indexes) and every index in indexes { 0 <= index < sets.size }
  claim is_part_of(result, indexes) and covers_all(result, indexes, sets)
  claim every index in indexes {
    result.has(index) == is_outermost_among(indexes, sets, index)
  }

  prove nests_consistently(sets)
  var remaining = copy indexes
  for at, set in indexes {
    invariant is_part_of(remaining, indexes) and covers_all(remaining, indexes, sets)
    invariant every index in indexes {
      remaining.has(index) or any other in remaining { supersedes(sets, other, index) }
    }

    invariant every done in indexes[..at] {
      if remaining.has(done) { is_outermost_among(indexes, sets, done) }
    }

    if remaining.any(other => supersedes(sets, other, set)) { remaining = all_but(remaining, set) }
  }

  remaining
}

// Looks for a member of `sets` that's in none of `others`.
pub fn difference<S: BoxLike>(sets: [S], others: [S], limit: WorkLimit) -> Difference<S.Member> {
  claim is_true_difference(result, sets, others)

  blocks = blocks_of(others)
  indexes = indexes_below(others.size)
  var is_settled = true
  for at, set in sets {
    invariant if is_settled {
      every member: S.Member {
        if is_in_any(member, sets[..at]) { is_in_any(member, others) }
      }
    }

    var steps_left: Int = limit
    match search(set.block(), blocks, indexes, edit steps_left) {
      :gap(point) => return :member(S.member_at(point))
      :covered(_) => {}
      :undecided => is_settled = false  // A later set may still show a difference.
    }
  }

  if is_settled { :nothing } else { :undecided }
}

fn blocks_of<S: BoxLike>(sets: [S]) -> List<Block> {
  claim all_stand_for(result, sets)

  sets.map(set => set.block())
}

fn indexes_below(count: Size) -> List<Int> {
  claim ascends(result) and every index: Int { result.has(index) == (0 <= index < count) }

  List.filled_by(count, index => index)
}

// Lists the indexes from 0 to `count - 1` that are among these, once each and ascending.
fn in_order(indexes: [Int], count: Size) -> List<Int> {
  claim result == range_list(0, count).filter(index => indexes.has(index))

  indexes_below(count).filter(index => indexes.has(index))
}

fn all_but(indexes: [Int], left_out: Int) -> List<Int> {
  claim every index: Int {
    result.has(index) == (indexes.has(index) and index != left_out)
  }

  claim if ascends(indexes) { ascends(result) }

  indexes.filter(index => index != left_out)
}

// These say what makes each answer true, in terms of the caller's own sets and their members.

pub spec fn is_true_verdict<S: BoxLike>(verdict: Verdict<S.Member>, sets: [S], index: Int) -> Bool {
  match verdict {
    :needed(member) => is_in_set(member, sets, index)
      and every other in 0..sets.size { other == index or not is_in_set(member, sets, other) }
    :covered(by) => ascends(by)
      and (every other in by { 0 <= other < sets.size and other != index })
      and (every member: S.Member {
        if is_in_set(member, sets, index) {
          any other in by { is_in_set(member, sets, other) }
        }
      })
      and every named in by {
        any member: S.Member {
          is_in_set(member, sets, index)
            and every other in by { other == named or not is_in_set(member, sets, other) }
        }
      }
    :undecided => true
  }
}

pub spec fn is_true_trimming<S: BoxLike>(trimming: Trimming<S.Member>, sets: [S]) -> Bool {
  opaque

  kept = trimming.kept.map(each => each.set)
  ascends(kept)
    and ascends(trimming.deleted)
    and (every index in kept + trimming.deleted { 0 <= index < sets.size })
    and (every index in 0..sets.size { trimming.deleted.has(index) != kept.has(index) })
    and loses_nothing(kept, sets)
    and every each in trimming.kept { has_true_reason(each, kept, sets) }
}

// A named set that the unnamed ones cover is never called needed, and an unnamed set is never
// deleted on account of a named one that's undecided.
pub spec fn is_fair_retirement<S: BoxLike>(
  trimming: Trimming<S.Member>,
  named: [Int],
  sets: [S],
) -> Bool {
  (every each in trimming.kept {
    each.reason is :undecided or not is_replaced(each.set, named, sets)
  })
    and every index in trimming.deleted {
      named.has(index) or is_safely_covered(index, trimming.kept, named, sets)
    }
}

spec fn is_safely_covered<S: BoxLike>(
  index: Int,
  kept: [Kept<S.Member>],
  named: [Int],
  sets: [S],
) -> Bool {
  every member: S.Member {
    if is_in_set(member, sets, index) {
      any each in kept {
        is_in_set(member, sets, each.set)
          and not (named.has(each.set) and each.reason is :undecided)
      }
    }
  }
}

spec fn loses_nothing<S: BoxLike>(kept: [Int], sets: [S]) -> Bool {
  every member: S.Member {
    if is_in_any(member, sets) {
      any index in kept { is_in_set(member, sets, index) }
    }
  }
}

spec fn has_true_reason<S: BoxLike>(each: Kept<S.Member>, kept: [Int], sets: [S]) -> Bool {
  :needed(member) = each.reason else return true
  is_only_in(member, each.set, kept, sets)
}

spec fn is_only_in<S: BoxLike>(member: S.Member, index: Int, among: [Int], sets: [S]) -> Bool {
  opaque

  is_in_set(member, sets, index)
    and every other in among { other == index or not is_in_set(member, sets, other) }
}

// Whether the sets at `by` together have every member of this one.
spec fn is_covered<S: BoxLike>(index: Int, by: [Int], sets: [S]) -> Bool {
  opaque

  every member: S.Member {
    if is_in_set(member, sets, index) {
      any other in by { is_in_set(member, sets, other) }
    }
  }
}

spec fn covers_all<S: BoxLike>(by: [Int], indexes: [Int], sets: [S]) -> Bool {
  every index in indexes { is_covered(index, by, sets) }
}

spec fn is_part_of(part: [Int], whole: [Int]) -> Bool {
  ascends(part) and every index in part { whole.has(index) }
}

// Of the sets at `indexes`, any that contains this one is an equal one, and isn't listed earlier.
spec fn is_outermost_among<S: BoxLike>(indexes: [Int], sets: [S], index: Int) -> Bool {
  0 <= index < sets.size and every at, other in sets {
    if indexes.has(at) and sets[index].is_inside(other) {
      other.is_inside(sets[index]) and index <= at
    }
  }
}

// Whether this set is named, and the sets that aren't named have all of its members.
spec fn is_replaced<S: BoxLike>(index: Int, named: [Int], sets: [S]) -> Bool {
  opaque

  claim if result { named.has(index) }

  named.has(index) and every member: S.Member {
    if is_in_set(member, sets, index) {
      any other in 0..sets.size { not named.has(other) and is_in_set(member, sets, other) }
    }
  }
}

pub spec fn is_true_difference<S: BoxLike>(
  difference: Difference<S.Member>,
  sets: [S],
  others: [S],
) -> Bool {
  match difference {
    :member(member) => is_in_any(member, sets) and not is_in_any(member, others)
    :nothing => every member: S.Member {
      if is_in_any(member, sets) { is_in_any(member, others) }
    }
    :undecided => true
  }
}

spec fn is_in_any<S: BoxLike>(member: S.Member, sets: [S]) -> Bool {
  any set in sets { set.contains(member) }
}

spec fn is_in_set<S: BoxLike>(member: S.Member, sets: [S], index: Int) -> Bool {
  0 <= index < sets.size and sets[index].contains(member)
}

spec fn ascends(indexes: [Int]) -> Bool {
  every later in 0..indexes.size {
    every earlier in 0..later { indexes[earlier] < indexes[later] }
  }
}

// The rest only serve the proofs. A project that adds this package proves them with no saved proof
// to help, so each step about members is a small lemma. test/prove_deps.sh checks that.

// Whether a trimming keeps just the sets that are left, as needed if they have a point.
spec fn words<Member>(trimming: Trimming<Member>, thinned: Thinned) -> Bool {
  opaque

  trimming.kept.size == thinned.left.size
    and (every at, each in trimming.kept {
      each.set == thinned.left[at] and (each.reason is :needed(_)) == thinned.gaps.has(each.set)
    })
}

proof fn covers_in_turn<S: BoxLike>(first: [Int], second: [Int], third: [Int], sets: [S]) {
  require covers_all(first, second, sets) and covers_all(second, third, sets)
  claim covers_all(first, third, sets)
}

proof fn covers_with_more<S: BoxLike>(
  left: [Int],
  whole: [Int],
  by: [Int],
  part: [Int],
  sets: [S],
) {
  require covers_all(by, part, sets) and every index in by { left.has(index) }
  require every index in whole { part.has(index) or left.has(index) }
  claim covers_all(left, whole, sets)
}

proof fn retires_fairly<S: BoxLike>(
  trimming: Trimming<S.Member>,
  thinned: Thinned,
  reliable: [Int],
  named: [Int],
  sets: [S],
) {
  require is_true_trimming(trimming, sets) and words(trimming, thinned)
  require every index in thinned.left {
    if thinned.gaps.has(index) { not is_replaced(index, named, sets) }
  }

  require every index in reliable {
    thinned.left.has(index) and (thinned.gaps.has(index) or not named.has(index))
  }

  require every index in 0..sets.size { named.has(index) or is_covered(index, reliable, sets) }
  claim is_fair_retirement(trimming, named, sets)
}

proof fn nothing_is_lost<S: BoxLike>(kept: [Int], sets: [S]) {
  require every index in 0..sets.size { is_covered(index, kept, sets) }
  claim loses_nothing(kept, sets)
}

proof fn is_not_replaced<S: BoxLike>(
  member: S.Member,
  index: Int,
  named: [Int],
  left: [Int],
  sets: [S],
) {
  require is_only_in(member, index, left, sets)
  require every other in 0..sets.size { named.has(other) or left.has(other) }
  claim not is_replaced(index, named, sets)
}

spec fn all_stand_for<S: BoxLike>(blocks: [Block], sets: [S]) -> Bool {
  blocks.size == sets.size and every index, set in sets { stands_for(blocks[index], set) }
}

spec fn is_cover(by: [Int], target: Block, blocks: [Block]) -> Bool {
  every point: [Int] {
    if target.covers(point) {
      any index in by { is_in(point, blocks, index) }
    }
  }
}

// Whether the cover would miss a point of the target without this block.
spec fn is_relied_on(index: Int, by: [Int], target: Block, blocks: [Block]) -> Bool {
  any point: [Int] {
    target.covers(point) and every other in by { other == index or not is_in(point, blocks, other) }
  }
}
