// Says which sets can be deleted together, and why each of the others is kept.
part trimming_lemmas

import ../blocks { Block, BoxLike }
import ../indexes { all_but, ascends, in_order, indexes_below, is_part_of }
import ../nesting { nests_consistently, supersedes }
import ../search { search }
import ./membership { is_covered, is_in_any, is_in_set, is_only_in }
import ./searcher { Searcher, WorkLimit }

// Every set is in one of these lists, which both ascend by index.
pub data Trimming<Member> { deleted: List<Int>, kept: List<Kept<Member>> }

pub data Kept<Member> { set: Int, reason: Reason<Member> }

// A set is kept for a member that no other kept set has, or because the limit came first, for it or
// for a named set that it may be replacing.
pub type Reason<Member> = needed(Member) | undecided

pub fn trim<S: BoxLike>(sets: [S], limit: WorkLimit, retire: [Int]) -> Trimming<S.Member> {
  claim is_true_trimming(result, sets)
  claim is_fair_retirement(result, retire, sets)

  claim if search never returned :undecided {
    every each in result.kept { each.reason is :needed(_) }
  }

  searcher = Searcher(sets, limit)
  all = indexes_below(sets.size)
  named = in_order(retire, sets.size)
  retiring = thin_out(named, all, searcher)
  prove every index, point in retiring.gaps { not is_replaced(index, retire, sets) } by {
    is_not_replaced(S.member_for(point), index, retire, retiring.left, sets)
  }

  // A named set that reached the limit stays, and the rest are trimmed as though it had gone.
  stalled = named.filter(set => retiring.left.has(set) and not retiring.gaps.has(set))
  reliable = retiring.left.filter(set => not stalled.has(set))
  outermost = not_redundant(reliable, sets)
  trimmed = thin_out(outermost, outermost, searcher)
  proof covers_in_turn(trimmed.left, outermost, reliable, sets)
  prove every index in 0..sets.size { retire.has(index) or reliable.has(index) }
  prove every index in 0..sets.size { retire.has(index) or is_covered(index, trimmed.left, sets) }
  prove every index in trimmed.left { retiring.gaps.has(index) or not retire.has(index) }

  left = retiring.left.filter(set => stalled.has(set) or trimmed.left.has(set))
  proof covers_with_more(left, retiring.left, trimmed.left, reliable, sets)
  proof covers_in_turn(left, retiring.left, all, sets)

  // A named set that was found to be needed still is, even if its second search reached the limit.
  var thinned = Thinned { left, gaps: retiring.gaps }
  thinned.add_gaps(trimmed, stalled, searcher)
  prove every index in trimmed.left { reliable.has(index) and thinned.left.has(index) }
  prove if search never returned :undecided { stalled.is_empty() }
  prove if search never returned :undecided {
    every index in thinned.left { thinned.gaps.has(index) }
  }

  trimming = trimming_of(thinned, sets)
  proof retires_fairly(trimming, thinned, trimmed.left, retire, sets)
  trimming
}

// Adds the points that were found without the stalled sets. If one of those has a set's point, this
// looks for another, and a set with none only stays because they may yet be retired.
fn Thinned.add_gaps<S: BoxLike>(
  edit self,
  trimmed: Thinned,
  stalled: [Int],
  searcher: Searcher<S>,
) {
  spec sets = searcher.sets

  proved require @is_true(sets) and trimmed.is_true(sets)
  proved require every index in @left { stalled.has(index) or trimmed.left.has(index) }
  claim @is_true(sets) and @left == old @left
  claim every index: Int {
    if @gaps.has(index) { (old @gaps).has(index) or trimmed.left.has(index) }
  }

  claim every index: Int {
    if (old @gaps).has(index) { @gaps.has(index) }
  }

  claim if stalled.is_empty() {
    every index in trimmed.left {
      if trimmed.gaps.has(index) { @gaps.has(index) }
    }
  }

  for set in trimmed.left {
    point = trimmed.gaps.get(set) else continue
    if not stalled.any(other => searcher.blocks[other].has(point)) {
      @gaps[set] = point
    } else if not @gaps.has(set)
        and searcher.search_set(set, all_but(@left, set)) is :gap(further) {
      @gaps[set] = further
    }
  }
}

// Words what's left as the answer. A set that has no point of its own is undecided.
fn trimming_of<S: BoxLike>(thinned: Thinned, sets: [S]) -> Trimming<S.Member> {
  proved require thinned.is_true(sets)
  proved require every index in 0..sets.size { is_covered(index, thinned.left, sets) }
  claim is_true_trimming(result, sets) and words(result, thinned)

  kept = thinned.left.map(set => match thinned.gaps.get(set) {
    some(point) => Kept<S.Member> { set, reason: :needed(S.member_at(point)) }
    none => Kept<S.Member> { set, reason: :undecided }
  })

  prove kept.map(each => each.set) == thinned.left
  proof nothing_is_lost(thinned.left, sets)
  Trimming { deleted: indexes_below(sets.size).filter(index => not thinned.left.has(index)), kept }
}

// The indexes of the sets that are left, and for each that was found to be needed, a point that
// only it has. A set that was tried, and is left with no point, reached the limit.
data Thinned { left: List<Int>, gaps: Map<Int, List<Int>> }

spec fn Thinned.is_true<S: BoxLike>(self, sets: [S]) -> Bool {
  ascends(@left)
    and (every index in @left { 0 <= index < sets.size })
    and every index, point in @gaps { is_only_in(S.member_for(point), index, @left, sets) }
}

// Tries sets from last to first, and deletes each that the others still there are found to cover.
fn thin_out<S: BoxLike>(tried: [Int], among: [Int], searcher: Searcher<S>) -> Thinned {
  spec sets = searcher.sets

  proved require ascends(among)
  proved require every index in tried { 0 <= index < sets.size }
  claim is_part_of(result.left, among) and covers_all(result.left, among, sets)
  claim every index in among { tried.has(index) or result.left.has(index) }
  claim every index, point in result.gaps {
    is_only_in(S.member_for(point), index, result.left, sets)
  }

  claim if search never returned :undecided {
    every index in tried { result.gaps.has(index) or not result.left.has(index) }
  }

  var left = copy among, gaps = Map<Int, List<Int>>()
  for at, set in reverse tried {
    invariant is_part_of(left, among) and covers_all(left, among, sets)
    invariant every index in among { tried.has(index) or left.has(index) }
    invariant every index, point in gaps { is_only_in(S.member_for(point), index, left, sets) }
    invariant if search never returned :undecided {
      every done in tried[at..] { gaps.has(done) or not left.has(done) }
    }

    // A member that the rest lack is still this set's alone after more of them are deleted.
    rest = all_but(left, set)
    match searcher.search_set(set, rest) {
      :gap(point) => gaps[set] = point
      :covered(_) => {
        proof covers_in_turn(rest, left, among, sets)
        left = rest
      }
      :undecided => {}
    }
  }

  Thinned { left, gaps }
}

// Leaves out the sets that would be reported as redundant if only those at `indexes` were listed.
fn not_redundant<S: BoxLike>(indexes: [Int], sets: [S]) -> List<Int> {
  proved require ascends(indexes) and every index in indexes { 0 <= index < sets.size }
  claim is_part_of(result, indexes) and covers_all(result, indexes, sets)
  claim every index in indexes {
    result.has(index) == is_outermost_among(indexes, sets, index)
  }

  prove nests_consistently(sets)
  var remaining = copy indexes
  for at, set in indexes {
    invariant is_part_of(remaining, indexes) and covers_all(remaining, indexes, sets)
    invariant every index in indexes {
      remaining.has(index) or any other in remaining { supersedes(sets, other, index) }
    }

    invariant every done in indexes[..at] {
      if remaining.has(done) { is_outermost_among(indexes, sets, done) }
    }

    if remaining.any(other => supersedes(sets, other, set)) { remaining = all_but(remaining, set) }
  }

  remaining
}

// These say what makes a trimming true, in terms of the caller's own sets and their members.

pub spec fn is_true_trimming<S: BoxLike>(trimming: Trimming<S.Member>, sets: [S]) -> Bool {
  opaque

  kept = trimming.kept.map(each => each.set)
  ascends(kept)
    and ascends(trimming.deleted)
    and (every index in kept + trimming.deleted { 0 <= index < sets.size })
    and (every index in 0..sets.size { trimming.deleted.has(index) != kept.has(index) })
    and loses_nothing(kept, sets)
    and every each in trimming.kept { has_true_reason(each, kept, sets) }
}

// A named set that the unnamed ones cover is never called needed, and an unnamed set is never
// deleted on account of a named one that's undecided.
pub spec fn is_fair_retirement<S: BoxLike>(
  trimming: Trimming<S.Member>,
  named: [Int],
  sets: [S],
) -> Bool {
  (every each in trimming.kept {
    each.reason is :undecided or not is_replaced(each.set, named, sets)
  })
    and every index in trimming.deleted {
      named.has(index) or is_safely_covered(index, trimming.kept, named, sets)
    }
}

spec fn is_safely_covered<S: BoxLike>(
  index: Int,
  kept: [Kept<S.Member>],
  named: [Int],
  sets: [S],
) -> Bool {
  every member: S.Member {
    if is_in_set(member, sets, index) {
      any each in kept {
        is_in_set(member, sets, each.set)
          and not (named.has(each.set) and each.reason is :undecided)
      }
    }
  }
}

spec fn loses_nothing<S: BoxLike>(kept: [Int], sets: [S]) -> Bool {
  every member: S.Member {
    if is_in_any(member, sets) {
      any index in kept { is_in_set(member, sets, index) }
    }
  }
}

spec fn has_true_reason<S: BoxLike>(each: Kept<S.Member>, kept: [Int], sets: [S]) -> Bool {
  :needed(member) = each.reason else return true
  is_only_in(member, each.set, kept, sets)
}

spec fn covers_all<S: BoxLike>(by: [Int], indexes: [Int], sets: [S]) -> Bool {
  every index in indexes { is_covered(index, by, sets) }
}

// Of the sets at `indexes`, any that contains this one is an equal one, and isn't listed earlier.
spec fn is_outermost_among<S: BoxLike>(indexes: [Int], sets: [S], index: Int) -> Bool {
  0 <= index < sets.size and every at, other in sets {
    if indexes.has(at) and sets[index].is_inside(other) {
      other.is_inside(sets[index]) and index <= at
    }
  }
}

// Whether this set is named, and the sets that aren't named have all of its members.
spec fn is_replaced<S: BoxLike>(index: Int, named: [Int], sets: [S]) -> Bool {
  opaque

  claim if result { named.has(index) }

  named.has(index) and every member: S.Member {
    if is_in_set(member, sets, index) {
      any other in 0..sets.size { not named.has(other) and is_in_set(member, sets, other) }
    }
  }
}
