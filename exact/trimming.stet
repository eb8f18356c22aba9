// Says which sets can be deleted together, and why each of the others is kept.
part trimming_lemmas

import ../blocks { BoxLike }
import ../indexes { all_but, ascends, in_order, indexes_below, is_part_of }
import ../nesting { without_redundant }
import ../search { search }
import ../steps { WorkLimit }
import ./membership { is_covered, is_in_any, is_in_set, is_only_in }
import ./searcher { Searcher }

// Every set is in one of these lists, which both ascend by index.
pub data Trimming<Member> { deleted: List<Int>, kept: List<Kept<Member>> }

pub data Kept<Member> { set: Int, reason: Reason<Member> }

// A set is kept for a member that no other kept set has, or because the limit came first, for it or
// for a named set that it may be replacing.
pub type Reason<Member> = needed(Member) | undecided

// What a stage of trimming leaves. Each set that it tried, and didn't delete, is either needed for
// a point that no other set left has, or undecided.
data Stage { left: List<Int>, needed: Map<Int, List<Int>>, undecided: List<Int> }

pub fn trim<S: BoxLike>(sets: [S], limit: WorkLimit, retire: [Int]) -> Trimming<S.Member> {
  claim is_true_trimming(result, sets)
  claim is_fair_retirement(result, retire, sets)

  claim if search never returned :undecided {
    every each in result.kept { each.reason is :needed(_) }
  }

  searcher = Searcher(sets, limit)
  named = in_order(retire, sets.size)
  retired = retire_named(named, searcher)
  trimmed = trim_the_rest(retired, searcher)
  trimming = give_reasons(retired, trimmed, searcher)
  proof retires_fairly(trimming, retired, trimmed, named, retire, sets)
  trimming
}

// Deletes each named set that the others cover, even from inside it.
fn retire_named<S: BoxLike>(named: [Int], searcher: Searcher<S>) -> Stage {
  proved require every index in named { 0 <= index < searcher.sets.size }
  claim result.is_true(searcher.sets) and retires(result, named, searcher.sets)
  claim covers_everything(result.left, searcher.sets)
  claim if search never returned :undecided { result.undecided.is_empty() }

  delete_covered(named, indexes_below(searcher.sets.size), searcher)
}

// Deletes the redundant sets, and then the covered ones. A named set that's undecided may yet be
// retired, so it takes no part, and nothing is deleted on its account.
fn trim_the_rest<S: BoxLike>(retired: Stage, searcher: Searcher<S>) -> Stage {
  proved require retired.is_true(searcher.sets)
  claim result.is_true(searcher.sets) and trims_after(result, retired, searcher.sets)
  claim if search never returned :undecided { result.undecided.is_empty() }

  rest = retired.left.filter(set => not retired.undecided.has(set))
  outermost = without_redundant(rest, searcher.sets)
  trimmed = delete_covered(outermost, outermost, searcher)
  proof covers_in_turn(trimmed.left, outermost, rest, searcher.sets)
  trimmed
}

// Tries sets from last to first, and deletes each that the others still there are found to cover.
fn delete_covered<S: BoxLike>(tried: [Int], among: [Int], searcher: Searcher<S>) -> Stage {
  spec sets = searcher.sets

  proved require ascends(among) and every index in among { 0 <= index < sets.size }
  proved require every index in tried { 0 <= index < sets.size }
  claim result.is_true(sets) and result.has_tried(tried)
  claim every index in result.undecided { tried.has(index) }
  claim is_part_of(result.left, among) and covers_all(result.left, among, sets)
  claim every index in among { tried.has(index) or result.left.has(index) }
  claim if search never returned :undecided { result.undecided.is_empty() }

  var left = copy among, needed = Map<Int, List<Int>>(), undecided = List<Int>()
  for at, set in reverse tried {
    invariant is_part_of(left, among) and covers_all(left, among, sets)
    invariant every index in among { tried.has(index) or left.has(index) }
    invariant every index, point in needed { is_only_in(S.member_for(point), index, left, sets) }
    invariant every index in undecided { tried.has(index) }
    invariant every done in tried[at..] {
      needed.has(done) or undecided.has(done) or not left.has(done)
    }

    invariant if search never returned :undecided { undecided.is_empty() }

    // A member that the rest lack is still this set's alone after more of them are deleted.
    rest = all_but(left, set)
    match searcher.search_set(set, rest) {
      :gap(point) => needed[set] = point
      :covered(_) => {
        proof covers_in_turn(rest, left, among, sets)
        left = rest
      }
      :undecided => undecided.push(set)
    }
  }

  Stage { left, needed, undecided }
}

// Keeps the sets that trimming left and the named ones that are undecided, each with its reason.
fn give_reasons<S: BoxLike>(
  retired: Stage,
  trimmed: Stage,
  searcher: Searcher<S>,
) -> Trimming<S.Member> {
  spec sets = searcher.sets

  proved require retired.is_true(sets) and covers_everything(retired.left, sets)
  proved require trimmed.is_true(sets) and trims_after(trimmed, retired, sets)
  claim is_true_trimming(result, sets) and keeps_what_is_left(result, retired, trimmed)

  left = retired.left.filter(set => retired.undecided.has(set) or trimmed.left.has(set))
  kept = left.map(set => Kept { set, reason: reason_for(set, left, retired, trimmed, searcher) })
  prove kept.map(each => each.set) == left
  proof nothing_is_lost(left, retired, trimmed, sets)
  Trimming { deleted: indexes_below(searcher.sets.size).filter(set => not left.has(set)), kept }
}

fn reason_for<S: BoxLike>(
  set: Int,
  kept: [Int],
  retired: Stage,
  trimmed: Stage,
  searcher: Searcher<S>,
) -> Reason<S.Member> {
  proved require 0 <= set < searcher.sets.size
  proved require retired.is_true(searcher.sets) and trimmed.is_true(searcher.sets)
  proved require every index in kept {
    retired.left.has(index) and (retired.undecided.has(index) or trimmed.left.has(index))
  }

  claim if result is :needed(member) { is_only_in(member, set, kept, searcher.sets) }
  claim follows_stages(set, result, retired, trimmed)

  if retired.undecided.has(set) { return :undecided }

  // Trimming didn't look at the undecided named sets, so one of them may have its point too.
  if trimmed.needed.get(set) is some(point)
      and not retired.undecided.any(other => searcher.blocks[other].has(point)) {
    return :needed(S.member_at(point))
  }

  // A named set that was found to be needed still is, even if its second search reached the limit.
  if retired.needed.get(set) is some(point) { return :needed(S.member_at(point)) }

  // With no point beyond the undecided named sets, this one only stays because they may yet go.
  if trimmed.needed.has(set) and searcher.search_set(set, all_but(kept, set)) is :gap(point) {
    return :needed(S.member_at(point))
  }

  :undecided
}

// These say what makes a trimming true, in terms of the caller's own sets and their members.

pub spec fn is_true_trimming<S: BoxLike>(trimming: Trimming<S.Member>, sets: [S]) -> Bool {
  opaque

  kept = trimming.kept.map(each => each.set)
  ascends(kept)
    and ascends(trimming.deleted)
    and (every index in kept + trimming.deleted { 0 <= index < sets.size })
    and (every index in 0..sets.size { trimming.deleted.has(index) != kept.has(index) })
    and loses_nothing(kept, sets)
    and every each in trimming.kept { has_true_reason(each, kept, sets) }
}

// A named set that the unnamed ones cover is never called needed, and an unnamed set is never
// deleted on account of a named one that's undecided.
pub spec fn is_fair_retirement<S: BoxLike>(
  trimming: Trimming<S.Member>,
  named: [Int],
  sets: [S],
) -> Bool {
  (every each in trimming.kept {
    each.reason is :undecided or not is_replaced(each.set, named, sets)
  })
    and every index in trimming.deleted {
      named.has(index) or is_safely_covered(index, trimming.kept, named, sets)
    }
}

spec fn is_safely_covered<S: BoxLike>(
  index: Int,
  kept: [Kept<S.Member>],
  named: [Int],
  sets: [S],
) -> Bool {
  every member: S.Member {
    if is_in_set(member, sets, index) {
      any each in kept {
        is_in_set(member, sets, each.set)
          and not (named.has(each.set) and each.reason is :undecided)
      }
    }
  }
}

spec fn loses_nothing<S: BoxLike>(kept: [Int], sets: [S]) -> Bool {
  every member: S.Member {
    if is_in_any(member, sets) {
      any index in kept { is_in_set(member, sets, index) }
    }
  }
}

spec fn has_true_reason<S: BoxLike>(each: Kept<S.Member>, kept: [Int], sets: [S]) -> Bool {
  :needed(member) = each.reason else return true
  is_only_in(member, each.set, kept, sets)
}

// Whether this set is named, and the sets that aren't named have all of its members.
spec fn is_replaced<S: BoxLike>(index: Int, named: [Int], sets: [S]) -> Bool {
  opaque

  claim if result { named.has(index) }

  named.has(index) and every member: S.Member {
    if is_in_set(member, sets, index) {
      any other in 0..sets.size { not named.has(other) and is_in_set(member, sets, other) }
    }
  }
}
