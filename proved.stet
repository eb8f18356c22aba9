// This file is only here for its proofs. It states the rules that have to be proved for one kind of
// set at a time: those about a set's members, and those about the calls that a Union makes, which
// the prover can't follow through a kind that it doesn't know.
import random { Rng }
import ./assignments { PartialAssignment }
import ./boxes { Box }
import ./estimates { estimate_count }
import ./nesting { is_reported }
import ./overlap { Accuracy, Drawable, Estimate, Fraction, Redundancy, Union, WorkLimit }
import ./ranking { Ranking }

// These two have the generic functions below proved for each built-in kind.
pub fn sample_boxes(union: Union<Box>, edit rng: Rng, accuracy: Accuracy) {
  _ = draw(union, edit rng)
  _ = size(union, edit rng, accuracy)
  _ = contributions(union, edit rng, accuracy)
  _ = default_size(union, edit rng)
  _ = default_contributions(union, edit rng)
  _ = size_at_risk(union, edit rng, accuracy.risk)
  _ = contributions_at_risk(union, edit rng, accuracy.risk)
}

pub fn sample_assignments(union: Union<PartialAssignment>, edit rng: Rng, accuracy: Accuracy) {
  _ = draw(union, edit rng)
  _ = size(union, edit rng, accuracy)
  _ = contributions(union, edit rng, accuracy)
  _ = default_size(union, edit rng)
  _ = default_contributions(union, edit rng)
  _ = size_at_risk(union, edit rng, accuracy.risk)
  _ = contributions_at_risk(union, edit rng, accuracy.risk)
}

// The member that's taken from a set is that set's own draw, and its only one.
pub fn draw_from_box(union: Union<Box>, index: Int, edit rng: Rng) -> List<Int> {
  claim before Box.draw(set) { identical(set, union.sets[index]) and Box.draw never called }
  claim last Box.draw returned drawn and drawn == result

  union.draw_from(index, edit rng)
}

pub fn draw_from_assignment(
  union: Union<PartialAssignment>,
  index: Int,
  edit rng: Rng,
) -> List<Bool> {
  claim before PartialAssignment.draw(set) {
    identical(set, union.sets[index]) and PartialAssignment.draw never called
  }

  claim last PartialAssignment.draw returned drawn and drawn == result

  union.draw_from(index, edit rng)
}

// A *try* picks a set by size, draws a member of it, and tests whether that member is credited to
// it. Every member of the union has the same chance of passing, so the first to pass is uniform.
fn draw<S: Drawable of Copy>(union: Union<S>, edit rng: Rng) -> S.Member? {
  // Each try picks among all of the sets, and only starts if every earlier one was refused.
  claim before Ranking.pick_from(_, first) {
    first == 0 and is_between_tries() and Union.is_credited_to never returned true
  }

  // Each pick gets one draw, from the set that won, and each draw gets one test.
  claim before Union.draw_from(_, index) {
    won_latest_pick(index) and Ranking.pick_from.calls.size == Union.draw_from.calls.size + 1
  }

  claim before Union<S>.is_credited_to(_, rank, member) {
    is_latest_pick(rank)
      and is_latest_draw<S>(member)
      and Union.draw_from.calls.size == Union.is_credited_to.calls.size + 1
  }

  // However many tries it takes, the member that's returned has passed.
  claim if result is some(member) {
    last Union<S>.is_credited_to(_, _, tested) returned true and identical(tested, member)
  }

  union.draw(edit rng)
}

fn size<S: Drawable of Copy>(union: Union<S>, edit rng: Rng, accuracy: Accuracy) -> Estimate {
  // The answer is a single count, which is made at the caller's risk.
  claim before estimate_count(_, _, risk) { risk == accuracy.risk and estimate_count never called }
  claim if not union.sets.is_empty() { last estimate_count returned count and result == count }

  // The largest set is counted in full, and the hits are scaled up to all of the other sets.
  claim before estimate_count(certain, candidates) {
    certain == union.ranking.sizes[union.ranking.order[0]]
      and certain.value() + candidates.value() == union.ranking.sizes.sum(each => each.value())
  }

  // A trial is a try that leaves out the largest set, and it's a hit if the member passes.
  claim before Ranking.pick_from(_, first) { first == 1 }
  claim before Union.draw_from(_, index) { won_latest_pick(index) }
  claim before Union<S>.is_credited_to(_, rank, member) {
    is_latest_pick(rank) and is_latest_draw<S>(member)
  }

  // This looks back from each trial at the one before, so it doesn't cover the very last.
  claim before estimates.run_trial {
    (last estimates.run_trial returned true) == (last Union.is_credited_to returned true)
  }

  union.estimate_size(edit rng, accuracy)
}

fn contributions<S: Drawable of Copy>(
  union: Union<S>,
  edit rng: Rng,
  accuracy: Accuracy,
) -> List<Estimate> {
  // Each set's count is made at the caller's risk.
  claim before estimate_count(_, _, risk) { risk == accuracy.risk }
  claim result.size == estimate_count.calls.size
    and every index, call in estimate_count.calls { call.result == result[index] }

  // A set's hits are scaled up to its whole size.
  claim before estimate_count(certain, candidates) {
    certain.value() == 0 and every index, size in union.ranking.sizes {
      if index == estimate_count.calls.size { candidates == size }
    }
  }

  // A trial draws from the set that's being counted, and asks whether another has that member.
  claim before Union.draw_from(_, index) { index == estimate_count.calls.size }
  claim before Union<S>.is_only_in(_, index, member) {
    index == estimate_count.calls.size and is_latest_draw<S>(member)
  }

  union.estimate_contributions(edit rng, accuracy)
}

// These two have the defaults that README.md promises.
fn default_size<S: Drawable>(union: Union<S>, edit rng: Rng) -> Estimate {
  claim before Union.estimate_size(_, _, used) { used.risk == 0.01 }
  claim before Estimate.is_within(_, error) { error == 0.01 }

  union.estimate_size(edit rng)
}

fn default_contributions<S: Drawable>(union: Union<S>, edit rng: Rng) -> List<Estimate> {
  claim before Union.estimate_contributions(_, _, used) { used.risk == 0.01 }
  claim before Estimate.is_within(_, error) { error == 0.05 }

  union.estimate_contributions(edit rng)
}

// Asking for a risk leaves the error at its default, so no round is tested against a tighter one.
fn size_at_risk<S: Drawable>(union: Union<S>, edit rng: Rng, risk: Fraction) -> Estimate {
  claim before Estimate.is_within(_, error) { error == 0.01 }

  union.estimate_size(edit rng, Accuracy { risk })
}

fn contributions_at_risk<S: Drawable>(
  union: Union<S>,
  edit rng: Rng,
  risk: Fraction,
) -> List<Estimate> {
  claim before Estimate.is_within(_, error) { error == 0.05 }

  union.estimate_contributions(edit rng, Accuracy { risk })
}

// Every pick so far has led to one draw and one test.
spec fn is_between_tries() -> Bool {
  Ranking.pick_from.calls.size == Union.draw_from.calls.size
    and Union.draw_from.calls.size == Union.is_credited_to.calls.size
}

spec fn won_latest_pick(index: Int) -> Bool {
  last Ranking.pick_from(lottery) returned some(rank) and index == lottery.order[rank]
}

spec fn is_latest_pick(rank: Int) -> Bool {
  last Ranking.pick_from returned some(picked) and picked == rank
}

spec fn is_latest_draw<S: Drawable of Copy>(member: S.Member) -> Bool {
  last Union<S>.draw_from returned drawn and identical(drawn, member)
}

pub fn redundant_boxes(union: Union<Box>) -> List<Redundancy> {
  spec sets = union.sets

  // Of two boxes where one is inside the other, the inner one is reported, or the later if equal.
  claim every inner, a in sets {
    every outer, b in sets {
      if a.is_inside(b) and (outer < inner or not b.is_inside(a)) { is_reported(result, inner) }
    }
  }

  // Deleting all the reported boxes loses no point.
  claim every found in result {
    not is_reported(result, found.inside) and every point: [Int] {
      if sets[found.set].covers(point) { sets[found.inside].covers(point) }
    }
  }

  union.redundant_sets()
}

// The same two rules, for partial assignments.
pub fn redundant_assignments(union: Union<PartialAssignment>) -> List<Redundancy> {
  spec sets = union.sets

  claim every inner, a in sets {
    every outer, b in sets {
      if a.is_inside(b) and (outer < inner or not b.is_inside(a)) { is_reported(result, inner) }
    }
  }

  claim every found in result {
    not is_reported(result, found.inside) and every values: [Bool] {
      if sets[found.set].covers(values) { sets[found.inside].covers(values) }
    }
  }

  union.redundant_sets()
}

// These two have the claims of the exact answers proved for each built-in kind.
pub fn settle_boxes(union: Union<Box>, other: Union<Box>, limit: WorkLimit, retire: [Int]) {
  _ = union.verdicts(limit)
  _ = union.trim(limit, retire)
  _ = union.compare(other, limit)
}

pub fn settle_assignments(
  union: Union<PartialAssignment>,
  other: Union<PartialAssignment>,
  limit: WorkLimit,
  retire: [Int],
) {
  _ = union.verdicts(limit)
  _ = union.trim(limit, retire)
  _ = union.compare(other, limit)
}

// Only which sets are named matters, and not their order or how often each is named.
pub proof fn box_names_are_a_set(union: Union<Box>, limit: WorkLimit, a: [Int], b: [Int]) {
  require every index in a { b.has(index) }
  require every index in b { a.has(index) }
  claim if union.trim(limit, a) returns first {
    if union.trim(limit, b) returns second { first == second }
  }

  filter_same(range_list(0, union.sets.size), index => a.has(index), index => b.has(index))
}

pub proof fn assignment_names_are_a_set(
  union: Union<PartialAssignment>,
  limit: WorkLimit,
  a: [Int],
  b: [Int],
) {
  require every index in a { b.has(index) }
  require every index in b { a.has(index) }
  claim if union.trim(limit, a) returns first {
    if union.trim(limit, b) returns second { first == second }
  }

  filter_same(range_list(0, union.sets.size), index => a.has(index), index => b.has(index))
}
