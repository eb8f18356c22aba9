// Draws uniformly from a union of huge overlapping sets, and estimates its size by the Karp-Luby
// method, without listing any of them.

pub module

import big { Nat }
import random { Rng }
import ./blocks
import ./clues { Clues }
import ./estimates { estimate_count }
import ./exact/comparing
import ./exact/trimming
import ./exact/verdicts
import ./nesting
import ./ranking { Ranking }
import ./steps

// A number between 0 and 1, not including either.
pub type Fraction = estimates.Fraction

// How close an estimate has to be. The default `risk` is 0.01, and each call has a default `error`.
pub type Accuracy = estimates.Accuracy

// A contribution's is looser, since every set takes trials of its own.
const default_size_error: Fraction = 0.01
const default_contribution_error: Fraction = 0.05

// An estimated count: its `value`, a range from `low` to `high`, and the `trials` that it took.
pub type Estimate = estimates.Estimate

// Two indexes. The `set` adds nothing, because the one that it's `inside` has all of its members.
pub type Redundancy = nesting.Redundancy

// How many steps an exact answer may spend on each set, which can be zero. A step is one look at
// one side of a box, or one fixed variable, whether to compare it with the part of the set that's
// being searched, to choose where to split that part, or to join up what covers it.
pub type WorkLimit = steps.WorkLimit

pub const default_work_limit: WorkLimit = 100_000_000

// Whether a set can go: `needed(member)`, `covered(indexes)` or `undecided`.
pub type Verdict<Member> = verdicts.Verdict<Member>

// The indexes of the sets that can be `deleted` together, and the sets that are `kept`, in order.
pub type Trimming<Member> = trimming.Trimming<Member>

// The index of a `set` that trimming keeps, and the `reason`.
pub type Kept<Member> = trimming.Kept<Member>

// Why a set is kept: `needed(member)`, which no other kept set has, or `undecided`.
pub type Reason<Member> = trimming.Reason<Member>

// What one union has that another lacks: `member(m)`, `nothing` or `undecided`.
pub type Difference<Member> = comparing.Difference<Member>

// A Difference for each direction: `only_here` and `only_there`.
pub type Comparison<Member> = comparing.Comparison<Member>

// A finite set that may be far too large to list. Its three answers have to agree with each other.
pub trait Drawable: Owned {
  type Member: Owned

  // Returns the exact number of members, which may be zero.
  size(self) -> Nat

  // Returns a member, each equally likely. A Union never calls this on an empty set.
  draw(self, edit rng: Rng) -> Self.Member

  // Returns whether this is a member. It's also asked about the members of the other sets.
  has(self, member: Self.Member) -> Bool

  // Has to return exactly what `has` does, so a set of your own can leave it out. An estimate calls
  // this instead, with the same List<Int> each time that it asks this set, empty at first. The
  // built-in kinds note there which of their conditions to test first.
  has_given_clues(self, member: Self.Member, edit _clues: Clues) -> Bool { @has(member) }
}

// A kind of set that can tell when one contains another, as the built-in ones can. It's only needed
// for `Union.redundant_sets`.
pub trait Nestable {
  // Returns true exactly when `other` has every member of this set.
  is_inside(self, other: Self) -> Bool
}

// The built-in kinds of set, which get exact answers. Name this in code that works on either kind.
pub trait BoxLike = blocks.BoxLike

// Returns a number from 0 to `limit - 1`, each equally likely, for a set of your own to draw with.
pub fn random_below(limit: Nat, edit rng: Rng) -> Nat {
  require not limit.is_zero()
  claim result.value() < limit.value()
  claim last ranking.random_below(limit) returned number and number == result

  ranking.random_below(limit, edit rng)
}

// All the members of a list of sets, which may overlap.
//
// The sets are ranked by size, and each member is *credited* to the first-ranked set that has it.
// A draw only counts if it came from that set, which is what corrects for repeated coverage.
pub type Union<S: Drawable> { pub readonly sets: List<S>, internal readonly ranking: Ranking }
  claim @ranking.sizes.size == @sets.size
  claim every index, set in @sets { @ranking.sizes[index].value() == set.size().value() }

// Asks each set for its size, once. Results refer to a set by its index in this list.
pub fn Union.new(take sets: List<S>) -> Union<S> {
  claim identical(result.sets, old sets)

  Union { ranking: Ranking(sets.map(set => set.size())), sets }
}

// Returns a member of the union, each equally likely, or none if every set is empty. The average
// number of tries is the sum of the sizes over the union's size, which is at most the number of
// sets.
pub fn Union.draw(self, edit rng: Rng) -> S.Member? {
  claim (result is none) == every size in @ranking.sizes { size.value() == 0 }
  claim if result is some(member) {
    any set in @sets { set.has(member) }
  }

  loop {
    rank = try @ranking.pick_from(0, edit rng)
    member = @draw_from(@ranking.order[rank], edit rng)

    // One draw asks too little of each set to learn from, so it keeps no clues.
    if @is_credited_to(rank, member, (_, set, drawn) => set.has(drawn)) { return member }
  }
}

// Estimates how many members the union has. The value is within `error` of the true number, as a
// fraction of that number, except with probability `risk`. The default error is 1%.
pub fn Union.estimate_size(self, edit rng: Rng, accuracy: Accuracy = Accuracy {}) -> Estimate {
  claim every size in @ranking.sizes { size.value() <= result.low.value() }
  claim result.low.value() <= result.value.value() <= result.high.value()
  claim result.high.value() <= @ranking.sizes.sum(size => size.value())

  // The error is measured against the low end, so it holds wherever in the range the truth is.
  claim result.is_within(accuracy.error else default_size_error, result.low)

  error = accuracy.error else default_size_error
  largest = @ranking.order.first() else return Estimate.exactly(Nat.zero())
  var clues = List.filled(@sets.size, Clues())

  // All of the largest set is credited to it, so only the others are sampled. That keeps the
  // estimate between the largest size and the sum, with no clamping to bias it.
  estimate_count(
    @ranking.sizes[largest],
    @ranking.tickets_from[1],
    accuracy.risk,
    () => {
      rank = @ranking.pick_from(1, edit rng) else panic("a trial needs a candidate")
      member = @draw_from(@ranking.order[rank], edit rng)
      @is_credited_to(rank, member, (index, set, drawn) => {
        set.has_given_clues(drawn, edit clues[index])
      })
    },
    estimate => estimate.is_within(error, estimate.low),
  )
}

// Estimates, for each set in order, how many members it has that no other set has. That's what the
// union would lose without it. Here `error` is a fraction of that set's own size, and `risk` is for
// each set separately. The default error is 5%.
pub fn Union.estimate_contributions(
  self,
  edit rng: Rng,
  accuracy: Accuracy = Accuracy {},
) -> List<Estimate> {
  claim result.size == @sets.size
  claim every index, estimate in result {
    estimate.low.value() <= estimate.value.value() <= estimate.high.value()
      and estimate.high.value() <= @ranking.sizes[index].value()
  }

  claim every index, estimate in result {
    estimate.is_within(accuracy.error else default_contribution_error, @ranking.sizes[index])
  }

  error = accuracy.error else default_contribution_error
  var contributions = List<Estimate>(), clues = List.filled(@sets.size, Clues())

  // Picking by size would never reach a small set, so each is sampled in turn.
  for index, size in @ranking.sizes {
    contributions.push(
      estimate_count(
        Nat.zero(),
        size,
        accuracy.risk,
        () => @is_only_in(index, @draw_from(index, edit rng), edit clues),
        estimate => estimate.is_within(error, size),
      )
    )
  }

  contributions
}

// Lists the sets that are contained in another, in order. Of sets that are equal, it lists all but
// the first. No `inside` is itself listed, so all of the listed sets can be deleted together.
pub fn Union.redundant_sets<S: Drawable + Nestable>(self) -> List<Redundancy> {
  nesting.find_redundant(@sets)
}

// Gives each set, in order, a member that no other set has, or else the ascending indexes of other
// sets that cover it, none of which could be left out. Two covered sets may rely on each other, so
// use `trim` to choose what to delete.
pub fn Union.verdicts<S: BoxLike>(
  self,
  limit: WorkLimit = default_work_limit,
) -> List<Verdict<S.Member>> {
  claim result.size == @sets.size
  claim every index, verdict in result { verdicts.is_true_verdict(verdict, @sets, index) }

  verdicts.verdicts(@sets, limit)
}

// Says which sets can be deleted together without losing a member. It deletes the redundant ones,
// and then, from last to first, each that the others still kept are found to cover.
//
// Before that, it tries the sets whose indexes are in `retire`, also from last to first, and
// deletes each that the others cover, even from inside it. One that's needed is trimmed with the
// rest. One that reaches the limit is kept as undecided, and no unnamed set is deleted on its
// account. The indexes may repeat and come in any order, but one that no set has is a mistake, and
// panics.
pub fn Union.trim<S: BoxLike>(
  self,
  limit: WorkLimit = default_work_limit,
  retire: [Int] = [],
) -> Trimming<S.Member> {
  claim every index in retire { 0 <= index < @sets.size }  // Or else it doesn't return.
  claim trimming.is_true_trimming(result, @sets)
  claim trimming.is_fair_retirement(result, retire, @sets)

  if retire.first_where(each => not (0 <= each < @sets.size)) is some(index) {
    panic("there's no set {index} to retire")
  }

  trimming.trim(@sets, limit, retire)
}

// Looks for a member that only this union has, and for one that only the other has.
pub fn Union.compare<S: BoxLike>(
  self,
  other: Union<S>,
  limit: WorkLimit = default_work_limit,
) -> Comparison<S.Member> {
  claim comparing.is_true_difference(result.only_here, @sets, other.sets)
  claim comparing.is_true_difference(result.only_there, other.sets, @sets)

  Comparison {
    only_here: comparing.difference(@sets, other.sets, limit),
    only_there: comparing.difference(other.sets, @sets, limit),
  }
}

// A set that disowns its own draw has a bug, which would otherwise spoil the answers silently.
internal fn Union.draw_from(self, index: Int, edit rng: Rng) -> S.Member {
  claim @sets[index].has(result)

  member = @sets[index].draw(edit rng)
  if not @sets[index].has(member) {
    panic("set {index} drew a member that it says it doesn't have")
  }

  member
}

// Whether a member of the set at this rank is in none of the sets that are ranked before it.
// `has` asks one set about it, and is also given that set's index, for the sake of its clues.
fn Union.is_credited_to(
  self,
  rank: Int,
  member: S.Member,
  has: fn(Int, S, S.Member) -> Bool,
) -> Bool {
  proved require 0 <= rank < @sets.size and @sets[@ranking.order[rank]].has(member)
  claim result == (@credited_rank(member) == rank)

  // The nearest ranks are asked first, so a search ends at the member's previous set, and the
  // searches from all of its sets never overlap. From the front, each would repeat the same misses.
  for earlier in reverse 0..rank {
    invariant every asked in earlier..rank { not @sets[@ranking.order[asked]].has(member) }

    index = @ranking.order[earlier]
    if has(index, @sets[index], member) { return false }
  }

  true
}

// Whether a member of the set at this index is in no other set. The largest are the likeliest to
// have it, so they're asked first.
fn Union.is_only_in(self, index: Int, member: S.Member, edit clues: [Clues]) -> Bool {
  claim result == every other, set in @sets { other == index or not set.has(member) }

  for rank, other in @ranking.order {
    invariant every asked in @ranking.order[..rank] {
      asked == index or not @sets[asked].has(member)
    }

    if other != index and @sets[other].has_given_clues(member, edit clues[other]) { return false }
  }

  true
}

// The one rank from which a member's draw is accepted, however many sets have it.
spec fn Union.credited_rank(self, member: S.Member) -> Int? {
  claim (result is not none) == any set in @sets { set.has(member) }
  claim if result is some(rank) {
    0 <= rank < @sets.size and @sets[@ranking.order[rank]].has(member)
  }

  @ranking.order.find_where(index => @sets[index].has(member))
}
