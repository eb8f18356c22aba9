// Says of each set whether it's needed, or which of the others cover it.
import ../blocks { Block, BoxLike }
import ../covers { is_in }
import ../indexes { all_but, ascends, indexes_below }
import ../search { search }
import ../steps { Steps, WorkLimit }
import ./membership { is_covered, is_only_in }
import ./searcher { Searcher }

// A set is needed for a member that no other has, or is covered by the sets at these indexes.
pub type Verdict<Member> = needed(Member) | covered(List<Int>) | undecided

pub spec fn is_true_verdict<S: BoxLike>(verdict: Verdict<S.Member>, sets: [S], index: Int) -> Bool {
  match verdict {
    :needed(member) => is_only_in(member, index, range_list(0, sets.size), sets)
    :covered(by) => ascends(by)
      and (every other in by { 0 <= other < sets.size and other != index })
      and is_covered(index, by, sets)
      and every named in by { not can_do_without(named, index, by, sets) }
    :undecided => true
  }
}

// Whether the sets at `by` would still cover this one without the `named` one.
spec fn can_do_without<S: BoxLike>(named: Int, index: Int, by: [Int], sets: [S]) -> Bool {
  is_covered(index, by.filter(other => other != named), sets)
}

pub fn verdicts<S: BoxLike>(sets: [S], limit: WorkLimit) -> List<Verdict<S.Member>> {
  claim result.size == sets.size
  claim every index, verdict in result { is_true_verdict(verdict, sets, index) }

  searcher = Searcher(sets, limit)
  List.filled_by(sets.size, index => verdict_on(index, searcher))
}

// Finding a cover and paring it down share the set's one limit.
fn verdict_on<S: BoxLike>(index: Int, searcher: Searcher<S>) -> Verdict<S.Member> {
  proved require 0 <= index < searcher.sets.size
  claim is_true_verdict(result, searcher.sets, index)

  blocks = searcher.blocks
  others = all_but(indexes_below(blocks.size), index)
  var steps = Steps(searcher.limit)
  match search(blocks[index], blocks, others, edit steps) {
    :gap(point) => :needed(S.member_at(point))
    :covered(by) => {
      named = others.filter(other => by.has(other))
      kept = pared(blocks[index], blocks, named, edit steps) else return :undecided
      prove every other in kept { not can_do_without(other, index, kept, searcher.sets) } by {
        cannot_be_left_out(other, index, kept, searcher)
      }

      :covered(kept)
    }
    :undecided => :undecided
  }
}

// Takes the indexes of blocks that cover the target, and leaves out each that the rest can do
// without. Returns none if the steps run out first.
fn pared(target: Block, blocks: [Block], named: [Int], edit steps: Steps) -> List<Int>? {
  proved require ascends(named) and is_cover(named, target, blocks)
  claim if result is some(kept) {
    ascends(kept) and is_cover(kept, target, blocks) and every index in kept {
      named.has(index) and is_relied_on(index, kept, target, blocks)
    }
  }

  var kept = copy named
  for at, index in named {
    invariant ascends(kept) and is_cover(kept, target, blocks)
    invariant every other in kept { named.has(other) }
    invariant every done in named[..at] {
      if kept.has(done) { is_relied_on(done, kept, target, blocks) }
    }

    // Leaving a block out can only uncover its own part of the target.
    rest = all_but(kept, index)
    match search(target.intersection(blocks[index]), blocks, rest, edit steps) {
      :gap(_) => {}
      :covered(_) => kept = rest
      :undecided => return none
    }
  }

  kept
}

spec fn is_cover(by: [Int], target: Block, blocks: [Block]) -> Bool {
  every point: [Int] {
    if target.covers(point) {
      any index in by { is_in(point, blocks, index) }
    }
  }
}

// Whether the cover would miss a point of the target without this block.
spec fn is_relied_on(index: Int, by: [Int], target: Block, blocks: [Block]) -> Bool {
  any point: [Int] {
    target.covers(point) and every other in by { other == index or not is_in(point, blocks, other) }
  }
}

proof fn cannot_be_left_out<S: BoxLike>(named: Int, index: Int, by: [Int], searcher: Searcher<S>) {
  require 0 <= index < searcher.sets.size
  require is_relied_on(named, by, searcher.blocks[index], searcher.blocks)
  claim not can_do_without(named, index, by, searcher.sets)
}
