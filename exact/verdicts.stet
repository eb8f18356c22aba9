// Says of each set whether it's needed, or which of the others cover it.
import ../blocks { Block, BoxLike }
import ../covers { is_in }
import ../indexes { all_but, ascends, indexes_below }
import ../search { search }
import ./membership { is_in_set }
import ./searcher { WorkLimit, all_stand_for, blocks_of }

// A set is needed for a member that no other has, or is covered by the sets at these indexes.
pub type Verdict<Member> = needed(Member) | covered(List<Int>) | undecided

pub spec fn is_true_verdict<S: BoxLike>(verdict: Verdict<S.Member>, sets: [S], index: Int) -> Bool {
  match verdict {
    :needed(member) => is_in_set(member, sets, index)
      and every other in 0..sets.size { other == index or not is_in_set(member, sets, other) }
    :covered(by) => ascends(by)
      and (every other in by { 0 <= other < sets.size and other != index })
      and (every member: S.Member {
        if is_in_set(member, sets, index) {
          any other in by { is_in_set(member, sets, other) }
        }
      })
      and every named in by {
        any member: S.Member {
          is_in_set(member, sets, index)
            and every other in by { other == named or not is_in_set(member, sets, other) }
        }
      }
    :undecided => true
  }
}

pub fn verdicts<S: BoxLike>(sets: [S], limit: WorkLimit) -> List<Verdict<S.Member>> {
  claim result.size == sets.size
  claim every index, verdict in result { is_true_verdict(verdict, sets, index) }

  blocks = blocks_of(sets)
  List.filled_by(sets.size, index => verdict_on(index, sets, blocks, limit))
}

fn verdict_on<S: BoxLike>(
  index: Int,
  sets: [S],
  blocks: [Block],
  limit: WorkLimit,
) -> Verdict<S.Member> {
  proved require 0 <= index < sets.size and all_stand_for(blocks, sets)
  claim is_true_verdict(result, sets, index)

  others = all_but(indexes_below(sets.size), index)
  var steps_left: Int = limit
  match search(blocks[index], blocks, others, edit steps_left) {
    :gap(point) => :needed(S.member_at(point))
    :covered(by) => {
      named = others.filter(other => by.has(other))
      :covered(pared(blocks[index], blocks, named, edit steps_left) else return :undecided)
    }
    :undecided => :undecided
  }
}

// Takes the indexes of blocks that cover the target, and leaves out each that the rest can do
// without. Returns none if the steps run out first.
fn pared(target: Block, blocks: [Block], named: [Int], edit steps_left: Int) -> List<Int>? {
  proved require ascends(named) and is_cover(named, target, blocks)
  claim if result is some(kept) {
    ascends(kept) and is_cover(kept, target, blocks) and every index in kept {
      named.has(index) and is_relied_on(index, kept, target, blocks)
    }
  }

  var kept = copy named
  for at, index in named {
    invariant ascends(kept) and is_cover(kept, target, blocks)
    invariant every other in kept { named.has(other) }
    invariant every done in named[..at] {
      if kept.has(done) { is_relied_on(done, kept, target, blocks) }
    }

    // Leaving a block out can only uncover its own part of the target.
    rest = all_but(kept, index)
    match search(target.intersection(blocks[index]), blocks, rest, edit steps_left) {
      :gap(_) => {}
      :covered(_) => kept = rest
      :undecided => return none
    }
  }

  kept
}

spec fn is_cover(by: [Int], target: Block, blocks: [Block]) -> Bool {
  every point: [Int] {
    if target.covers(point) {
      any index in by { is_in(point, blocks, index) }
    }
  }
}

// Whether the cover would miss a point of the target without this block.
spec fn is_relied_on(index: Int, by: [Int], target: Block, blocks: [Block]) -> Bool {
  any point: [Int] {
    target.covers(point) and every other in by { other == index or not is_in(point, blocks, other) }
  }
}
