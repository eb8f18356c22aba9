// Searches among a list of sets, and gives each search the whole work limit. So one hard set never
// hides what another would show.
import ../blocks { Block, BoxLike, stands_for }
import ../search { Finding, search }
import ../steps { Steps, WorkLimit }
import ./membership { is_covered, is_in_set, is_only_in }

pub type Searcher<S: BoxLike> {
  pub readonly sets: [S],
  pub readonly blocks: List<Block>,
  pub readonly limit: WorkLimit,
}
  claim @blocks.size == @sets.size and every index, set in @sets { stands_for(@blocks[index], set) }

pub fn Searcher.new(sets: [S], limit: WorkLimit) -> Searcher<S> {
  claim identical(result.sets, sets)

  Searcher { sets, blocks: sets.map(set => set.block()), limit }
}

// Looks for a point of the target that's in none of the sets at the indexes in `others`.
pub fn Searcher.search_block(self, target: Block, others: [Int]) -> Finding {
  var steps = Steps(@limit)
  search(target, @blocks, others, edit steps)
}

// Does the same for one of its own sets, and says what that shows of the set's members.
pub fn Searcher.search_set(self, set: Int, others: [Int]) -> Finding {
  proved require 0 <= set < @sets.size
  claim if result is :gap(point) { is_only_in(S.member_for(point), set, others, @sets) }
  claim if result is :covered(_) { is_covered(set, others, @sets) }
  claim if result is :undecided { search returned :undecided }

  @search_block(@blocks[set], others)
}
