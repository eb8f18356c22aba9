// Searches one set at a time, and gives each the whole work limit.
import ../blocks { Block, BoxLike, stands_for }
import ../search { Finding, search }
import ./membership { is_covered, is_only_in }

pub type WorkLimit = Int where it >= 0

pub fn blocks_of<S: BoxLike>(sets: [S]) -> List<Block> {
  claim all_stand_for(result, sets)

  sets.map(set => set.block())
}

// Searches one set with the whole limit, and says what that shows of its members.
pub fn search_set<S: BoxLike>(
  set: Int,
  others: [Int],
  sets: [S],
  blocks: [Block],
  limit: WorkLimit,
) -> Finding {
  proved require 0 <= set < sets.size and all_stand_for(blocks, sets)
  claim if result is :gap(point) { is_only_in(S.member_for(point), set, others, sets) }
  claim if result is :covered(_) { is_covered(set, others, sets) }
  claim if result is :undecided { search returned :undecided }

  var steps_left: Int = limit
  search(blocks[set], blocks, others, edit steps_left)
}

pub spec fn all_stand_for<S: BoxLike>(blocks: [Block], sets: [S]) -> Bool {
  blocks.size == sets.size and every index, set in sets { stands_for(blocks[index], set) }
}
