// Evidence that some blocks leave no gap. A search builds it up from two rules, which hold wherever
// the search chooses to use them.
import ./blocks { Block }

// Each point of `block` is in one of the blocks whose indexes are in `by`.
pub type Cover { pub readonly block: Block, pub readonly by: Set<Int> }

// Whether a cover is true of these blocks, and only names those at the indexes in `allowed`.
pub spec fn Cover.holds(self, blocks: [Block], allowed: [Int]) -> Bool {
  (every index in @by { allowed.has(index) }) and every point: [Int] {
    if @block.covers(point) {
      any index in @by { is_in(point, blocks, index) }
    }
  }
}

pub spec fn is_in(point: [Int], blocks: [Block], index: Int) -> Bool {
  0 <= index < blocks.size and blocks[index].covers(point)
}

// A block covers itself.
pub fn Cover.of(blocks: [Block], index: Int) -> Cover {
  Cover { block: blocks[index], by: Set.of([index]) }
}

// Two covers that meet on one axis reach along it as far as either does. On the other axes, they
// reach only as far as both do.
pub fn Cover.joined(take self, other: Cover, axis: Int) -> Cover {
  Cover { block: @block.joined(other.block, axis), by: @by.union(other.by) }
}
