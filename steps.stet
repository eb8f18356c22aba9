// Counts a search's work against its limit.
//
// A *step* is one look at one side of a block. All of the prices are here, and changing one changes
// which sets are undecided at a given limit.
import ./blocks { Block }

pub type WorkLimit = Int where it >= 0

// This can go below zero, since a search only stops when it has to split a region.
pub type Steps { pub readonly left: Int }

pub fn Steps.new(limit: WorkLimit) -> Steps { Steps { left: limit } }

pub fn Steps.have_run_out(self) -> Bool { @left <= 0 }

// Going through a block's sides takes a step for each. An axis that it doesn't limit is free.
pub fn Steps.spend_on_sides(edit self, block: Block) { @left -= block.sides.size }

// Looking up one axis takes a step for each block, whether or not the block limits that axis.
pub fn Steps.spend_on_lookups(edit self, block_count: Int) { @left -= block_count }

// A survey takes two for each block, since its side is compared with the region's as that was
// before the latest split, and as it is now. The price is the same before the first split.
pub fn Steps.spend_on_survey(edit self, block_count: Int) { @left -= 2 * block_count }
