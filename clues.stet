// Remembers which of a set's conditions have turned members away, so that those are tested first.
//
// An estimate asks each set about many members, and most fail one of a few conditions. A condition
// that the sets share turns none away, so it's only tested once a member has passed all the clues.

// Whether a member meets each of a set's `count` conditions. The clues are the positions of some of
// those, with the latest to be useful first. The first `batch` are tested with no branch between.
pub inline fn meets_all(
  count: Size,
  edit clues: List<Int>,
  batch: Size,
  meets: fn(Int) -> Bool,
) -> Bool {
  var is_met = true
  for position in clues.first_items(batch) { is_met &= meets(position) }
  if not is_met { return false }

  for at in batch..clues.size {
    if not meets(clues[at]) {
      for earlier in reverse 0..at { clues.swap(earlier, earlier + 1) }
      return false
    }
  }

  for position in 0..count {
    if not meets(position) {
      clues.insert(0, position)
      return false
    }
  }

  true
}
