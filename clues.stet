// Speeds up a set's membership test over an estimate, by learning which conditions to test first.
//
// A *condition* is one side of a box, or one fixed variable. An estimate asks each set about many
// members, and most fail one of a few conditions. A condition that the sets share turns none away,
// so it never becomes a clue, and is only tested once a member has met all the clues.

// The positions of those of one set's conditions that have turned a member away, with the likeliest
// to do so again first. They start empty, and only ever change the order of the tests.
//
// This has to stay a name for List<Int>, which is how callers' code may spell it in
// `Drawable.has_given_clues`.
pub type Clues = List<Int>

// Whether a member meets each of a set's `count` conditions. It tests them in three rounds, each
// slower and more seldom reached than the last.
pub inline fn meets_all(
  count: Size,
  edit clues: Clues,
  batch: Size,
  meets: fn(Int) -> Bool,
) -> Bool {
  // The first `batch` clues turn most members away. They're tested with no branch between them, so
  // there's no telling which one did, and they keep their places.
  var is_met = true
  for position in clues.first_items(batch) { is_met &= meets(position) }
  if not is_met { return false }

  // A later clue that turns this member away moves to the front.
  for at in batch..clues.size {
    if not meets(clues[at]) {
      for earlier in reverse 0..at { clues.swap(earlier, earlier + 1) }
      return false
    }
  }

  // Only testing every condition can show that a member is in the set. One that fails is a new
  // clue.
  for position in 0..count {
    if not meets(position) {
      clues.insert(0, position)
      return false
    }
  }

  true
}
