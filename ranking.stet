// Ranks sets by size, and picks among them in exact proportion to their sizes.
//
// The pick is a lottery, in which a set holds one ticket for each of its members. It uses no
// floats, which would overflow on a huge set and round a small one's chance down to nothing.
import big { Nat }
import random { Rng }

// A set's *index* is its position in the caller's list, and its *rank* is its position in `order`.
pub type Ranking {
  pub readonly sizes: List<Nat>,  // By index.
  pub readonly order: List<Int>,  // The indexes, with the largest set first.
  // How many tickets are held by each rank and all later ones.
  pub readonly tickets_from: List<Nat>,
}

pub fn Ranking.new(take sizes: List<Nat>) -> Ranking {
  var order = List.filled_by(sizes.size, index => index)
  order.sort_with((a, b) => sizes[a].compare(sizes[b]) > 0)

  var tickets_from = List.filled(order.size + 1, Nat.zero())
  for rank in reverse 0..order.size {
    tickets_from[rank] = tickets_from[rank + 1].add(sizes[order[rank]])
  }

  Ranking { sizes, order, tickets_from }
}

// Picks a rank that's `first` or later, each in proportion to its set's size. Returns none if all
// of those sets are empty.
pub fn Ranking.pick_from(self, first: Size, edit rng: Rng) -> Int? {
  require first <= @order.size

  if @tickets_from[first].is_zero() { return none }
  @holder_of(random_below(@tickets_from[first], edit rng))
}

// The last rank holds the lowest tickets, so leaving out the first ranks only lowers the limit.
fn Ranking.holder_of(self, ticket: Nat) -> Int {
  @tickets_from.partition_point(count => ticket.compare(count) < 0) - 1
}

// Returns a number from 0 to `limit - 1`, each equally likely.
pub fn random_below(limit: Nat, edit rng: Rng) -> Nat {
  require not limit.is_zero()

  // A candidate has as many bits as the limit, so at least half of them are accepted.
  limb_count = limit.limbs.size
  spare_bits = limit.limbs[limb_count - 1].leading_zeros()
  loop {
    var limbs = List.filled_by(limb_count, _ => rng.next())
    limbs[limb_count - 1] >>= spare_bits
    candidate = Nat.from_limbs(limbs)
    if candidate.compare(limit) < 0 { return candidate }
  }
}
