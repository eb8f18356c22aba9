// Ranks sets by size, and picks among them in exact proportion to their sizes.
//
// The pick is a lottery, in which a set holds one ticket for each of its members. It uses no
// floats, which would overflow on a huge set and round a small one's chance down to nothing.
import big { Nat }
import random { Rng }

// A set's *index* is its position in the caller's list, and its *rank* is its position in `order`.
pub type Ranking {
  pub readonly sizes: List<Nat>,  // By index.
  pub readonly order: List<Int>,  // The indexes, with the largest set first.
  // How many tickets are held by each rank and all later ones.
  pub readonly tickets_from: List<Nat>,
}
  claim @order.size == @sizes.size and @tickets_from.size == @sizes.size + 1
  claim every index in @order { 0 <= index < @sizes.size }
  claim every index in 0..@sizes.size { @order.has(index) }
  claim every rank in 0..@order.size {
    every earlier in 0..rank { @order[earlier] != @order[rank] }
  }
  claim every size in @sizes { size.value() <= @sizes[@order[0]].value() }
  claim @tickets_from[0].value() == @sizes.sum(size => size.value())
  claim @tickets_from[@order.size].value() == 0
  claim every rank, index in @order {
    @tickets_from[rank].value() == @tickets_from[rank + 1].value() + @sizes[index].value()
  }

pub fn Ranking.new(take sizes: List<Nat>) -> Ranking {
  claim result.sizes == old sizes

  var order = List.filled_by(sizes.size, index => index)
  spec unsorted = order
  order.sort_with((a, b) => sizes[a].compare(sizes[b]) > 0)

  // Sorting doesn't change the total.
  prove unsorted.map(index => sizes[index].value()) == sizes.map(size => size.value())
  prove order.sum(index => sizes[index].value()) == sizes.sum(size => size.value())

  var tickets_from = List.filled(order.size + 1, Nat.zero())
  for rank in reverse 0..order.size {
    invariant tickets_from[rank].value() == order[rank..].sum(index => sizes[index].value())

    tickets_from[rank] = tickets_from[rank + 1].add(sizes[order[rank]])
  }

  Ranking { sizes, order, tickets_from }
}

// Picks a rank that's `first` or later, each in proportion to its set's size. Returns none if all
// of those sets are empty.
pub fn Ranking.pick_from(self, first: Size, edit rng: Rng) -> Int? {
  require first <= @order.size
  claim (result is none) == (@tickets_from[first].value() == 0)
  claim if result is some(rank) {
    first <= rank < @order.size and @sizes[@order[rank]].value() > 0
  }

  // One ticket is drawn from all of theirs, and its holder wins.
  claim before random_below(limit) { limit == @tickets_from[first] and random_below never called }
  claim if result is some(rank) {
    last random_below returned ticket
      and @tickets_from[rank + 1].value() <= ticket.value() < @tickets_from[rank].value()
  }

  if @tickets_from[first].is_zero() { return none }
  @holder_of(random_below(@tickets_from[first], edit rng))
}

// The last rank holds the lowest tickets, so leaving out the first ranks only lowers the limit.
fn Ranking.holder_of(self, ticket: Nat) -> Int {
  proved require ticket.value() < @tickets_from[0].value()
  claim 0 <= result < @order.size
  claim every rank in 0..@order.size {
    (result == rank)
      == (@tickets_from[rank + 1].value() <= ticket.value() < @tickets_from[rank].value())
  }

  @tickets_from.partition_point(count => ticket.compare(count) < 0) - 1
}

// Returns a number from 0 to `limit - 1`, each equally likely.
pub fn random_below(limit: Nat, edit rng: Rng) -> Nat {
  require not limit.is_zero()
  claim result.value() < limit.value()

  // It returns the first candidate that's below the limit, unchanged.
  claim last Nat.from_limbs returned candidate and candidate == result
  claim before Nat.from_limbs(_) {
    every Nat.from_limbs returned earlier { earlier.value() >= limit.value() }
  }

  // A candidate has as many bits as the limit, so at least half of them are accepted.
  limb_count = limit.limbs.size
  spare_bits = limit.limbs[limb_count - 1].leading_zeros()
  loop {
    var limbs = List.filled_by(limb_count, _ => rng.next())
    limbs[limb_count - 1] >>= spare_bits
    candidate = Nat.from_limbs(limbs)
    if candidate.compare(limit) < 0 { return candidate }
  }
}
