// Draws uniformly from a union of huge overlapping sets, and estimates its size by the Karp-Luby
// method, without listing any of them.

pub module

import big { Nat }
import random { Rng }

// A finite set that may be far too large to list. Its three answers have to agree with each other.
pub trait Drawable {
  type Member: Owned

  // Returns the exact number of members, which may be zero.
  size(self) -> Nat

  // Returns a member, each equally likely. A Union never calls this on an empty set.
  draw(self, edit rng: Rng) -> Self.Member

  // Returns whether this is a member. It's also asked about the members of the other sets.
  has(self, member: Self.Member) -> Bool
}
