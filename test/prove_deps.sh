#!/bin/sh
# Adds this package to a new project, and proves its claims there, as a user's CI would. They get
# none of proofs/, so this catches a proof that the gate only passes because it was saved.
set -eu

package=$(cd "$(dirname "$0")/.." && pwd)
project=$(mktemp -d)
trap 'rm -rf "$project"' EXIT

cd "$project"
stet new . tool empty
stet add "$package" you/overlap
stet prove deps --fresh

# The package asks no proof of a caller's own kind of set, even one that no claim could call.
cat > src/main.stet <<'END'
import big { Nat }
import random { Rng }
import you/overlap { Drawable, Union }

data Noisy {}

Noisy is Drawable {
  Member = Int

  fn size(self) -> Nat { Nat.from_u64(1) }
  fn draw(self, edit _rng: Rng) -> Int { 0 }

  fn has(self, member: Int) -> Bool {
    Console.print("asked about {member}")
    member == 0
  }
}

fn main() {
  var rng = random.new(1)
  _ = Union([Noisy {}, Noisy {}]).estimate_contributions(edit rng)
}
END
stet prove
