# overlap
You have hundreds of overlapping rules, each of which covers astronomically many cases. How many cases are covered at all? This package estimates that by the Karp-Luby method, draws covered cases uniformly, and says what each rule alone contributes. It never lists a set, and its counts are `big.Nat`s, so 2^10,000 is fine.

Add it to your project with `stet add DIR you/overlap`, where DIR is this folder.

```stet
import random
import you/overlap { Union }
import you/overlap/boxes { Box }

fn main() {
  // A box has a (low, high) pair for each axis, and includes both ends.
  union = Union([
    Box([(1, 6_000_000), (1, 1_000_000)]),
    Box([(4_000_001, 10_000_000), (1, 1_000_000)]),
    Box([(1, 10), (1, 10)]),
  ])

  var rng = random.new(1)  // The same seed gives the same answers.
  Console.print("covered: {union.estimate_size(edit rng)}")
  for index, alone in union.estimate_contributions(edit rng) {
    Console.print("only in box {index}: {alone}")
  }

  for found in union.redundant_sets() { Console.print("box {found.set} is inside box {found.inside}") }
  if union.draw(edit rng) is some(point) { Console.print("one covered point: {point}") }
}
```
```text
covered: 9.973e12 (9.876e12 to 1.007e13)
only in box 0: 3.967e12 (3.706e12 to 4.219e12)
only in box 1: 4.128e12 (3.870e12 to 4.375e12)
only in box 2: 0 (0 to 2)
box 2 is inside box 0
one covered point: [3556134, 326608]
```
demo/main.stet does the same for a firewall's rules.

| Call on a `Union` | What it returns |
|-|-|
| `draw(edit rng)` | A member, each equally likely however many sets have it, or none if every set is empty. |
| `estimate_size(edit rng)` | An `Estimate` of the number of members. By default it's within 1% of the truth. |
| `estimate_contributions(edit rng)` | For each set, an `Estimate` of the members that no other set has. By default it's within 5% of *that set's size*, so 0 means "few or none". |
| `redundant_sets()` | Each set that's inside another, and which one. This is exact. The first of several equal sets is kept, so you can delete all that are reported. |

An `Estimate` has a `value`, and a range from `low` to `high`. By default, each has at most a 1% risk that the truth is outside its range. To choose the error and the risk, pass `Accuracy { error: 0.001, risk: 1e-9 }` after the generator. A field that you leave out keeps its default. Halving the error can take four times as long, but a lower risk costs little. Printing rounds a long count to four digits and widens the range to suit, so read the fields if you need more.

## Kinds of set
- **`Box([(0, 9), (-5, 5)])`**, from overlap/boxes, has points with whole coordinates. A member is a `List<Int>`.
- **`PartialAssignment(100, [(0, true), (7, false)])`**, from overlap/assignments, has every assignment of 100 true-or-false variables in which variable 0 is true and variable 7 is false. A member is a `List<Bool>`. A union of these counts the solutions of a formula in disjunctive normal form.
- **Your own** only has to report its size, draw a member uniformly and test membership. For `redundant_sets`, make it `Nestable` too.

A union holds one type of set, so use a variant to mix kinds. Members of different lengths are different cases, so sets with different numbers of axes or variables never overlap.

```stet
import big { Nat }
import random { Rng }
import you/overlap { Accuracy, Drawable, Union, random_below }

const limit = Nat.from_u64(30).pow(40)

// The multiples of `step` that are below the limit. The step has to divide the limit.
data Multiples { step: Nat }

Multiples is Drawable {
  Member = Nat

  fn size(self) -> Nat { limit.div_rem(@step)?.quotient else panic("the step is zero") }
  fn draw(self, edit rng: Rng) -> Nat { random_below(@size(), edit rng).mul(@step) }
  fn has(self, n: Nat) -> Bool { n.compare(limit) < 0 and n.div_rem(@step)?.remainder == Nat.zero() }
}

fn main() {
  union = Union([6, 10, 15].map(step => Multiples { step: Nat.from_u64(u64(step)) }))
  var rng = random.new(1)
  Console.print("{union.estimate_size(edit rng, Accuracy { error: 0.005 })}")  // 4/15 of the limit is 3.242e58.
}
```

## Speed
bench/main.stet times 500 sets of 1,000 variables or 30 axes, at the default accuracy, on one core. A draw takes 1 to 70 µs, and finding redundant sets about 1 ms. The size usually takes under half a second, but 7 to 12 s when nearly every case is covered many times over. All 500 contributions take up to 5 s. Each trial draws a whole member, so longer ones cost more: with 10,000 variables, a heavily covered size takes about 45 s.

## What's proved
These are proved for unions of the two built-in kinds, for every call that returns. Proofs don't cover chances, or that a call finishes.
- A built-in set has exactly the members that it was asked for, and draws only those. A box's size is the product of its sides, and a partial assignment's is 2 to the number of its free variables.
- There's a draw unless every set is empty, and it belongs to at least one set. For a set of your own, that's checked on every call, which panics if the set doesn't have what it drew.
- The size estimate and its whole range are never below the largest set or above the sum of all of them. A contribution is never above its set's size.
- A built-in set that's contained in another is reported as redundant, apart from the first of several equal ones. Deleting all the reported sets loses no member (proved.stet).
- A draw follows the fair method. Each try takes one ticket in a lottery where every set holds one for each of its members, and draws from the set that wins. A test accepts each member from exactly one of the sets that have it. The draw returns the first try that's accepted, however many that takes.
- An estimate doesn't stop until both ends of its range pass the test of your error. For the size, that's measured against the range's low end, and for a contribution, against its set's size. The test itself divides in floating point, and is only tested.
- An estimate counts every trial that it made, and its range is worked out from the risk that you passed and the number of the round that it stopped in. The formula for that is only tested.
- The size counts the largest set in full. Its trials draw from the winner of a lottery among the other sets, and are scaled up to their total size. A contribution's trials draw from its own set, and are scaled up to that set's size.
- The default risk is 1%. The default error is 1% for the size, and 5% for contributions, whatever risk you ask for.

## What's only tested
- That draws are uniform, which takes that method, and also fair tickets and a fair draw from each set. Tests count the bits of long tickets and members, and the draws from small unions and from 300 huge sets, with light and with heavy overlap.
- That the truth is in an estimate's range as often as you asked. The ranges come from the Chernoff bound, in floating point, and the rounds share the risk. Tests compare them with exact binomial chances, and work the risk back out of the ranges that are returned, for risks down to 1e-30.
- That the trials add up to an estimate of the right number, and that a contribution counts the members that no other set has. Tests compare estimates with unions that are listed in full, and with 300 huge sets whose answers are known.
- That a printed range holds the real one. The proofs are about an estimate's fields, and not its text.
- That on average a draw takes no more membership tests than there are sets, however they overlap, apart from checking what was drawn.
- Unions of your own kind of set, which run the same code as the built-in kinds.

Nothing checks that a set of your own reports its true size, or draws uniformly. If it doesn't, the answers will be wrong.
