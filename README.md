# overlap
This is a Stet package for planners who have hundreds of overlapping rules, each of which covers astronomically many cases. It estimates how many cases are covered at all, by the Karp-Luby method. It also draws covered cases uniformly, and estimates what each rule alone contributes. For the built-in kinds of rule, it says for certain which ones can go.

Each rule is a *set*, each case is a *member*, and the rules together are a `Union`. The package never lists a set, and its counts are `big.Nat`s, so 2^10,000 is fine.

## Counting what's covered
Make a project and add the package to it. DIR is the path of this folder.

```sh
stet new planner tool empty
cd planner
stet add DIR you/overlap
```
Save this as src/main.stet, and run it with `stet run`.

```stet
import random
import you/overlap { Union }
import you/overlap/boxes { Box }

fn main() {
  // A box has a (low, high) pair for each axis, and includes both ends.
  union = Union([
    Box([(1, 6_000_000), (1, 1_000_000)]),
    Box([(4_000_001, 10_000_000), (1, 1_000_000)]),
    Box([(1, 10), (1, 10)]),
  ])

  var rng = random.new(1)  // The same seed gives the same answers.
  Console.print("covered: {union.estimate_size(edit rng)}")
  for index, alone in union.estimate_contributions(edit rng) {
    Console.print("only in box {index}: {alone}")
  }

  for found in union.redundant_sets() { Console.print("box {found.set} is inside box {found.inside}") }
  if union.draw(edit rng) is some(point) { Console.print("one covered point: {point}") }
}
```
```text
covered: 9.973e12 (9.876e12 to 1.007e13)
only in box 0: 3.967e12 (3.706e12 to 4.219e12)
only in box 1: 4.128e12 (3.870e12 to 4.375e12)
only in box 2: 0 (0 to 2)
box 2 is inside box 0
one covered point: [3556134, 326608]
```
demo/main.stet does the same for a firewall's rules, and shows their verdicts.

| Call on a `Union` | What it returns |
|-|-|
| `estimate_size(edit rng)` | It returns an `Estimate` of the number of members. By default that's within 1% of the truth. |
| `estimate_contributions(edit rng)` | For each set, it returns an `Estimate` of the members that no other set has. By default that's within 5% of *that set's size*, so 0 means "few or none". |
| `draw(edit rng)` | It returns a member, each equally likely however many sets have it, or none if every set is empty. |
| `redundant_sets()` | It lists each set that's inside another, and which one. This is exact. The first of several equal sets is kept, so you can delete all that are reported. |

An `Estimate` has a `value`, and a range from `low` to `high`. By default, each has at most a 1% risk that the truth is outside its range. Printing rounds a long count to four significant digits and rounds the ends of its range outward, so read the fields if you need every digit.

To choose the error and the risk, pass `Accuracy { error: 0.001, risk: 1e-9 }` after the generator. A field that you leave out keeps its default. Halving the error can take four times as long, but a lower risk costs little.

## The built-in kinds of set
- **`Box([(0, 9), (-5, 5)])`**, from overlap/boxes, has points with whole coordinates. A member is a `List<Int>`.
- **`PartialAssignment(100, [(0, true), (7, false)])`**, from overlap/assignments, has every assignment of 100 true-or-false variables in which variable 0 is true and variable 7 is false. A member is a `List<Bool>`. A union of these counts the solutions of a formula in disjunctive normal form.

Members of different lengths are different cases, so sets with different numbers of axes or variables never overlap, in any of the answers. You can also [write a kind of your own](#a-set-of-your-own).

## Cleaning up rules
An estimate can't tell "adds nothing" from "adds little". `verdicts`, `trim` and `compare` can, for unions of boxes or of partial assignments. They use no randomness, so equal sets in the same order always get the same answer, however their pairs were written. A question that's too hard for [the work limit](#the-work-limit) is answered as `undecided`.

```stet
import you/overlap { Difference, Union }
import you/overlap/boxes { Box }

fn describe(difference: Difference<List<Int>>) -> Text {
  match difference {
    :member(member) => "at least {member}"
    :nothing => "nothing"
    :undecided => "undecided"
  }
}

fn main() {
  // Each rule allows some addresses and some ports.
  rules = Union([
    Box([(0, 99), (0, 1023)]),
    Box([(100, 199), (0, 1023)]),
    Box([(50, 149), (0, 1023)]),
    Box([(0, 49), (0, 1023)]),
    Box([(0, 199), (1000, 1024)]),
  ])

  for index, verdict in rules.verdicts() {
    match verdict {
      :needed(member) => Console.print("rule {index} alone has {member}")
      :covered(by) => Console.print("rule {index} is covered by {by}")
      :undecided => Console.print("rule {index} is undecided")
    }
  }

  // Rules 0 and 2 rely on each other, so don't delete every covered rule. Let `trim` choose.
  trimming = rules.trim()
  Console.print("delete {trimming.deleted}")
  for kept in trimming.kept {
    match kept.reason {
      :needed(member) => Console.print("keep {kept.set} for {member}")
      :undecided => Console.print("keep {kept.set} to be safe")
    }
  }

  // Rewrite the last rule by hand, with a slip, and see what changed.
  var tidy = trimming.kept.map(kept => rules.sets[kept.set])
  tidy[2] = Box([(0, 198), (1024, 1024)])
  change = rules.compare(Union(tidy))
  Console.print("lost {describe(change.only_here)}, and gained {describe(change.only_there)}")
}
```
```text
rule 0 is covered by [2, 3]
rule 1 alone has [150, 0]
rule 2 is covered by [0, 1]
rule 3 is covered by [0]
rule 4 alone has [0, 1024]
delete [2, 3]
keep 0 for [0, 0]
keep 1 for [100, 0]
keep 4 for [0, 1024]
lost at least [199, 1024], and gained nothing
```

| Call on a `Union` | What it returns |
|-|-|
| `verdicts()` | Each set is `needed(member)`, with a member that no other set has, or `covered(indexes)`, with other sets that together have all of its members, or `undecided`. The indexes ascend, and none could be left out. |
| `trim()` | It lists the indexes that can be `deleted` together, ascending, and each `kept` set with its reason. That's `needed(member)`, which no other kept set has, or `undecided`. |
| `compare(other)` | It says what's `only_here` and what's `only_there`, each as `member(member)`, `nothing` or `undecided`. Either union may be empty. |

Trimming first deletes the redundant sets, which are those that `redundant_sets` reports. Then it goes through the rest from last to first, and deletes each that the others still kept cover. So list first the rules that you'd rather keep.

### Retiring a rule
Ordinary trimming keeps a broad rule and deletes the narrow ones inside it. If the narrow ones are there to replace the broad one, name its index in `retire`.

```stet
import you/overlap { Union }
import you/overlap/boxes { Box }

fn main() {
  // Rule 0 is the old one, and rules 1 and 2 replace it.
  rules = Union([Box([(0, 19)]), Box([(0, 9)]), Box([(10, 19)])])
  Console.print("as usual, delete {rules.trim().deleted}")
  Console.print("to retire rule 0, delete {rules.trim(retire: [0]).deleted}")

  // These replacements miss 10, so the old rule has to stay.
  hasty = Union([Box([(0, 19)]), Box([(0, 9)]), Box([(11, 19)])])
  Console.print("with a gap, delete {hasty.trim(retire: [0]).deleted}")

  // With a work limit of zero, it can't tell which of those it has, so all three rules stay.
  Console.print("at the limit, delete {rules.trim(0, retire: [0]).deleted}")
}
```
```text
as usual, delete [1, 2]
to retire rule 0, delete [0]
with a gap, delete [1, 2]
at the limit, delete []
```
Trimming then has three stages.
1. **It retires the named sets.** It tries them from last to first in the union, and deletes each that the others still there cover, even if they're all inside it. So of two named sets that rely on each other, the later one goes.
2. **It trims the rest** as usual, as though the retired sets, and any named set that's undecided, had never been listed.
3. **It gives a reason** for each set that it keeps. The answer's indexes are still those of the whole list.

Check that a named set is in `deleted`. If it was kept, its reason says what to do.
- If it's **needed**, it has a case that the unnamed sets miss, so mend your rules. The sets inside it are deleted. Its member is one that no other *kept* set has, and its verdict has a case that all the other sets miss, if there is one.
- If it's **undecided**, it reached the limit, so raise that. No unnamed set is deleted on its account, and one that stays only for that reason is marked undecided too.

The indexes may come in any order, and may repeat. One that no set has is a mistake, and the call panics.

### The work limit
Some unions are too hard to settle, so each of the three calls takes a limit, as in `rules.verdicts(1_000_000)`, `rules.trim(1000, retire: [0])` or `rules.compare(other, 0)`. A set that reaches the limit is undecided, and trimming keeps it. You can usually leave the limit out. The default is `default_work_limit`, 100 million steps, which take about 0.3 s.

If an answer is undecided, raise the limit. That never makes a decided verdict or comparison undecided, and `Int.max_value()` is as good as no limit. Zero is allowed too. At any limit, a set that's inside a single other set is covered by one set alone, and a set that's inside a single set of the other union doesn't leave a comparison undecided.

Each set gets the whole limit, so one hard set doesn't hide what another shows, and a call can take as many times the limit as there are sets. Retiring can search a set twice, with the whole limit each time. A named set that's needed is searched again when it's trimmed with the rest, and an unnamed one is searched again if its member turns out to be in an undecided named set.

The limit is in steps, and never in time. A search splits a set into parts, and a *step* is one look at one side of a box, or at one fixed variable. The search starts with a step for each side of the other sets. At each part, it takes two steps for each set that it checks against that part. It also counts the sides that it goes through to choose a split, and those of a set that covers a part. It gives up when it has to split again and has no steps left.

Two kinds of union can be slow in spite of the limit.
- **Many overlapping rules on few variables can take minutes, and leave even an unrelated set undecided,** since there's no limit on a whole call. 500 rules that each fix 3 of 110 variables do both.
- **Unused variables cost time beyond the limit,** since every search sets up each variable, and that takes no steps. A million of them can turn a tenth of a second into a minute or more.

## A set of your own
A set of your own is a `Drawable`, which only has to report its size, draw a member uniformly and test membership. For `redundant_sets`, make it `Nestable` too. It doesn't get `verdicts`, `trim` or `compare`. To call those from code that works on either built-in kind, ask for `S: BoxLike`. A union holds one type of set, so use a variant to mix kinds.

```stet
import big { Nat }
import random { Rng }
import you/overlap { Accuracy, Drawable, Union, random_below }

const limit = Nat.from_u64(30).pow(40)

// The multiples of `step` that are below the limit. The step has to divide the limit.
data Multiples { step: Nat }

Multiples is Drawable {
  Member = Nat

  fn size(self) -> Nat { limit.div_rem(@step)?.quotient else panic("the step is zero") }
  fn draw(self, edit rng: Rng) -> Nat { random_below(@size(), edit rng).mul(@step) }
  fn has(self, n: Nat) -> Bool { n.compare(limit) < 0 and n.div_rem(@step)?.remainder == Nat.zero() }
}

fn main() {
  union = Union([6, 10, 15].map(step => Multiples { step: Nat.from_u64(u64(step)) }))
  var rng = random.new(1)
  Console.print("{union.estimate_size(edit rng, Accuracy { error: 0.005 })}")  // 4/15 of the limit is 3.242e58.
}
```
```text
3.237e58 (3.225e58 to 3.250e58)
```
**Nothing checks that your set reports its true size, or draws uniformly.** If it doesn't, the answers will be wrong. If it draws a member that it says it doesn't have, the call panics.

**If your set's `has` uses a port, your project can't pass `stet prove` if it calls `estimate_size`** or `draw` on a union of those sets. It can still call `estimate_contributions`.

## Speed
bench/main.stet times draws and estimates on 500 sets of 1,000 variables or 30 axes, at the default accuracy, on one core.

| Call | Time |
|-|-|
| One draw | 1 to 70 µs |
| The redundant sets | About 1 ms |
| The size | Usually under 0.5 s |
| The size, when nearly every case is covered many times over | 6 to 12 s |
| All 500 contributions | Up to 5 s |

Each trial draws a whole member, so longer members cost more. With 10,000 variables, a heavily covered size takes about 45 s.

It doesn't matter where a condition that the rules share is written or numbered, since an estimate learns which sides or variables tell built-in sets apart. A draw, or a set of your own that wraps a built-in one, tests them in the order that they were written.

These are the exact answers' times at the default limit. test/exact_full_size.stet measures the ones on up to 500 sets, 30 axes and 1,000 variables.

| Question | Time |
|-|-|
| All the verdicts on 500 firewall rules of four axes | 2 to 300 ms |
| All the verdicts on 500 assignments that fix 3 of 1,000 variables | About 0.1 s |
| All the verdicts on 3,000 assignments that fix 3 of 10,000 variables | About 20 s |
| Any call on a set of up to 30 axes or 1,000 variables that's split into 500 pieces | Usually under 0.5 s |
| Comparing two priority lists of 500 rules on different variables | About 4 s |
| Comparing two splits of a box of 1,000 axes | 6 to 12 s |

Trimming takes about as long as the verdicts, or less, and up to twice that if every set is named to retire. Sets that all overlap cost more as they grow in number, and comparing two splits is slower if the pieces are long.

A set that's been cut in two, again and again, into as many as 500 pieces, is well within the default limit, however its variables, axes and pieces are ordered. That goes for retiring it, the verdicts on it and its pieces, and comparing it with them or with another such split.

## What's proved
These are proved for unions of the two built-in kinds, for every call that returns. Proofs don't cover chances, or that a call finishes. To recheck them in your own project, run `stet prove deps`.

**Sets**
- A built-in set has exactly the members that it was asked for, and draws only those. A box's size is the product of its sides, and a partial assignment's is 2 to the number of its free variables.
- A built-in set that's contained in another is reported as redundant, apart from the first of several equal ones. Deleting all the reported sets loses no member.

**Draws**
- There's a draw unless every set is empty, and it belongs to at least one set. For a set of your own, that's checked on every call, which panics if the set doesn't have what it drew.
- A draw follows the fair method. It picks a set by a lottery, in which each set holds one ticket for each of its members, and draws from that set. Each member is accepted from exactly one of the sets that have it, and the draw tries again until one is accepted.

**Estimates**
- The size estimate and its whole range are never below the largest set or above the sum of all of them. A contribution is never above its set's size.
- The size counts the largest set in full, and samples the other sets by the same lottery. A contribution samples its own set. Each is scaled up to the total size of what it sampled.
- An estimate counts every trial that it made, and works out its range from the risk that you passed. The formula for the range is only tested.
- An estimate doesn't stop until its range passes a check against your error. For the size, the error is a fraction of the range's low end, and for a contribution, of its set's size. The check itself is only tested.
- The default risk is 1%. The default error is 1% for the size, and 5% for contributions, whatever risk you ask for.

**Verdicts, comparisons and trimming**

Each search's answer is checked on every call, and the first two rules rest on that. So a bug in the search could panic or leave a set undecided, but couldn't make them false. No proof says when a search gives up, or that it ever decides.
- At any limit, a verdict or a comparison is true or undecided. A member that's shown is where it's said to be, and "covered" or "nothing" overlooks no case. A "covered" verdict names other sets in ascending order, and none of them could be left out.
- Whichever sets you name, trimming lists each set once, as deleted or as kept, in ascending order. Deleting all that it lists as deleted loses no member. Each kept set is undecided, or has a member that no other kept set has.
- At any limit, a named set that the unnamed sets cover is deleted or marked undecided. An unnamed set is only deleted if the kept sets cover it without any named set that's undecided.
- Trimming marks no set undecided unless a search gives up.
- The order of the names, and naming a set twice, never change a trimming.
- Trimming gives no answer if you name an index that no set has. That's checked on every call.

## What's only tested
These are checked by tests, and aren't proved.

**Draws and estimates**
- Draws are uniform. That takes the fair method, and also fair tickets and a fair draw from each set. Tests count the bits of long tickets and members, and the draws from small unions and from 300 huge sets, with light and with heavy overlap.
- The truth is in an estimate's range as often as you asked. The ranges come from the Chernoff bound, in floating point. An estimate runs its trials in rounds, which share the risk. Tests compare them with exact binomial chances, and work the risk back out of the ranges that are returned, for risks down to 1e-30.
- The trials add up to an estimate of the right number, and a contribution counts the members that no other set has. Tests compare estimates with unions that are listed in full, and with 300 huge sets whose answers are known.
- A printed range holds the real one. The proofs are about an estimate's fields, and not its text.
- A shared condition costs about the same wherever it is. test/shared_conditions.stet times it in several places.
- On average a draw takes no more membership tests than there are sets, however they overlap, apart from checking what was drawn.

**Verdicts, comparisons and trimming**
- The exact answers do get decided, and the search's own check never panics. Tests compare verdicts, trimmings and comparisons with small unions that are listed in full, and time 500 sets at the default limit, including splits of several shapes.
- The work limit follows its rules. A search gives up only at your limit, a set inside a single other is settled at any limit, raising the limit undoes no decision, and an undecided set hides no difference.
- Equal sets get the same answers. Tests shuffle and repeat the pairs of random unions.
- Trimming deletes in the order that's given above, with or without names, so naming no set changes nothing. Tests compare it with a slow version that lists every case.
- The sets that are left after retiring, apart from the undecided named ones, are trimmed just as a union of them alone would be. Tests also check that a named set gets the whole limit, and which sets are marked undecided when it reaches that.

**Sets of your own**
- Their unions run the same code as the built-in kinds, but for the order in which a set's conditions are tested.

## Working on the package
To check a change, run `stet prove --thorough` and then `stet test --thorough --scripts`. NOTES.md has the rules that must always hold.

| Where | What's there |
|-|-|
| overlap.stet, boxes.stet, assignments.stet | These are all that a caller imports. |
| ranking.stet, estimates.stet, clues.stet | They pick a set by size, turn trials into an estimate, and speed the trials up. |
| nesting.stet | It finds the redundant sets. |
| exact/ | It has verdicts, trimming and comparing, with their tests. |
| search.stet, steps.stet, blocks.stet, covers.stet | They make up the search behind the exact answers, and count its work. |
| proved.stet | It has the claims that are proved for one kind of set at a time. |
| test/, bench/, support/ | They have the full-size scripts, the benchmark and the helpers that those share. |
