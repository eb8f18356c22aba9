# Reviews

## 2027-01-09, at cbb7d7f
Two bugs, both in the exact answers. No answer lost a case or showed a false member.

### What I tried
All of it ran in callers that were built with `stet build`, and aren't committed.
- 20,000 unions of boxes and 20,000 of assignments, with mixed lengths, ties and sides at the ends of the Ints. Verdicts, comparisons and trimmings with random names agreed with a model that lists every case, at nine limits from zero up.
- 3,000 size estimates and 19,531 contributions against listed answers, with no range missing the truth, and the draws from 100 unions, which were even.
- Extreme errors and risks, empty unions, empty sets of my own, bad indexes, 5,000 equal boxes, 300 sets of a million variables, the README's examples, the demo and the benchmark.
- A broad rule split into 8 to 500 disjoint narrow ones, so that the answer is known, written in several orders. That found the bugs.

### Bug 1: equal unions get different answers, and a covered rule isn't retired
Set 0 fixes nothing. Sets 1 to 32 are the leaves of a decision tree, five questions deep, so they cover set 0 exactly.
```stet
fn narrow(k: Int) -> PartialAssignment {
  pairs = [1, 2, 3, 4, 5].map(s => (((32 + k) >> s) - 1, ((32 + k) >> (s - 1)) % 2 == 1))
  PartialAssignment(31, pairs)  // Compare with pairs.reversed().
}

fn main() {
  union = Union([PartialAssignment(31, [])] + List.filled_by(32, narrow))
  Console.print("{union.trim(retire: [0]).deleted}")
}
```
**Right answer:** [0], whichever way a set's pairs are written. The two lists of sets are `==`, and are in the same order. NOTES.md's rule 13 and README.md say that the same question always gets the same answer, and nothing says that the order of the pairs matters.

**What it did:** with `pairs.reversed()` it deletes [0], in under 1 ms. As written, it deletes all 32 replacements, and keeps set 0 as `needed`, with nothing marked undecided. Set 0's verdict is covered one way and undecided the other.

It shows far below the limit too. With two variables, let set 0 fix nothing, and set 1 fix both as false. Set 0 is needed for [true, false] if set 1 is written `[(0, false), (1, false)]`, and for [false, true] if it's written `[(1, false), (0, false)]`.

### Bug 2: minutes, and no answer, on a few hundred rules that split a space
Each union has the 128 leaves of a decision tree, seven questions deep. The two trees ask about different variables, and each covers everything.
```stet
fn leaf(k: Int, offset: Int) -> PartialAssignment {
  pairs = [1, 2, 3, 4, 5, 6, 7]
    .map(s => (offset + ((128 + k) >> s) - 1, ((128 + k) >> (s - 1)) % 2 == 1))
  PartialAssignment(254, pairs)
}

fn main() {
  (a, b) = (List.filled_by(128, k => leaf(k, 0)), List.filled_by(128, k => leaf(k, 127)))
  Console.print("{Union(a).compare(Union(b))}")
}
```
**Right answer:** `nothing` both ways, in seconds at most. README.md allows for unions that are too hard, but this one isn't: with `pairs.reversed()`, the program settles it in 20 ms.

**What it did:** it took 176 s, and said `undecided` both ways.

Raising the limit doesn't help. Bug 1's input with six questions (64 narrow sets, 63 variables) and a limit of `Int.max_value()` hadn't finished after 300 s, and takes under 1 ms reversed.

Nor is it only the order of pairs. At the default limit, each of these also kept the broad set and deleted all of its replacements:
- Bug 1's sets as boxes, with variable v as axis 30 - v, false as 0 to 49 and true as 50 to 99. With v as axis v, set 0 is retired in under 1 ms.
- A box of 30 axes, cut at random into 200 boxes, and one of 20 axes cut into 500. Up to 10 axes, every such box was retired.
- A random decision tree of 100 leaves over 100 variables, with each set's pairs in ascending order.

### For the owner to decide
These are as README.md or NOTES.md describes them, but could hurt a user.
1. **Should a named set that reaches the limit be marked undecided?** Given 0 to 19, 0 to 9 and 10 to 19, `trim(0, retire: [0])` deletes [1, 2], and keeps set 0 as `needed([0])`. That's the very answer that it gives when the replacements have a gap, so a planner can't tell "raise the limit" from "mend your rules". One who applies it loses the new rules and keeps the old. Bug 1 shows it at the default limit.
2. **Should a named set that stays show the case that its replacements miss?** Given 0 to 19, 0 to 9 and 11 to 19, with set 0 named, the member is [0], which set 1 has. The ticket's case 2 allows that, but only `verdicts` shows the missing [10].
3. **Which goes when named sets rely on each other?** This is NOTES.md's open question. Given 0 to 19, 0 to 9 and 10 to 19, naming [0, 1] deletes [1, 2]. So the unnamed set goes, and the broad named one stays.

I also tried two gaps that the owner has already accepted. A rule that alone covers 2^32 cases is estimated at "0 (0 to 6.598e12)", and a set of my own that overstates its size gives a wrong total.
