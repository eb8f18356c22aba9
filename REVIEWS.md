# Reviews

## 2027-01-09, at cbb7d7f
Two bugs, both in the exact answers. No answer lost a case or showed a false member.

### What I tried
All of it ran in callers that were built with `stet build`, and aren't committed.
- 20,000 unions of boxes and 20,000 of assignments, with mixed lengths, ties and sides at the ends of the Ints. Verdicts, comparisons and trimmings with random names agreed with a model that lists every case, at nine limits from zero up.
- 3,000 size estimates and 19,531 contributions against listed answers, with no range missing the truth, and the draws from 100 unions, which were even.
- Extreme errors and risks, empty unions, empty sets of my own, bad indexes, 5,000 equal boxes, 300 sets of a million variables, the README's examples, the demo and the benchmark.
- A broad rule split into 8 to 500 disjoint narrow ones, so that the answer is known, written in several orders. That found the bugs.

### Bug 1: equal unions get different answers, and a covered rule isn't retired
Set 0 fixes nothing. Sets 1 to 32 are the leaves of a decision tree, five questions deep, so they cover set 0 exactly.
```stet
fn narrow(k: Int) -> PartialAssignment {
  pairs = [1, 2, 3, 4, 5].map(s => (((32 + k) >> s) - 1, ((32 + k) >> (s - 1)) % 2 == 1))
  PartialAssignment(31, pairs)  // Compare with pairs.reversed().
}

fn main() {
  union = Union([PartialAssignment(31, [])] + List.filled_by(32, narrow))
  Console.print("{union.trim(retire: [0]).deleted}")
}
```
**Right answer:** [0], whichever way a set's pairs are written. The two lists of sets are `==`, and are in the same order. NOTES.md's rule 13 and README.md say that the same question always gets the same answer, and nothing says that the order of the pairs matters.

**What it did:** with `pairs.reversed()` it deletes [0], in under 1 ms. As written, it deletes all 32 replacements, and keeps set 0 as `needed`, with nothing marked undecided. Set 0's verdict is covered one way and undecided the other.

It shows far below the limit too. With two variables, let set 0 fix nothing, and set 1 fix both as false. Set 0 is needed for [true, false] if set 1 is written `[(0, false), (1, false)]`, and for [false, true] if it's written `[(1, false), (0, false)]`.

### Bug 2: minutes, and no answer, on a few hundred rules that split a space
Each union has the 128 leaves of a decision tree, seven questions deep. The two trees ask about different variables, and each covers everything.
```stet
fn leaf(k: Int, offset: Int) -> PartialAssignment {
  pairs = [1, 2, 3, 4, 5, 6, 7]
    .map(s => (offset + ((128 + k) >> s) - 1, ((128 + k) >> (s - 1)) % 2 == 1))
  PartialAssignment(254, pairs)
}

fn main() {
  (a, b) = (List.filled_by(128, k => leaf(k, 0)), List.filled_by(128, k => leaf(k, 127)))
  Console.print("{Union(a).compare(Union(b))}")
}
```
**Right answer:** `nothing` both ways, in seconds at most. README.md allows for unions that are too hard, but this one isn't: with `pairs.reversed()`, the program settles it in 20 ms.

**What it did:** it took 176 s, and said `undecided` both ways.

Raising the limit doesn't help. Bug 1's input with six questions (64 narrow sets, 63 variables) and a limit of `Int.max_value()` hadn't finished after 300 s, and takes under 1 ms reversed.

Nor is it only the order of pairs. At the default limit, each of these also kept the broad set and deleted all of its replacements:
- Bug 1's sets as boxes, with variable v as axis 30 - v, false as 0 to 49 and true as 50 to 99. With v as axis v, set 0 is retired in under 1 ms.
- A box of 30 axes, cut at random into 200 boxes, and one of 20 axes cut into 500. Up to 10 axes, every such box was retired.
- A random decision tree of 100 leaves over 100 variables, with each set's pairs in ascending order.

### For the owner to decide
These are as README.md or NOTES.md describes them, but could hurt a user.
1. **Should a named set that reaches the limit be marked undecided?** Given 0 to 19, 0 to 9 and 10 to 19, `trim(0, retire: [0])` deletes [1, 2], and keeps set 0 as `needed([0])`. That's the very answer that it gives when the replacements have a gap, so a planner can't tell "raise the limit" from "mend your rules". One who applies it loses the new rules and keeps the old. Bug 1 shows it at the default limit.
2. **Should a named set that stays show the case that its replacements miss?** Given 0 to 19, 0 to 9 and 11 to 19, with set 0 named, the member is [0], which set 1 has. The ticket's case 2 allows that, but only `verdicts` shows the missing [10].
3. **Which goes when named sets rely on each other?** This is NOTES.md's open question. Given 0 to 19, 0 to 9 and 10 to 19, naming [0, 1] deletes [1, 2]. So the unnamed set goes, and the broad named one stays.

I also tried two gaps that the owner has already accepted. A rule that alone covers 2^32 cases is estimated at "0 (0 to 6.598e12)", and a set of my own that overstates its size gives a wrong total.

## 2027-01-09, second review, at 6a98f90
One bug in the time that estimates take, and a small one in rechecking the proofs. I saw no wrong answer. The code hasn't changed since the review above, so its bugs and questions are still open.

### What I tried
All of it ran in callers that were built with `stet build`, and aren't committed. Up to four ran at once, so the times are rough.
- Each call but `compare`, timed on 500 rules of shapes that the benchmark lacks: a long shared condition, mostly unlimited axes, many copies and few variables. That found bug 3.
- A separate project that adds the package by `stet add`. It used a variant that mixes kinds, a union inside a set, text members with `Nestable`, and one union from eight tasks. It also proved a claim of its own about `trim`, and was released. All of that worked, but for bug 4.
- 300 unions of 50 to 250 sets, against a listing of every case. Verdicts, retiring and comparing held at six limits, and each size's range held the truth.
- Priority lists of 500 rules, printing a count of 301,025 digits (0.1 s), and a negative limit and a NaN error at run time, which both panic.

### Bug 3: contributions take minutes if the rules begin with a shared condition
Each of 500 rules has the same 400 settings, and then nine of its own.
```stet
fn main() {
  var rng = random.new(1)
  common = List.filled_by(400, v => (v, true))
  sets = List.filled_by(500, _ => {
    own = rng.sample(List.filled_by(600, v => 400 + v), 9).map(v => (v, rng.chance(0.5)))
    PartialAssignment(1000, common + own)  // Compare with own + common.
  })
  Console.print("{Union(sets).estimate_contributions(edit rng)[0]}")
}
```
**Right answer:** the estimate, in seconds. With `own + common` the sets are equal, and the program prints the very same estimate in 4 s. README.md's benchmark has as many sets and variables, and says "up to 5 s". Its only warning is that longer members cost more.

**What it did:** it took 168 s. Unlike bug 2, this uses no exact answer, and there's no work limit to stop it.
- With 200 shared settings, it took 97 s against 7 s. With 900, it hadn't finished after 220 s, against 10 s.
- With 900, `estimate_size` took 45 s against 0.8 s, for the same answer in the same number of trials.
- Boxes show it less. For 500 boxes of 100 axes, each cut to a fifth on the same four axes, contributions took 20 s if those are the last four, and 1.3 s if they're the first.

### Bug 4: a project that adds the package can't recheck its proofs
In a new project, run `stet add DIR you/overlap`, and then `stet prove deps`, as the first command suggests.

**Right answer:** it passes, since README.md says that trimming is proved to lose no member.

**What it did:** in both projects that I tried, it failed after about 100 s, with "you/overlap's claims can't all be proved here". It found no proof of `loses_nothing(remaining, sets)` at exact.stet:157, for partial assignments. So a user whose CI runs it, as `stet doc REVIEW.packages` advises, gets a failure.

The claim isn't false, and `stet release` passes in a clone of this project. But `stet add` leaves out proofs/, and in a clone without that folder, `stet prove --thorough --fresh` fails at the same line. So the gate won't show this bug.

### For the owner to decide
These are as README.md or NOTES.md describes them, but could hurt a user. The numbers go on from the review above.

4. **May unrelated rules stop a rule from being retired?** Of 1,000 variables, set 0 fixes variable 0 as true, and sets 1 to 16 split it by variables 1 to 4. `trim(retire: [0])` deletes [0] in under 1 ms. Now append 480 rules that each fix three of variables 10 to 119 at random. It takes 50 s, keeps set 0 as undecided, and deletes all 16 replacements. As with question 1, a planner who applies that keeps the old rule and loses the new ones.
5. **Should a whole call have a limit too?** For 500 rules that each fix three of 110 variables at random, `verdicts()` took 152 s and left 492 undecided, and `trim()` took 41 s. README.md allows each set the whole limit, but its timing for such rules is 0.1 s, with 1,000 variables. It doesn't say that fewer variables can be far slower.
6. **Should the limit count the variables that no rule fixes?** Take the 128 ways to fix variables 0 to 6, and the 128 ways to fix 7 to 13. The verdicts take 0.1 s with 14 variables, 3 s with 100,000 and 48 s with a million, and all are "covered" each time.

For whoever fixes bug 2: its sample only builds in a subfolder of this package. A project that adds the package can't print a whole `Comparison`, `Verdict` or `Trimming`, and has to match on it, as README.md does.
