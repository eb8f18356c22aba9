# Notes

## Rules that must always hold
1. Every draw belongs to at least one of my sets.
2. Every covered case is as likely to be drawn as any other, however many sets cover it.
3. The estimated total is never below my largest set, or above the sum of all of them.
4. An estimate is as close to the truth as I asked, as often as I asked, however large the sets are. If I don't ask, the risk is 1%, and the error is 1% for the size and 5% of a set's size for its contribution.
5. An estimate on built-in sets takes about as long wherever a condition that they share is numbered or written.
6. A built-in set that's contained in another is reported as redundant, apart from the first of several equal ones.
7. If I delete every set that's reported as redundant, or every set that trimming lists as deleted, I lose no case.
8. At any limit, a verdict or comparison is true or undecided: a member shown to me is where it's said to be, and "covered" or "there's none" overlooks no case, however huge the sets. None of the sets that a "covered" verdict names could be left out.
9. Every set that trimming keeps is needed among those kept, or is marked undecided.
10. The sets that I name to retire are tried from last to first, and each is deleted if the sets still there cover it, even from inside it. One that reaches the limit stays, marked undecided, so at any limit a named set that the unnamed ones cover is deleted or undecided. The rest are trimmed as though the retired and the undecided named sets had never been listed. So an unnamed set is never deleted on account of an undecided named one, and if it stays only for that reason, it's marked undecided too.
11. At any limit, a set that's inside a single other set is covered by one set alone, and one that's inside a single set of the other union never leaves a comparison undecided.
12. Raising the limit never makes a decided verdict or comparison undecided, and one undecided set never hides a difference that another set shows.
13. The same question always gets the same verdicts, trimming or comparison. Equal sets in the same order are the same question, however their pairs were written, and in whatever order or however often I name the sets to retire.
14. If a set was cut in two, again and again, into as many as 500 pieces, then retiring it, the verdicts on it and its pieces, and comparing it with them or two such splits with each other are decided in seconds at the default limit, in any order of variables, axes and sets.

## Other rules
- A box with no sides has one point, the empty list.
- A box's side that ends before it starts is refused, and so is a partial assignment that fixes a variable both ways or names one that doesn't exist. So a built-in set is never empty.
- A set of the caller's own may be empty, and is then never asked to draw.
- An estimate prints a count in full if it has up to nine digits.
- A set that's covered only by several others together isn't reported as redundant. Its contribution is estimated as 0, and its verdict is "covered".
- A verdict is also undecided if the set was found to be covered, but the limit came before the list of sets could be cut down. Trimming and comparing need no such list, so they may settle that set at the same limit.
- Raising the limit may change which sets trimming deletes, and which member a comparison shows.
- A named set that's found to be needed stays needed, even if its second search reaches the limit. It's kept for the member that was found first.
- A named set may be deleted on account of another named set that's undecided, since that one is still there.
- A negative limit is the caller's mistake. It panics, or is refused at build time if the compiler can see it.
