# Notes

## Open questions about the spec
- **What does a set "alone contribute"?** We take it to be the members that it has and no other set has, which is what the union would lose without it. So the contributions don't add up to the total when sets overlap.
- **Are two equal sets both redundant?** Each is contained in the other, but deleting both would lose their members. So the first is kept, and each later copy is reported as being inside it.
- **Are a box's coordinates whole numbers?** The spec counts cases, so we take it that they are. A side includes both of its ends.
- **Should a contribution's error be measured against the contribution itself?** We measure it against the set's size, which keeps the work bounded. So a set of 10^12 cases that alone has 10^9 of them usually gets "0 (0 to 2.344e10)", the same as if it had none. Only `redundant_sets` says that a set is safe to delete. A relative error would take far longer on small contributions, and would never finish on one that's zero.
- **Should a union refuse sets with different numbers of axes or variables?** We accept them, and they share no members. So if "variable 0 is true" is given once with 3 variables and once with 4, the total is 12 and not 8, with no warning. Refusing them would catch that slip, and would also rule out unions that mix lengths on purpose.

## Rules that must always hold
1. Every draw belongs to at least one of my sets.
2. Every covered case is as likely to be drawn as any other, however many sets cover it.
3. The estimated total is never below my largest set, or above the sum of all of them.
4. An estimate is as close to the truth as I asked, as often as I asked, however large the sets are. If I don't ask, the risk is 1%, and the error is 1% for the size and 5% of a set's size for its contribution.
5. A built-in set that's contained in another is reported as redundant, apart from the first of several equal ones.
6. If I delete every set that's reported as redundant, I lose no case.

## Other rules
- A box with no sides has one point, the empty list.
- A box's side that ends before it starts is refused, and so is a partial assignment that fixes a variable both ways or names one that doesn't exist. So a built-in set is never empty.
- A set of the caller's own may be empty, and is then never asked to draw. An empty union's draw is none.
- If a set of the caller's own draws something that it says it doesn't have, the call panics.
- An estimate prints a count of up to nine digits in full, and a longer one to four significant digits, with the ends of its range rounded outward. Its fields have every digit.
- A set that's covered only by several others together isn't reported as redundant. Its contribution is estimated as 0.
