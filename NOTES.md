# Notes

## Open questions
- **Is a line with a stated addition or subtraction "exact"?** It is here, if its letters and that adjustment come to the year. The word never stands alone then: it's "Exact, with a stated addition of 3".
- **May the search choose the adjustment?** Not here. A commission has at most one, which she states, and every search counts it. If nothing is exact, the nearest lines are shown as not exact, so that she can decide to state one.
- **Where does her table come from?** A new commission starts with the customary ebced values, or with the table of an earlier commission, and she can change any of it. Each commission keeps its own copy, so a later change can't spoil an earlier proof.
- **How large can a number be?** The spec doesn't say. A year, a letter's value and an adjustment have at most four digits, because the search's time and memory grow with the year.

## Rules that must always hold
1. A line is called exact only when its total, with any adjustment that I stated, is the year.
2. A letter that isn't in my table is never counted as zero. A line that has one has no total.
3. A suggestion uses only the words that I entered for each place, and never changes a locked word.
4. If my alternatives can make the year, the search finds a way.
5. An adjustment is shown wherever a total that includes it is shown.
6. The proof sheet shows every letter of the line with its value, and they add up to its total.
7. What I've entered isn't lost without my being told.

## Other rules
