# Notes

## Rules that must always hold
1. A missing reading never counts as a height. A percentile is the height that I'd get by sorting the period's real readings and counting along.
2. A period has every slot whose time is between my two dates, and no others.
3. Every slot comes back exactly as I gave it, and coverage and the listed gaps agree with the slots.
4. A truncated or damaged file is refused when I open it, and no file crashes my program.
5. The file is only a few percent larger than the tightly packed readings, unless the record is short. Missing slots add at most 200 bytes, plus the smaller of 24 bytes a gap and 1.1 bits a slot.
6. Asking about a century takes about as long as asking about a week, however many gaps it has. Listing gaps may take time for each one listed, but not for each slot.
7. A percentile or an exceedance is none unless the real readings are at least its least coverage of the period's real, missing and outside times, compared exactly. That holds for any height, and even if a flood was measured. A least coverage that's left out is 0.
8. A record with nothing missing has the bytes that the first version wrote, and those files still open. The first version refuses a file that has gaps.
9. A program that's proved never to crash can call every function, and still be released.
10. An exceedance's two counts are what I'd get by comparing each of the period's real readings with my height: strictly above it, or at or below it. A missing slot is in neither count, nor in the share. It's none just when the period has no real readings, or too few for its least coverage.
11. The share above is the first count as a percent of the two together, rounded up at the sixth place, so a single flood reading never shows as 0.
12. Raising the height never raises the count above it, or the share.
13. For the same period and least coverage, an exceedance is none exactly when a percentile is.
14. A least coverage can only withhold an answer. It never changes one.

## Other rules
- A refusal doesn't always call damage to a header by that name. A damaged count or extreme may be reported as `truncated` or `trailing_bytes`, since the header gives the length, and damage to the first 8 bytes as `not_an_archive`, `unknown_version` or `inconsistent`.
