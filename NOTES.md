# Notes

## Rules that must always hold
1. A missing slot never counts as a height: not in a percentile, nor in an exceedance's counts or its share.
2. A period has every slot whose time is between my two dates, and no others.
3. A percentile is the height that I'd get by sorting the period's real readings and counting along.
4. An exceedance's two counts are what I'd get by comparing each of the period's real readings with my height: strictly above it, or at or below it. Its share is the first count as a percent of the two together, rounded up at the sixth place, so a single flood reading never shows as 0. Raising the height never raises the count above it, or the share.
5. A percentile and an exceedance are both none just when the period has no real readings, or when those are under the least coverage of its real, missing and outside times, compared exactly. That holds for any height, and even if a flood was measured. A least coverage never changes an answer that it doesn't withhold, and one that's left out is 0.
6. Every slot comes back exactly as I gave it, and coverage and the listed gaps agree with the slots.
7. A truncated or damaged file is refused when I open it.
8. No file crashes my program. A program that's proved never to crash can call every function, and still be released.
9. The file is only a few percent larger than the tightly packed readings, unless the record is short. Missing slots add at most 200 bytes, plus the smaller of 24 bytes a gap and 1.1 bits a slot.
10. Asking about a century takes about as long as asking about a week, however many gaps it has. Listing gaps may take time for each one listed, but not for each slot.
11. A record with nothing missing has the bytes that the first version wrote, and those files still open. The first version refuses a file that has gaps.

## Other rules
- A refusal doesn't always call damage to a header by that name. A damaged count or extreme may be reported as `truncated` or `trailing_bytes`, since the header gives the length, and damage to the first 8 bytes as `not_an_archive`, `unknown_version` or `inconsistent`.
