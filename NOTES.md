# Notes

## Open questions
- **Gaps.** SPEC.md says that readings are evenly spaced, so there's no way to mark one as missing. A stand-in such as -9999 counts as a real height, which drags percentiles down and widens the file. Do real gauges need gaps?
- **Damage.** "Damaged" is taken to mean an accident. Someone who rewrites the readings, the counts and the checksum to match has made another valid file, and it opens.

## Rules that must always hold
1. A percentile is the height that I'd get by sorting that stretch and counting along it.
2. A stretch has every reading that was taken between my two dates, and no others.
3. Every reading comes back exactly as I gave it.
4. A truncated or damaged file is refused when I open it, and no file crashes my program.
5. The file is only a few percent larger than the tightly packed readings.
6. Asking about a century takes about as long as asking about a week.

## Other rules
- Rule 5 is for records of real length. Padding makes a file of a few thousand readings more than a few percent larger.
- A record may run past the last date that a Moment can hold, in about the year 20,000. Readings after that have no `time_of`, and are reached only by index.
- Damage to the count or the extremes in a file's header may be reported as `truncated` or `trailing_bytes`, since the header gives the length.
