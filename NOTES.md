# Notes

## Open questions
- **Gaps.** SPEC.md says that readings are evenly spaced, so there's no way to mark one as missing. A stand-in such as -9999 counts as a real height, which drags percentiles down and widens the file. Ten of them among 100,000 readings of 9 bits make the file 55% larger, and the 5th percentile of 100 readings around them is -9999. Do real gauges need gaps? Leaving them out of percentiles would take a new format.
- **Damage.** "Damaged" is taken to mean an accident. Someone who rewrites the readings, the counts and the checksum to match has made another valid file, and it opens. If all its heights are the same, 72 bytes can stand for 2^56 readings, which would hang a caller that goes through them all. Will files come from strangers? If so, `open` needs a limit on the count, and the files need signing.
- **Short records.** Padding makes a short record more than a few percent larger than its packed readings. At 13 bits that's 123% for 365 readings, 20% for 3,650, 12% for 8,760 and 4.6% for 36,525, though never more than 1.5 KB over the usual 3.3%. Does rule 5 have to hold for these? That would take a new format too.
- **Records that outrun the calendar.** A record may run past the last date that a Moment can hold, in about the year 20,000, as twenty million daily readings do. Later readings have no `time_of` and are in no period, so even the widest period's percentiles leave them out. They're reached only by index. Should `build` refuse such a record? Today it never fails.

## Rules that must always hold
1. A percentile is the height that I'd get by sorting that stretch and counting along it.
2. A stretch has every reading that was taken between my two dates, and no others.
3. Every reading comes back exactly as I gave it.
4. A truncated or damaged file is refused when I open it, and no file crashes my program.
5. The file is only a few percent larger than the tightly packed readings, unless the record is short.
6. Asking about a century takes about as long as asking about a week.

## Other rules
- A refusal doesn't always call damage to a header by that name. A damaged count or extreme may be reported as `truncated` or `trailing_bytes`, since the header gives the length, and damage to the first 8 bytes as `not_an_archive` or `unknown_version`.
