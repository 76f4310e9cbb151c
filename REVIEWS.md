# Reviews

## 6 January 2027, at 65ea60e
**No bug found.**

### What I tried
These ran from callers that aren't committed.
- **Every query against a plain version,** on 20,000 small records and 144 large ones, of up to twenty million slots. They had widths from 0 to 64 bits, ties, ramps, lone extreme heights, both forms of gap map, and sizes at the edges of blocks, groups, pieces and waves. Steps ran from a microsecond to the longest Duration, and starts to both ends of the calendar. Periods ended on a slot or a microsecond to either side, and least coverages were just met or just missed. Percentiles were asked in batches, and singly from several cores at once. All agreed.
- **About 270,000 damaged files,** of up to 13 MB: cut short, written twice over, or with a flipped bit, a zeroed page, an overwritten tail or two swapped bytes. All were refused. Eight large files' checksums match xz's own.
- **Odd percents and dates,** such as "-0", "1e1", "99,9", "99.9999999", numbers that overflow, a leap day, and the first and last dates. Each was read rightly or refused.
- **A week, a year and 90 years** on ten records of twenty million slots. No longer period took even 1.5 times as long as a week.
- **The first version** writes the same bytes for the README's eight readings, and refuses a file with gaps.
- **The demo, test/importer.sh and slow/no_panics.sh** pass. The last took four minutes on its first run, where the README suggests about two.

### For the owner to decide
The README already gives the rules behind these, but each could hurt a user.
1. **Should an exceedance take a least coverage, as a percentile does?** With a reading of 412 and then seven missing slots, the height 980 gives 0 above, 1 at or below, and a share of 0. So a gauge that washed away in a flood reports no flood, unless the caller also asks for `coverage`. This goes with the open question in NOTES.md.
2. **Does "a few seconds" have to hold for very wide heights?** One reading of -9223372036854775808 among twenty million of the made-up river takes the file from 33.5 MB to 165 MB. A million exceedances of a week then took 7 to 8.6 s, against 0.5 to 0.9 s without it. That's over the README's 3.5 to 5.5 s for 64 bits, though this machine's times vary. On 64-bit noise, a million single percentiles took about 10 s. A stand-in of -9999 makes the file 15% larger, and hardly changes the times.

The README's three limits are settled, and each behaved as it says. The calendar's also applies to exceedances: of twenty million daily readings from 1970, the widest period counts only the first 6,672,000.
