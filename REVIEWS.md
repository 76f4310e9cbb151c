# Reviews

## 6 January 2027, at 65ea60e
**No bug found.**

### What I tried
These ran from callers that aren't committed.
- **Every query against a plain version,** on 20,000 small records and 144 large ones, of up to twenty million slots. They had widths from 0 to 64 bits, ties, ramps, lone extreme heights, both forms of gap map, and sizes at the edges of blocks, groups, pieces and waves. Steps ran from a microsecond to the longest Duration, and starts to both ends of the calendar. Periods ended on a slot or a microsecond to either side, and least coverages were just met or just missed. Percentiles were asked in batches, and singly from several cores at once. All agreed.
- **About 270,000 damaged files,** of up to 13 MB: cut short, written twice over, or with a flipped bit, a zeroed page, an overwritten tail or two swapped bytes. All were refused. Eight large files' checksums match xz's own.
- **Odd percents and dates,** such as "-0", "1e1", "99,9", "99.9999999", numbers that overflow, a leap day, and the first and last dates. Each was read rightly or refused.
- **A week, a year and 90 years** on ten records of twenty million slots. No longer period took even 1.5 times as long as a week.
- **The first version** writes the same bytes for the README's eight readings, and refuses a file with gaps.
- **The demo, test/importer.sh and slow/no_panics.sh** pass. The last took four minutes on its first run, where the README suggests about two.

### For the owner to decide
The README already gives the rules behind these, but each could hurt a user.
1. **Should an exceedance take a least coverage, as a percentile does?** With a reading of 412 and then seven missing slots, the height 980 gives 0 above, 1 at or below, and a share of 0. So a gauge that washed away in a flood reports no flood, unless the caller also asks for `coverage`. This goes with the open question in NOTES.md.
2. **Does "a few seconds" have to hold for very wide heights?** One reading of -9223372036854775808 among twenty million of the made-up river takes the file from 33.5 MB to 165 MB. A million exceedances of a week then took 7 to 8.6 s, against 0.5 to 0.9 s without it. That's over the README's 3.5 to 5.5 s for 64 bits, though this machine's times vary. On 64-bit noise, a million single percentiles took about 10 s. A stand-in of -9999 makes the file 15% larger, and hardly changes the times.

The README's three limits are settled, and each behaved as it says. The calendar's also applies to exceedances: of twenty million daily readings from 1970, the widest period counts only the first 6,672,000.

## 7 January 2027, at 63bc0e4
**No bug found.** This review looked where the one above didn't, and the owner's questions there are still open.

### What I tried
These ran from callers that aren't committed.
- **A second writer,** in Python, that follows the format's comments. On 200 records of up to 2.2 million slots, with gaps and without, the package opened its files, built the same bytes, and agreed with plain answers for every kind of query.
- **Other builds,** on those records: a release, a development build, `--min`, `--no-avx512` and one core. The first 60 also ran as JavaScript, and the first 12 on valgrind's processor. All agreed.
- **150,000 altered files with a matching checksum,** whose headers, levels or gap lists were changed. None crashed. Each was refused or was just what `build_with_gaps` writes, apart from 1,666 that opened with over a million slots, which I didn't rebuild.
- **Records just under, at and over 2^32 readings,** where the index is dropped. Each file was 1.1 GB, and its 20,000 queries matched a known answer.
- **Several callers at once,** on cores, in tasks and past a deadline. A call that a time or memory limit stopped didn't affect the next one.
- **A file through a link and a pipe,** a pipe cut short, and a file replaced while its archive was open.
- **Other importers.** A library that wraps the package worked from Python, in threads and after a fork. A `must not panic` program that reads a file and calls `Step.of` and `Percent.of` was released. `stet prove deps` passes in an importer, and so does the package's own `stet release`.
- **A week, a year and 90 years** on 48 records, with daily to 150-second steps, wide heights, a stuck gauge, a dry river and half-year outages. A longer period took at most 1.7 times as long as a week, except as below.

### Noticed, but not bugs
- With half-year outages, a year's exceedance took up to 2.8 times as long as a week's. Half of those weeks have no readings, and get none at once.
- With wide heights, a week can be the slow one. Among twenty million slots of 62-bit noise, its highest reading took 6.7 µs, against 1.4 µs for 90 years.
- Building twenty million slots with `build_with_gaps` and opening them took about 220 MB beyond the slots. The README's 30 MB of working memory is right for `build`, and it gives no figure for this.
- A wrapper for Python can't export a function that fails with `Refusal`, since that's declared in a private module. It has to catch the refusal first.
