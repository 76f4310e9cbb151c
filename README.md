# riverheights

Stores evenly spaced river readings in a compact file, and gives the median or any percentile between two dates without unpacking it. It also says how often the river was above a height. The file is a wavelet matrix, so a query takes one step for each bit of height, whether it covers a week or a century. Readings may be missing, and those never count as heights.

Add it to a Stet program with `stet add PATH_TO_THIS_FOLDER gauges/riverheights`. The first time, that takes about a minute, since it checks that the package can't panic. Your own program may say `must not panic` too, which adds a minute or so to its first release.

```stet
import gauges/riverheights { Period }
import io
import time

fn main() {
  first = time.Date.of(2024, 3, 1) else panic("that's a date")
  last = time.Date.of(2024, 3, 3) else panic("that's a date")

  // Whole numbers in any unit, with the time of the first and the time between them.
  heights = [412, 430, 655, 1210, 980, 702, 561, 498]
  io.save("river.bin", riverheights.build(heights, first.start_of_day(), 12h))

  archive = riverheights.open(io.read("river.bin"))  // This fails if the file is damaged.
  period = Period.days(first, last)
  if archive.median(period) is some(height) { Console.print("median {height}") }  // 655
  if archive.percentile(period, 99.9) is some(height) { Console.print("flood {height}") }  // 1210

  // How often was the river over a bank that's 980 high?
  if archive.exceedance(period, 980) is some(found) {
    Console.print("{found.above} above, {found.at_or_below} not")  // 1 above, 5 not
    Console.print("{found.share_above}% above")  // 16.666667%
  }

  // This gauge froze for a day, so only 4 of the period's 6 slots have a reading.
  slots: List<Int?> = [412, none, none, 1210, 980, 702]
  frozen = riverheights.open(riverheights.build_with_gaps(slots, first.start_of_day(), 12h))
  Console.print("missing {frozen.coverage(period).missing}")  // 2
  if frozen.percentile(period, 50, least_coverage: 90) is none { Console.print("too few readings") }
  if frozen.exceedance(period, 980, least_coverage: 90) is none { Console.print("no flood count") }
}
```

A program whose package.stet has limits needs `may edit river.bin` among them to run this.

`stet run demo/main.stet` builds and runs a demo with a century of made-up readings.

Each evenly spaced time in a record is a *slot*, which has a real reading or is missing. A *gap* is a whole unbroken run of missing slots.

| An archive's method | Returns |
|-|-|
| `percentile(period, percent, least_coverage = 0)`, `median(period)` | A height, or none if the period has no real readings, or too few for the least coverage |
| `percentiles(queries)` | The same for each `Query { period, percent, least_coverage = 0 }`, several times faster |
| `count(period)`, `nth_lowest(period, rank)` | How many real readings the period has, and one of them by its rank from 0 |
| `exceedance(period, height, least_coverage = 0)` | The period's `Exceedance { above, at_or_below, share_above }`, or none if it has no real readings, or too few for the least coverage |
| `coverage(period)` | The period's `Coverage { real, missing, outside }` |
| `gaps(period)` | Each `Gap { position, slots }` in time order, cut off at the period's ends |
| `reading(index)`, `reading_at(moment)` | One slot's reading exactly, or none if it's missing or there's no such slot |
| `size()`, `start()`, `step()`, `time_of(index)` | How many slots there are, missing or not, and their times |

- **Periods.** `Period.days(first, last)` is whole days in UTC, and includes both. `Period { start, end }` takes two Moments, and leaves out `end`. A period that reaches past the record covers the readings that exist, and one that's backward is empty.
- **Rounding** is by nearest rank: the answer is the lowest reading that has at least that percent of the period's readings at or below it. So it's always a real reading, 0 gives the minimum, and the median of an even number is the lower of the middle two. A percent is an exact decimal from 0 to 100, with up to six places. `parse_percent(text)` reads one, or returns none.
- **Heights** can be any Ints, and -9999 is as real as any other. Each takes the bits needed for the highest minus the lowest. For a missing reading, give `build_with_gaps` a none.
- **An exceedance** counts the period's real readings that are strictly above a height, and those at or below it. The height can be any Int. The share is the first count as a percent of both, rounded up at the sixth place, so a single flood reading never shows as 0. A missing slot is in neither count, nor in the share. So a gauge that washed away in a flood can show a share of 0, unless you give a least coverage.
- **Coverage** counts a period's real readings, its missing slots and its outside times. Those are a whole number of steps from the record's start, in either direction, and aren't slots or gaps. An empty or backward period has three zeros.
- **A least coverage** is a percent too. A percentile or an exceedance is none unless the real readings are at least that percent of the three counts' sum, compared exactly. That holds for any height, and even if a flood was measured. For a median that has one, ask for the 50th percentile.
- **The format** is described at the top of riverheights.stet and the files that it names. A record with nothing missing is written in format 1, as it always was. One with gaps is in format 2, which earlier versions refuse.

## Limits
- **Damage means an accident.** Files aren't signed, so one that's rewritten with matching counts and checksum opens. Nor is there a limit on its slots: 72 bytes can stand for 2^56 equal readings, which would hang a caller that goes through them all.
- **Short records keep their padding.** At 13 bits, a file is 123% larger than its packed readings for 365 of them, 20% for 3,650, 12% for 8,760 and 4.6% for 36,525. That's never more than 1.5 KB over the usual 3.3%.
- **A record may outrun the calendar,** which ends in about the year 20,000. Later slots have no `time_of` and are in no period, so percentiles, exceedances, coverage and listed gaps leave them out. They're reached only by index.

## Speed
bench/flood_study.stet measures twenty million 13-bit readings of a made-up river. Run it with `stet build bench/flood_study.stet && tmp/flood_study`. On a four-core Xeon:

| | |
|-|-|
| Build | 37 ms, with about 30 MB of working memory besides the file |
| The file | 33.5 MB, which is 3.2% more than tight packing |
| Open, checking every byte | 6 ms |
| A million percentiles, from a day to decades long, one at a time | 0.55 s |
| The same, through `percentiles` | 0.04 s |
| A million readings at scattered times | 0.19 s |
| A year's readings in order | 12 ms |

Queries read the file's own bytes. For a file of 2 MB or more, `open` also makes an index (1.4 MB for this one), with which a single query skips or loads ahead most of its levels. It relies on a river changing slowly, so on 16-bit noise a million single queries take about a second. Each bit of height adds to that, up to about 12 s for 64-bit noise (0.2 s through `percentiles`). A record of 2^32 readings or more goes without it.

Gaps are stored as a list or as a bit for each slot, whichever is shorter, and `open` keeps a copy of those bytes. bench/full_size.stet times twenty million slots with each:

| | 2,000 long outages | 5 million short gaps |
|-|-|-|
| Build | 170 ms | 80 ms |
| What the gaps add to the file | 32 KB | 2.6 MB |
| A million percentiles, one at a time | 0.7 s | 0.5 s |
| A million coverages | 0.17 s | 0.08 s |
| Listing every gap | 4 ms | 0.4 s |

The longest list that twenty million slots can have, of about 160,000 gaps, is the slowest. There a million percentiles take up to 1.7 s, and a million coverages 0.5 s.

A record with gaps needs more memory to build, since `build_with_gaps` first copies out the real readings, at 8 bytes each. Building and opening twenty million slots of 12 or 13 bits, with 4% of them missing, takes about 200 to 220 MB at its peak, beyond the slots themselves. That includes the file. Wider heights take more, up to about 490 MB for 64 bits.

A million exceedances on twenty million slots take 0.4 to 0.9 s for the river or for 16-bit noise, and about 2 s with that longest list of gaps. Each bit of height adds to that: 64 bits take 3.5 to 5.5 s, or about 6.5 s with that list. A least coverage hardly changes those times.

## What's proved
These hold for any heights, any slots and any file, of any size. proved.stet states the main ones from end to end, meaning.stet, model.stet and gaps_model.stet define the words that the claims use, and the lemmas are in proofs/.

- **Slots come back.** A file that `build` or `build_with_gaps` made opens, and gives back every reading exactly and none for each missing one, with its start and its step. Its header has the true lowest and highest heights.
- **A percentile is what sorting gives.** `percentile`, `median`, `percentiles` and `nth_lowest` return the height that you'd get by sorting the period's real readings and counting along. They return none exactly when there's no such reading, or the least coverage isn't met. A higher percent never gives a lower height, and 0 and 100 give the lowest and the highest. `count` is the number of those readings.
- **An exceedance is what comparing gives.** Its counts are what you'd get by comparing each of the period's real readings with the height, and its share is rounded up at the sixth place. It's none exactly when there are no real readings, or the least coverage isn't met. Raising the height never raises the count above it or the share. One reading above it never gives a share of 0, and a missing slot never counts as low water.
- **A least coverage only withholds.** It never changes a percentile or an exceedance. For the same period and least coverage, one is none exactly when the other is. If an exceedance with a least coverage of 100 has nothing above the height, then the period has no missing slots or outside times, and every reading was at or below it.
- **Coverage and gaps agree with the slots.** Each of the three counts is what going through the period's times would give. The listed gaps are in order, no two touch, and they have exactly the period's missing slots.
- **A period has the right slots.** It has exactly those from its start up to its end, and a moment finds the reading taken then. `Period.days` has exactly the moments whose date in UTC is from the first day to the last.
- **Only a whole, consistent file opens.** `open` accepts a file exactly when its header, length, checksum, running counts, padding, extremes and map of gaps are all as the format says. If a file opens, it doesn't once it's cut short or added to.
- **Nothing panics.** No file, heights, slots or query can crash `build`, `build_with_gaps`, `open` or a method of an archive. But passing a step that isn't above zero, or a percent outside 0 to 100, panics in your own code. If either comes from outside, check it with `Step.of`, `Percent.of` or `parse_percent`.
- **A file is small.** Without gaps, it's at most 3.3% larger than the tightly packed readings, plus 72 bytes, plus 104 for each bit of height. Tight packing gives every reading the bits needed for the highest minus the lowest, so one wild reading can make a file several times as large. Next to a file of just the real readings, gaps add at most 16 bytes each, or 1.033 bits a slot plus 104 bytes if that's less.

### Where the proofs stop
- They don't say that every damaged file is refused. Damage can change readings or their times and leave the rest of the file consistent. Then only the checksum catches it, and that's only tested. The proofs say that the stored checksum is what checksum.stet works out, but not that it's xz's CRC-64, or that damage changes it.
- They say that opening a file, finding a height, counting the readings above one and listing gaps always end, but not how long that takes.
- They don't cover running out of memory, and they take Stet's compiler and standard library as correct.

## What's only tested
- That the checksum is the CRC-64, and that it catches damage. The tests try every flipped bit of small files with gaps and without, overwritten runs, and flipped bits in the readings, counts and padding of files of 70,000 and 300,000 readings.
- Which `Refusal` a bad file gets, and what `parse_percent` reads.
- That with nothing missing, a file's bytes are those that the first version wrote, on small records and on twenty million readings, and that both ways of building give the same bytes.
- That the example above can be released in a program of its own, and prints what it says.
- That a program that says `must not panic` can call every function and be released. The gate doesn't try that, so run `sh slow/no_panics.sh` after a change to the code or its claims.
- That a year, 30 years and 90 years each take at most twice as long as a week, for `percentile`, `percentiles` and `exceedance`. bench/full_size.stet, which the gate runs, compares their best times on twenty million slots, with gaps and without, for heights of up to 16 bits, and once for exceedances with a least coverage. It also checks that listing a gap 3,000 times as long takes at most five times as long. The times and the memory under Speed are measured by hand.

The tests also compare the queries and the builder with plain versions, which would catch a mistake in the claims' own definitions.
