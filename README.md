# riverheights

This Stet package tells you how high a river usually ran between two dates. It stores evenly spaced gauge readings in a compact file, and gives the median or any percentile without unpacking it, so asking about a century takes about as long as asking about a week. It can also say how often the river was above a height, and it allows for readings that are missing.

## Getting a percentile
Make a program, and add the package to it. Adding it takes about a minute the first time.

```sh
stet new floods tool empty
cd floods
stet add PATH_TO_THIS_FOLDER gauges/riverheights
```

Put this in src/main.stet. It builds a file's bytes from eight readings, opens them, and asks about three days.

```stet
import gauges/riverheights { Period }
import time

fn main() {
  first = time.Date.of(2024, 3, 1) else panic("that's a date")
  last = time.Date.of(2024, 3, 3) else panic("that's a date")

  // The readings were taken 12 hours apart, from midnight on 1 March.
  heights = [412, 430, 655, 1210, 980, 702, 561, 498]
  file = riverheights.build(heights, first.start_of_day(), 12h)
  archive = riverheights.open(file)

  period = Period.days(first, last)
  if archive.median(period) is some(height) { Console.print("median {height}") }
  if archive.percentile(period, 90) is some(height) { Console.print("90th percentile {height}") }
}
```

Then `stet run` prints this:

```text
median 655
90th percentile 1210
```

`stet build` also prints a long notice that says "counted", about guards in this package. It needs nothing from you.

### Saving the file
A new program may not touch the disk. So first add the line `may edit river.bin` below `may run nothing` in package.stet, and add `import io` to the program. Then these lines, at the end of `main`, save the file and open it again. `open` fails with a `Refusal` if a file is cut short or damaged.

```stet
io.save("river.bin", file)
saved = riverheights.open(io.read("river.bin"))
Console.print("{saved.size()} readings were saved")
```
```text
8 readings were saved
```

### Counting floods
An *exceedance* says how often the river was above a height, such as the top of its bank.

```stet
if archive.exceedance(period, 980) is some(found) {
  Console.print("{found.above} above and {found.at_or_below} not, or {found.share_above}%")
}
```
```text
1 above and 5 not, or 16.666667%
```

### Missing readings
Each evenly spaced time in a record is a *slot*, which has a real reading or is missing. A *gap* is an unbroken run of missing slots. A gauge that washed away in a flood would show no flood, so you can give a *least coverage*, and get no answer unless that percent of the period was measured.

```stet
slots: List<Int?> = [412, none, none, 1210, 980, 702]
frozen = riverheights.open(riverheights.build_with_gaps(slots, first.start_of_day(), 12h))
Console.print("{frozen.coverage(period).missing} missing")
if frozen.percentile(period, 50, least_coverage: 90) is none { Console.print("no percentile") }
if frozen.exceedance(period, 980, least_coverage: 90) is none { Console.print("no flood count") }
```
```text
2 missing
no percentile
no flood count
```

For a century of made-up readings, run `stet run demo/main.stet` in this folder.

## Rules of use
| An archive's method | What it returns |
|-|-|
| `percentile(period, percent, least_coverage = 0)`, `median(period)` | A height, or none |
| `percentiles(queries)` | The same for each `Query { period, percent, least_coverage = 0 }` |
| `exceedance(period, height, least_coverage = 0)` | An `Exceedance { above, at_or_below, share_above }`, or none |
| `count(period)`, `nth_lowest(period, rank)` | The number of real readings, and one of them by its rank from 0 |
| `coverage(period)` | A `Coverage { real, missing, outside }` |
| `gaps(period)` | Each `Gap { position, slots }` in time order, cut off at the period's ends |
| `reading(index)`, `reading_at(moment)` | One slot's reading, or none if it's missing or there's no such slot |
| `size()`, `start()`, `step()`, `time_of(index)` | The number of slots, missing or not, and their times |

- **A height** is any Int, in any unit. -9999 is as real as any other, and a missing slot never counts as one.
- **A period** from `Period.days(first, last)` is whole days in UTC, and includes both. `Period { start, end }` takes two Moments, and leaves out `end`. It may reach past the record, and it's empty if it's backward.
- **A percentile** is the lowest reading that has at least that percent of the period's real readings at or below it. So 0 gives the lowest, and the median of an even number of readings is the lower of the middle two.
- **An exceedance** counts the real readings that are strictly above the height, and the rest. Its share is rounded up at the sixth place, so a single flood reading never shows as 0.
- **Coverage** counts a period's real readings, its missing slots and its *outside times*, which are whole steps before or after the record.
- **The answer is none** for a percentile or an exceedance if the period has no real readings, or if they're under the least coverage of those three counts together, compared exactly. `median` and `nth_lowest` take no least coverage, but the 50th percentile does.
- **A percent** is an exact decimal from 0 to 100, with up to six places, and **a step** has to be above zero. Passing anything else panics in your own code, so check outside input with `parse_percent`, `Percent.of` or `Step.of`.

The top of riverheights.stet describes the format. A record with gaps is in format 2, which versions that know nothing of gaps refuse.

## What's proved
These hold for records and files of any size. proved.stet states the main promises, and is the place to start reading.

- A file that was built opens, and gives back every slot exactly, with its start and its step.
- A period has exactly the slots whose times are in it, and a moment finds the reading that was taken then.
- A percentile, a count or a rank is what you'd get by sorting the period's real readings and counting along. A higher percent never gives a lower height.
- An exceedance is what you'd get by comparing each real reading with the height. Raising the height never raises the count above it or the share.
- A percentile and an exceedance are none exactly when the rule above says so, and a least coverage never changes an answer that it lets through. If an exceedance with a least coverage of 100 finds no flood, then none can have gone unmeasured.
- Coverage and the listed gaps agree with the slots.
- `open` accepts a file exactly when its length, its checksum and all its parts are as the format says. If a file opens, it doesn't once it's cut short or added to.
- No file, record or query can make the package panic. Opening a file, finding a height, counting the readings above one and listing gaps always end.
- Without gaps, a file is at most 3.3% larger than its tightly packed readings, plus 72 bytes, plus 104 for each bit of height. Next to a file of just the real readings, gaps add at most 16 bytes each, or 1.033 bits a slot plus 104 bytes if that's less.

The proofs don't cover running out of memory, and they take Stet's compiler and standard library as correct.

## What's only tested
- A damaged file is refused. Some damage leaves a file's parts consistent, and then only its checksum, which is xz's CRC-64, can catch it. The tests flip every bit of small files, and chosen bits of large ones.
- A bad file gets the right `Refusal`, and `parse_percent` reads text correctly.
- A record with nothing missing has the bytes that the first version wrote, whichever way it's built.
- A percentile or an exceedance of up to 90 years takes at most twice as long as one of a week, for heights of up to 16 bits. Listing a gap that's 3,000 times as long takes at most five times as long.
- The examples above can be released in a new program, and print what's shown.
- A program that says `must not panic` can call every function and be released, which adds a minute or two to its first release. `stet test` doesn't try that, so run `sh slow/no_panics.sh` after you change this package.

The tests also compare the queries and the builder with plain versions, which would catch a mistake in the claims' own definitions.

## Limits
- **Files aren't signed.** One that's rewritten with matching counts and checksum opens. A file of 72 bytes can stand for 2^56 equal readings, which would hang a caller that goes through them all.
- **One wild reading widens them all.** Every reading takes the bits needed for the highest minus the lowest, so a file can become several times as large.
- **Short records keep their padding.** At 13 bits, a file is 123% larger than its packed readings for 365 of them, 20% for 3,650 and 4.6% for 36,525.
- **The calendar ends in about the year 20,000.** Later slots have no `time_of` and are in no period, so they're reached only by index.

## Speed and memory
These figures were measured by hand on a four-core Xeon, with bench/flood_study.stet and bench/full_size.stet. They're for twenty million 13-bit readings of a made-up river, whose file is 33.5 MB.

| Job | Time |
|-|-|
| Building the file | 37 ms |
| Opening it, which checks every byte | 6 ms |
| A million percentiles, one at a time | 0.55 s |
| The same, through `percentiles` | 0.04 s |
| A million exceedances | 0.4 to 0.9 s |
| A million readings at scattered times | 0.19 s |

Wider and noisier heights are slower. A million single percentiles take about a second on 16-bit noise, and up to about 12 s on 64-bit noise, or 0.2 s through `percentiles`. A million 64-bit exceedances take 3.5 to 5.5 s.

With gaps, building takes 80 to 170 ms. Queries are slowest with about 160,000 gaps, where a million percentiles take up to 1.7 s, and a million exceedances about 2 s, or 6.5 s at 64 bits.

`build` needs about 30 MB besides the file. An open archive holds the file, a copy of its map of gaps and an index of 1.4 MB, which speeds up single queries on records of under 2^32 readings. `build_with_gaps` first copies out the real readings, so with 4% missing, building and opening take 200 to 220 MB beyond the slots, including the file. With 64-bit heights that's up to about 490 MB.
