#!/bin/sh
# Releases a user's own program that says `must not panic`, and checks what it prints. Such a release
# proves the package's guards again, and can fail or stall where the package's own proofs pass.
#
# Run it from the package's top, as `sh slow/no_panics.sh`.
set -eu

package=$PWD
app=$(mktemp -d)
trap 'rm -rf "$app"' EXIT
cd "$app"

stet new . tool empty > /dev/null
stet add "$package" gauges/riverheights
cat > src/main.stet << 'END'
must not panic

import gauges/riverheights { Archive, Coverage, Period, Query }
import time

// A user's own claim can rest on the package's.
fn median_or_zero(archive: Archive, period: Period) -> Int {
  claim if archive.count(period) == 0 { result == 0 }

  archive.median(period) else 0
}

fn main() {
  heights = Env.args().filter_map(arg => arg.to_int())
  first = time.Date.of(2024, 3, 1) else return
  last = time.Date.of(2024, 3, 3) else return
  percent = riverheights.parse_percent("99.9") else return

  file = riverheights.build(heights, first.start_of_day(), 12h)
  archive = riverheights.open(file) catch refusal {
    Console.print("{refusal}")
    return
  }

  period = Period.days(first, last)
  answers = [
    archive.size(),
    archive.count(period),
    median_or_zero(archive, period),
    archive.percentile(period, percent) else 0,
    archive.nth_lowest(period, 1) else 0,
    archive.reading(7) else 0,
    archive.reading_at(archive.start() + archive.step()) else 0,
    archive.time_of(2)?.seconds() else 0,
  ]

  together = archive.percentiles([Query { period, percent }]).map(answer => answer else 0)
  Console.print("{answers} {together}")
  ask_with_gaps(first.start_of_day(), period, percent)
}

// An argument that isn't a number is a missing reading.
fn ask_with_gaps(start: Moment, period: Period, percent: riverheights.Percent) {
  file = riverheights.build_with_gaps(Env.args().map(arg => arg.to_int()), start, 12h)
  archive = riverheights.open(file) catch refusal {
    Console.print("{refusal}")
    return
  }

  Coverage { real, missing, outside } = archive.coverage(period)
  gaps = archive.gaps(period).map(gap => (gap.position, gap.position + gap.slots))
  alone = archive.percentile(period, 50, least_coverage: percent) else 0
  queries = [Query { period, percent, least_coverage: 50 }]
  together = archive.percentiles(queries).map(answer => answer else 0)
  Console.print("{real} of {real + missing + outside} {gaps} {alone} {together}")
  if archive.exceedance(period, 655) is some(found) {
    Console.print("{found.above} of {found.above + found.at_or_below} is {found.share_above}")
  }

  if archive.exceedance(period, 655, least_coverage: percent) is none { Console.print("withheld") }
}
END

# The program has to call every public function, including any that's added later.
names=$(cd "$package" && stet doc riverheights.stet | sed -n 's/^pub fn \([A-Za-z]*\.\)*\([a-z_0-9]*\).*/\2/p')
test -n "$names"
for name in $names; do
  grep -q "\.$name(" src/main.stet || { echo "the program doesn't call $name"; exit 1; }
done

# With an empty cache, this takes over a minute on four cores.
timeout 400 stet release
test "$(out/main 412 x x 430 655 1210 980 702 561 498)" = "[8, 6, 655, 1210, 430, 498, 430, 1709337600] [1210]
4 of 6 [(1, 3)] 0 [1210]
1 of 4 is 25.000000
withheld"
