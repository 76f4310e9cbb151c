#!/bin/sh
# Releases a user's own program that says `must not panic`, and checks what it prints. Such a release
# proves the package's guards again, and can fail or stall where the package's own proofs pass.
#
# Run it from the package's top, as `sh slow/no_panics.sh`.
set -eu

package=$PWD
app=$(mktemp -d)
trap 'rm -rf "$app"' EXIT
cd "$app"

stet new . tool empty > /dev/null
stet add "$package" gauges/riverheights
cat > src/main.stet << 'END'
must not panic

import gauges/riverheights

fn main() {
  heights = Env.args().filter_map(arg => arg.to_int())
  archive = riverheights.open(riverheights.build(heights, Moment.epoch(), 12h))
  Console.print("{archive.size()} readings")
}
END

# With an empty cache, this takes over a minute on four cores.
timeout 400 stet release
test "$(out/main 412 430 655 1210 980 702 561 498)" = "8 readings"
