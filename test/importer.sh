#!/bin/sh
# Releases the README's example as a user's own program, and checks what it prints.
#
# An importer has to prove each `proved require` on a `pub` function again, even in a private module,
# which makes its release take over ten minutes. So those functions are `internal`.
set -eu

package=$PWD
app=$(mktemp -d)
trap 'rm -rf "$app"' EXIT
cd "$app"

stet new . tool empty > /dev/null
stet add "$package" gauges/riverheights
sed -n '/^```stet$/,/^```$/p' "$package/README.md" | grep -v '^```' > src/main.stet
sed 's/^  may run nothing$/&\n  may edit river.bin/' package.stet > limits
mv limits package.stet

# With an empty cache, this takes about half a minute on four cores.
timeout 400 stet release
test "$(out/main)" = "$(printf 'median 655\nflood 1210\n1 above, 5 not\n16.666667%% above\nmissing 2\ntoo few readings\nno flood count')"
