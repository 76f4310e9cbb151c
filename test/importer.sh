#!/bin/sh
# Releases the README's examples as a user's own program, and checks that they print what it shows.
#
# An importer has to prove each `proved require` on a `pub` function again, even in a private module,
# which makes its release take over ten minutes. So those functions are `internal`.
set -eu

package=$PWD
app=$(mktemp -d)
trap 'rm -rf "$app"' EXIT
cd "$app"

# Prints the README's blocks in this language, from the first that's asked for to the last.
blocks() {
  awk -v fence="\`\`\`$1" -v first="$2" -v last="$3" '
    $0 == "```" { inside = 0 }
    inside && first <= number && number <= last
    $0 == fence { inside = 1; number++ }
  ' "$package/README.md"
}

# Releases the program, and compares what it prints with the README's first few blocks of text.
expect_output() {
  # With an empty cache, this takes about half a minute on four cores.
  timeout 400 stet release
  out/main > printed
  test -s printed
  blocks text 1 "$1" | diff - printed
}

stet new floods tool empty > /dev/null
cd floods
stet add "$package" gauges/riverheights

# The first example has to work in a new program, just as it's shown.
blocks stet 1 1 > src/main.stet
expect_output 1

# The others go at the end of its main, with the import and the limit that the README asks for.
examples=$(grep -c '^```stet$' "$package/README.md")
{
  echo 'import io'
  blocks stet 1 1 | sed '$d'
  blocks stet 2 "$examples" | sed 's/^/  /'
  echo '}'
} > src/main.stet
sed 's/^  may run nothing$/&\n  may edit river.bin/' package.stet > limits
mv limits package.stet
expect_output "$examples"
