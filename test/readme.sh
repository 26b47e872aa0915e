#!/bin/sh
# Adds the package to a new project and runs the README's example there. `stet add` checks the
# package's guards its own way, and has refused a version that `stet prove` passed.
set -eu

package=$PWD
project=$(mktemp -d)
trap 'rm -rf "$project"' EXIT

# Prints the README's block of code in this language.
block() {
  awk -v start="\`\`\`$1" '$0 == start { inside = 1; next } /^```/ { inside = 0 } inside' \
    "$package/README.md"
}

cd "$project"
stet new . tool empty
stet add "$package" tables/shrinker
block stet > example.stet
block text > expected.txt
test -s expected.txt
stet run example.stet > printed.txt
diff expected.txt printed.txt
