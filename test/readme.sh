#!/bin/sh
# Adds the package to a new project and runs the README's examples there. `stet add` checks the
# package's guards its own way, and has refused a version that `stet prove` passed.
set -eu

package=$PWD
project=$(mktemp -d)
trap 'rm -rf "$project"' EXIT

# Prints one of the README's blocks of code in this language, counting from 1.
block() {
  awk -v start="\`\`\`$1" -v wanted="$2" '
    $0 == start { inside = ++seen == wanted; next }
    /^```/ { inside = 0 }
    inside' "$package/README.md"
}

cd "$project"
stet new . tool empty
stet add "$package" tables/shrinker
for example in 1 2 3; do
  block stet $example > example.stet
  block text $example > expected.txt
  test -s expected.txt
  stet run example.stet > printed.txt
  diff expected.txt printed.txt
done
