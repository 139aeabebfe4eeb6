#!/bin/sh
# Follows README.md as a new user would: adds the package to an empty program, runs each example,
# and compares what it prints with the output that's shown.
set -eu

package=$PWD
work=$(mktemp -d)
trap 'rm -rf "$work"' EXIT

# Prints the README's nth code block in a language.
block() {
  awk -v fence='```'"$1" -v n="$2" \
    '$0 == fence && ++seen == n { on = 1; next } on && $0 == "```" { exit } on' \
    "$package/README.md"
}

cd "$work"
stet new app tool empty > /dev/null
cd app
stet add "$package" me/token_trees

for n in 1 2 3; do
  block stet "$n" > src/main.stet
  block text "$n" > "$work/shown"
  test -s "$work/shown"

  stet run src/main.stet > "$work/printed"
  diff -u "$work/shown" "$work/printed"
done
