#!/bin/sh
# Runs the example in README.md, and compares all that it prints with what's shown there.
set -eu

project=$(dirname "$0")/..
cp "$project"/example/*.csv .
crescent() { "$PROGRAM" "$@"; }

# The example is the indented lines from its first command to the next heading. Blank lines are left
# out, since they also part it from the text around it.
sed -n '/^    \$ /,/^## /s/^    //p' "$project/README.md" > shown
grep -q '^\$ crescent announce' shown

sed -n 's/^\$ //p' shown | while read -r command; do
  echo "\$ $command"
  eval "$command"
done | grep . | diff shown -
