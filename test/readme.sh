#!/bin/sh
# Checks that each command in README.md runs, and that those after a $ print just what's shown.
set -eu

project=$(dirname "$0")/..
cp -r "$project/examples" .
mkdir out
ln -s "$PROGRAM" out/traffic

sed -n 's|^    \(out/traffic .*\)|\1|p' "$project/README.md" | sh -e > /dev/null

# A sample runs from its command to the next line of prose. Blank lines count only within it.
awk '/^    \$ / { is_sample = 1; blanks = "" }
  /^[^ ]/ { is_sample = 0 }
  !is_sample { next }
  /^$/ { blanks = blanks "\n"; next }
  { print blanks substr($0, 5); blanks = "" }' "$project/README.md" > shown
[ -s shown ] || { echo "README.md has no samples"; exit 1; }

sed -n 's/^\$ //p' shown | while read -r command; do
  echo "\$ $command"
  sh -c "$command"
done > printed
diff shown printed
