#!/bin/sh
# Runs each of the README's examples in a project of its own, and compares what it prints with the
# block that follows it. The way to draw has to be the code that demo/drawing.tests checks.
set -eu

package=$PWD
scratch=$(mktemp -d)
trap 'rm -rf "$scratch"' EXIT

awk -v folder="$scratch" '
  /^## / { section = $2 }
  /^```stet$/ { count += 1; name = folder "/" count "-" section; file = name ".stet"; next }
  /^```text$/ { file = name ".txt"; next }
  /^```$/ { file = ""; next }
  file != "" { print > file }
' README.md

# The example has its own import, and ends with a blank line and main.
sed '1d; /^fn main/,$d' "$scratch"/*-Drawing.stet | sed '$d' > "$scratch/shown"
sed 1d demo/drawing.stet | diff - "$scratch/shown"

stet new "$scratch/caller" tool empty
cd "$scratch/caller"
stet add "$package" charts/livechart
rm -f src/main.tests
for example in "$scratch"/*.stet; do
  cp "$example" src/main.stet
  stet run src/main.stet > "$scratch/printed"
  diff "${example%.stet}.txt" "$scratch/printed"
done
