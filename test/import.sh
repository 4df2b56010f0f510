#!/bin/sh
# Proves never_panics.stet as a project of its own. A program that adds the package doesn't use its
# claims to rule out a panic, so this can fail even though `stet prove` passes here.
set -eu

package=$PWD
scratch=$(mktemp -d)
trap 'rm -rf "$scratch"' EXIT

stet new "$scratch/caller" tool empty
cd "$scratch/caller"
stet add "$package" charts/livechart
rm -f src/main.tests
sed 's|^import livechart|import charts/livechart|' "$package/test/never_panics.stet" > src/main.stet
stet prove --thorough
