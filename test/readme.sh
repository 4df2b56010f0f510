#!/bin/sh
# Makes a program with the README's commands. Then runs each of the README's examples in it, and
# compares what it prints with the block that follows it.
set -eu

LIVECHART=$PWD
scratch=$(mktemp -d)
trap 'rm -rf "$scratch"' EXIT

awk -v folder="$scratch" '
  /^```sh$/ { file = folder "/setup.sh"; next }
  /^```stet$/ { count += 1; name = folder "/" count; file = name ".stet"; next }
  /^```text$/ { file = name ".txt"; next }
  /^```$/ { file = ""; next }
  file != "" { print > file }
' README.md

cd "$scratch"
. ./setup.sh
for example in "$scratch"/*.stet; do
  cp "$example" src/main.stet
  stet run src/main.stet > "$scratch/printed"
  diff "${example%.stet}.txt" "$scratch/printed"
done
