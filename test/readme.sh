#!/bin/sh
# Runs each program in README.md, and compares what it prints with the text that's shown below it.
set -eu

folder=tmp/readme
rm -rf "$folder"
mkdir -p "$folder"
trap 'rm -rf "$folder"' EXIT

# Inside this project, the package goes by its own name.
sed 's|^import games/gridray|import gridray|' README.md | awk -v folder="$folder" '
  /^```stet$/ { file = folder "/example" ++count ".stet"; next }
  /^```text$/ { file = folder "/example" count ".expected"; next }
  /^```$/ { file = ""; next }
  file { print > file }
'

for program in "$folder"/*.stet; do
  stet run "$program" > "$folder/printed"
  diff "${program%.stet}.expected" "$folder/printed"
done
