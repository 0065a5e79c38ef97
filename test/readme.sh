#!/bin/sh
# Runs each program in README.md, and checks that it prints the text that follows it there.

set -eu
mkdir -p tmp
folder=$(mktemp -d tmp/readme_XXXXXX)
trap 'rm -r "$folder"' EXIT

# Inside the package, it's imported without the scope that `stet add` gives it.
sed 's|^import charts/|import |' README.md | awk -v folder="$folder" '
  /^```stet$/ { count++; file = folder "/example_" count ".stet"; next }
  /^```text$/ { file = folder "/example_" count ".expected"; next }
  /^```$/     { file = ""; next }
  file        { print > file }
'

for program in "$folder"/example_*.stet; do
  stet run "$program" > "$folder/printed"
  diff "${program%.stet}.expected" "$folder/printed"
done
