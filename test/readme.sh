#!/bin/sh
# Runs each example in README.md, and checks that it prints just what's shown after it.
set -eu

folder=tmp/readme
mkdir -p "$folder"
trap 'rm -rf "$folder"' EXIT

# Inside the package, it's imported without the scope that a user gives it.
awk -v folder="$folder" '
  /^```stet$/ { count += 1; file = folder "/example_" count ".stet"; next }
  /^```text$/ { file = folder "/example_" count ".txt"; next }
  /^```$/ { file = ""; next }
  file != "" { sub(/^import crafts\//, "import "); print > file }
' README.md

for example in "$folder"/example_*.stet; do
  stet run "$example" > "$folder/printed"
  diff "${example%.stet}.txt" "$folder/printed"
done
