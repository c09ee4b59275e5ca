#!/bin/sh
# Runs each example in README.md as a new user would, and compares what it prints with the block of
# text that follows it.
set -eu

package=$PWD
work=$(mktemp -d)
trap 'rm -rf "$work"' EXIT
cd "$work"

awk '
  /^```stet/ { count += 1; file = count ".example"; next }
  /^```text/ { file = count ".expected"; next }
  /^```/ { file = "" }
  file { print > file }
' "$package/README.md"

stet new prices tool empty
cd prices
stet add "$package" analysis/mergetrees
for example in ../*.example; do
  cp "$example" src/main.stet
  stet run > ../printed
  diff "${example%.example}.expected" ../printed
done
