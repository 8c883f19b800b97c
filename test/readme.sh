#!/bin/sh
# Runs the two examples in README.md, and compares what they print with what it shows.
set -e
mkdir -p tmp

# Prints the README's nth block of the given kind.
block() {
  awk -v fence='```'"$1" -v n="$2" '/^```/ { inside = ($0 == fence && ++seen == n); next } inside' README.md
}

# Inside the package, its name has no scope. The second example replaces the first one's main.
block stet 1 | sed 's|local/planning|planning|' > tmp/example1.stet
{ sed '/^fn main/,$d' tmp/example1.stet; block stet 2; } > tmp/example2.stet
for n in 1 2; do
  stet build tmp/example$n.stet --dev -o tmp/example
  tmp/example > tmp/example.txt
  block text $n | diff - tmp/example.txt
done
