#!/bin/sh
# Builds, solves and evaluates worlds with a million states, a million actions in one state, and a
# million outcomes of one action. That takes a few seconds. Work that grew with the square of any
# of those would take many minutes at least, and so would run into the time limit.
set -e
stet build bench/shapes.stet -o tmp/shapes

# With this margin, a sweep looks at every action again before it settles on the last.
for margin in 0 0.5; do
  timeout 60 tmp/shapes 1000000 $margin > tmp/shapes.txt
  cat tmp/shapes.txt
  grep -q '^many states: 2000000 transitions, 20 + 20 sweeps' tmp/shapes.txt
  grep -q '^many actions: 2000002 transitions, 20 + 20 sweeps' tmp/shapes.txt
  grep -q '^many outcomes: 2999998 transitions, 20 + 20 sweeps' tmp/shapes.txt
  grep -q '^many merged outcomes: 10 transitions, 20 + 20 sweeps' tmp/shapes.txt
done
