#!/bin/sh
# Solves a grid of 250,000 states in the optimized build. Work that grew with the square of that
# would take hours, and so would run into the time limit.
set -e
stet build bench/main.stet -o tmp/bench
timeout 120 tmp/bench 500 > tmp/bench.txt
cat tmp/bench.txt
grep -q '^built 250000 states and 2999982 transitions' tmp/bench.txt
grep -q '^solved with 328 sweeps' tmp/bench.txt

# Far from the goal, the headings nearly tie. With a margin, it sweeps on until it can tell.
timeout 120 tmp/bench 500 1e-9 > tmp/bench.txt
cat tmp/bench.txt
grep -q '^solved with 476 sweeps' tmp/bench.txt
