#!/bin/sh
# Plans, lengthens a step at a time, and evaluates a season of a million steps, and one of 250,000
# states. That takes a few seconds. Work that grew with the square of either, as it would if each
# lengthening copied or replanned the season, would run into the time limit.
set -e
stet build bench/seasons.stet -o tmp/seasons
for size in "8 1000000" "250000 20"; do
  timeout 60 tmp/seasons $size > tmp/seasons.txt
  cat tmp/seasons.txt
  test "$(grep -c 'to within [0-9]' tmp/seasons.txt)" = 3
done
