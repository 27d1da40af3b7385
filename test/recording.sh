#!/bin/sh
# Replays 300,000 recorded commands, in a scrambled order, with an outage and both tables. Each has
# to be listed at its site and time with its wait, or be counted as turned away.
set -e

awk 'BEGIN {
  for (i = 0; i < 300000; i++) printf "%.3fs %s\n", i * 7919 % 100000 / 1000, substr("AAABBCA", i % 7 + 1, 1)
}' > day.txt
"$PROGRAM" --rates 0,0,0 --duration 100s --link A:C=95ms --down B@20s..30s --cut C@50s..60s \
  --traffic day.txt --commands --leaders --summary > out.txt

awk '!($2 == "B" && $1 + 0 >= 20 && $1 + 0 < 30)' day.txt | sort > taken.txt
awk '/^[A-C][0-9]/ && $5 != "-" { print $2, substr($1, 1, 1) }' out.txt | sort | cmp - taken.txt
grep -qx "Down sites turned away $((300000 - $(wc -l < taken.txt))) of 300000 recorded commands." out.txt
grep -q "^Every site had caught up" out.txt
