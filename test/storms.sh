#!/bin/sh
# Runs the built program through many stormy runs, and a few large ones. In each, the rules have to
# hold, and every site has to execute every command that was submitted.
set -e

check() {
  "$PROGRAM" --summary "$@" > out.txt || { echo "failed: $*"; cat out.txt; exit 1; }
  awk '
    /^[A-Z] / { submitted += $2; waiting += $3; executed[$1] = $NF }
    /^Every site had caught up/ { settled = 1 }
    END {
      for (site in executed) if (executed[site] != submitted) exit 1
      exit !(settled && submitted > 0 && waiting == 0)
    }
  ' out.txt || { echo "didn't finish: $*"; cat out.txt; exit 1; }
}

for seed in $(seq 1 200); do
  weather="--seed $seed --loss $((seed % 40)) --duplicates 10 --jitter $((seed % 7 * 30))ms"
  weather="$weather --range $((seed % 9 + 1)) --duration 8s --drain 5m"

  # The revoker goes down as soon as it has started, and later the majority is lost.
  check $weather --rates 20,10,2 --cut C@1s..4s --down "A@$((1300 + seed * 5))ms..3s" --down B@5s..6s
  check $weather --rates 20,0,5,1,10 --cut AB@1s..5s --down C@3s..4s --cut A:E@2s.. --down DE@6s..7s
done

check --rates 1000,300,10 --duration 1m --loss 5 --cut A@10s..20s --down B@30s..50s
check --rates "$(yes 5 | head -n 26 | paste -s -d , -)" --duration 30s --loss 10 --drain 5m \
  --down ABCDEFGHIJKL@5s..20s
check --range 100000 --down B@1s..2s
