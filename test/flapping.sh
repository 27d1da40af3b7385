#!/bin/sh
# Keeps faults coming and going for up to ten minutes. The sites that can always talk have to
# execute all of their commands in time.
set -e

# Prints a --cut of these sites for each period, with times in milliseconds.
cuts() {
  sites=$1 length=$2 period=$3 end=$4
  for t in $(seq 1000 "$period" "$end"); do echo "--cut $sites@${t}ms..$((t + length))ms"; done
}

check() {
  healthy=$1 limit=$2
  shift 2
  "$PROGRAM" --summary "$@" > out.txt || { cat out.txt; exit 1; }
  awk -v healthy="$healthy" -v limit="$limit" '
    /^[A-Z] / && index(healthy, $1) { sites++; if ($3 != 0 || $7 + 0 > limit) wrong = 1 }
    END { exit wrong || sites != length(healthy) }
  ' out.txt || { echo "$healthy waited over ${limit}ms"; cat out.txt; exit 1; }
}

check AB 2700 --rates 10,4,0 --duration 10m $(cuts C 150 450 599999)
check AC 2700 --rates 1000,300,10 --duration 1m $(cuts B 300 400 59999)
check BCD 5100 --rates 0,10,4,1,0 --duration 10m --down E@1s.. $(cuts A:CD 800 1000 599999)

# Seven sites, where the three with faults take their shifts one after another.
check DEFG 7500 --rates 5,5,5,5,5,5,5 --duration 2m --down C@1s.. \
  $(cuts A:DEFG 1100 1400 119999) $(cuts B:DEFG 400 625 119999)

# Of 26 sites, 12 have faults. That's nine more shifts than at seven sites, so 123 heartbeats.
check MNOPQRSTUVWXYZ 6150 --rates "$(yes 1 | head -n 26 | paste -s -d , -)" --delay 4ms --jitter 0s \
  --duration 40s --down L@1s.. $(cuts ABCDEFGHIJK 150 250 39999)
