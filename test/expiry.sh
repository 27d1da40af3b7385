#!/bin/sh
# Runs 150,000 commands through long outages with --expire. The two tables have to agree, and every
# site has to execute just the commands that didn't expire.
set -e

"$PROGRAM" --rates 1000,1000,500 --duration 1m --loss 5 --cut B@10s..30s --cut C@40s..50s \
  --down C@42s..48s --expire 1s --commands > out.txt
grep -q "^Every site had caught up" out.txt

awk '
  /^command / { section = "commands"; next }
  /^site / { section = "sites"; next }
  /^$/ { section = "" }

  # The drawing has every command that any site has decided. A displaced one is in parentheses.
  section == "" && /^[A-C] / { gsub(/░|\*/, " "); for (i = 2; i <= NF; i++) decided[$i] = 1 }
  section == "commands" {
    if (($5 == "expired") == ($1 in decided)) wrong = 1
    if ($5 == "expired") { expired[substr($1, 1, 1)]++; dropped++ } else answered++
  }
  section == "sites" { if ($3 != 0 || $4 != expired[$1] + 0 || $NF != answered) wrong = 1; sites++ }
  END { exit wrong || sites != 3 || dropped < 15000 || answered < 100000 }
' out.txt
