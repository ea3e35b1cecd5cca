#!/bin/sh
# A flat of eight, for twenty years, in which a room stands empty for two weeks at each change. A
# lodger from its first year then makes two corrections of nearly 100,000 lines each.
set -eu

# Each command takes about a second, which leaves room for a slow machine.
in_time() {
  timeout 15 "$PROGRAM" "$@" > out || { echo "$*: failed, or took too long"; exit 1; }
}

in_time move --on 2005-01-01 $(for n in 0 1 2 3 4 5 6 7; do echo "--in P$n=$n"; done)
n=0
for year in $(seq 2005 2024); do
  for month in 02 05 08 11; do
    in_time move --out "P$n" --on "$year-$month-01"
    in_time move --in "P$((n + 8))=$((n % 8))" --on "$year-$month-15"
    for item in a b; do
      in_time buy "$item$n" $((40 + n * 7)) --paid-by "P$((n + 8))" --on "$year-$month-20"
    done
    n=$((n + 1))
  done
done

in_time move --in Zoe=attic --on 2005-03-01
in_time move --out Zoe --on 2005-09-01
[ "$(wc -l < out)" -gt 90000 ]
in_time owed
grep -q '^Correction 323$' out

# Every other command has to read those corrections too, and some make another.
in_time log
in_time shares --on 2025-01-01
in_time show 322
in_time paid 322
in_time buy piano 900 --paid-by P0 --lasts 30y --on 2005-01-01
in_time repair piano 90 --paid-by P0 --lasts 30y --on 2005-01-01
in_time opt-out P1 piano --on 2005-01-02
in_time opt-in P1 piano --on 2005-01-03
in_time offer piano --on 2025-01-01
in_time sell piano --to P87 --on 2025-01-02
in_time broke a0 --on 2006-01-01
in_time move --in Zoe=attic --on 2005-03-02 --replaces 322
in_time retract 323
