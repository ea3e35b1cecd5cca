#!/bin/sh
# A flat of eight, for thirty years: 120 moves and 120 purchases at the highest price, and then a
# receipt from its first day.
set -eu

"$PROGRAM" move --on 2000-01-01 $(for n in 0 1 2 3 4 5 6 7; do echo "--in P$n=$n"; done) > out
n=0
for year in $(seq 2000 2029); do
  for month in 02 05 08 11; do
    "$PROGRAM" move --on "$year-$month-01" --out "P$n" --in "P$((n + 8))=$((n % 8))" > out
    [ "$(grep -c ' pays ' out)" -le 1 ]
    "$PROGRAM" buy "item $n" 1000000000 --paid-by "P$((n + 8))" --lasts 10y --on "$year-$month-02" > out
    n=$((n + 1))
  done
done

"$PROGRAM" buy piano 1000000000 --paid-by P0 --lasts 7999y --on 2000-01-01 > out
grep -q '^Correction 242$' out
[ "$(grep -cE '^  [0-9]+\. .* pays P0 ' out)" = 127 ]

"$PROGRAM" shares --on 9999-12-31 > out
grep -q '^piano, worth 0.00 €$' out
"$PROGRAM" owed > out

# Putting the piano's price right keeps its lifespan, and goes through the thirty years again.
"$PROGRAM" buy piano 999999999 --paid-by P0 --replaces 242 > out
grep -q 'to last until 9999-01-01, in place of entry 242$' out

# All eight leave on one day, one at a time, and keep their shares.
"$PROGRAM" shares --on 2030-01-01 | grep ' 1/8 ' > before
for n in $(seq 120 127); do "$PROGRAM" move --on 2030-01-01 --out "P$n" > out; done
grep -q '^Correction 251$' out
"$PROGRAM" shares --on 2030-01-01 | sed -n 's/  *waiting for a buyer$//p' | cmp - before

"$PROGRAM" move --on 2030-02-01 --in P0=0 --in P128=1 --in P127=2 > out 2> err
[ "$(cut -d ' ' -f 2 err | tr '\n' ' ')" = "P0 P127 " ]

# The piano is offered after five years, which takes back a hundred buy-ins, and sold much later.
"$PROGRAM" offer piano --on 2005-01-01 > out
grep -q '^Correction 253$' out
"$PROGRAM" sell piano 1000000000 --received-by P128 --on 2030-03-01 > out
[ "$(grep -cE '^  [1-8]\. P128 pays P2[0-7] 125000000\.00 €$' out)" = 8 ]

# A repair from before the offer takes its value above any price that could be typed.
"$PROGRAM" repair piano 1000000000 --paid-by P0 --lasts 7999y --on 2000-01-01 > out
"$PROGRAM" sell piano --to P0 --replaces 254 > out
grep -qE 'P0 buys it for 19[0-9]{8}\.[0-9]{2}$' out
"$PROGRAM" shares --on 2030-03-01 | grep -q '^piano, sold on 2030-03-01$'

# A new kettle is bought in each of the thirty years, on the day that the last one breaks.
"$PROGRAM" buy kettle 1000000000 --paid-by P0 --on 2000-01-01 > out
for year in $(seq 2001 2029); do
  "$PROGRAM" broke kettle --on "$year-01-01" > out
  "$PROGRAM" buy KETTLE 1000000000 --paid-by P0 --on "$year-01-01" > out
done
"$PROGRAM" shares --on 2029-12-31 > out
[ "$(grep -c '^kettle, broken on ' out)" = 29 ]
[ "$(grep -c '^kettle, worth ' out)" = 1 ]

# A receipt for the first one concerns only those who lived here then.
"$PROGRAM" repair kettle 800 --paid-by P0 --on 2000-01-15 > out
[ "$(grep -cE '^  [1-7]\. P[1-7] pays P0 100\.00 €$' out)" = 7 ]

# The last one, which is entry 315, can't be moved past an opt-out of it.
"$PROGRAM" opt-out P120 kettle --on 2029-06-01 > out
if "$PROGRAM" buy kettle 10 --paid-by P0 --replaces 315 --on 2029-07-01 2> err; then exit 1; fi
grep -q "doesn't fit with entry 317: P120 would opt out of an earlier kettle" err

# Nor can the opt-out be moved back to the one before.
if "$PROGRAM" opt-out P120 kettle --replaces 317 --on 2028-06-01 2> err; then exit 1; fi
grep -q 'P120 would opt out of an earlier kettle' err

# Once the kettle is broken, nobody else can opt out of it, and its successor takes that one over.
"$PROGRAM" broke kettle --on 2029-03-01 > out
if "$PROGRAM" opt-out P121 kettle --on 2029-06-01 2> err; then exit 1; fi
grep -q 'kettle broke beyond repair on 2029-03-01' err
"$PROGRAM" buy kettle 10 --paid-by P0 --on 2029-04-01 > out 2> err
grep -q '^whose: entry 317 has an opt-out' err

# The P0 who came back in entry 252 was someone else, and has bought the piano in entry 256.
"$PROGRAM" paid 252 > out
"$PROGRAM" move --in 'P0 K=0' --in P128=1 --in P127=2 --replaces 252 > out 2> err
grep -q 'stays with the earlier P0, .*: entry 252, entry 256\.$' err
