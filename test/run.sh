#!/bin/sh
# Tries the built program, $PROGRAM, on the examples. It runs in an empty folder.
set -eu
here=$(dirname "$0")
examples=$here/../examples

bleed() { "$PROGRAM" "$@" "$examples/saturated.csv" "$examples/superheated.csv"; }

bleed --as-described "$examples/reheat.plant" > out
diff "$here/reports/reheat-as-described.txt" out

for plant in station station-with-losses; do
  bleed "$examples/$plant.plant" > out
  diff "$here/reports/$plant.txt" out
done

sed 's/wetness=12%/wetness=5%/' "$examples/reheat.plant" > wet.plant
code=0
bleed wet.plant > out 2> err || code=$?
test "$code" = 1
test ! -s out
grep -q 'the exhaust of lp would be 6.14% wet' err
