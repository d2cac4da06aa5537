#!/bin/sh
# Runs a plant with more heaters than any power station has, from a poor first guess. Every third
# heater is open, and the others drain back. It's run again with a loss on every part that can
# have one, and then with round pressures. Set HEATERS to try another number.
set -eu
examples=$(dirname "$0")/../examples
heaters=${HEATERS:-12}

awk -v heaters="$heaters" 'BEGIN {
  print "boiler boiler pressure=25MPa temperature=600C"
  print "stage turbine efficiency=88%"
  print "condenser h0 pressure=5kPa"
  print "pump pump efficiency=80%"
  print "limit wetness=25%"
  for (i = heaters; i >= 1; i--) {
    printf "tap t%d stage=turbine pressure=%dkPa\nt%d -> h%d.steam\n", i, 2000 * (i / heaters) ^ 2 + 50, i, i
    if (i % 3 == 0) {
      printf "open-heater h%d\npump p%d efficiency=80%%\n", i, i
      feed_line = "h" i " -> p" i " -> " feed_line
    } else {
      printf "closed-heater h%d ttd=2K dca=5K\nh%d.drain -> h%d.drains\n", i, i, i - 1
      feed_line = "h" i " -> " feed_line
    }
  }
  print "boiler -> turbine -> h0 -> pump -> " feed_line "boiler"
}' > large.plant

sed -E 's/^(boiler boiler|stage|tap|closed-heater) .*/& loss=2%/' large.plant > lossy.plant

for plant in large lossy; do
  "$PROGRAM" $plant.plant "$examples/saturated.csv" "$examples/superheated.csv" > out

  # The optimized pressures fall strictly, and no bleed is negative.
  awk -v heaters="$heaters" '/^  t[0-9]+ +h/ {
    if ((taps++ && $5 >= last) || $6 < 0) exit 1
    last = $5
  } END { if (taps != heaters) exit 1 }' out

  # There is a row for each number of heaters, and each heater gains something.
  awk -v heaters="$heaters" '/^ +[0-9]+ +h/ && $4 > 0 { rows++ } END { exit rows != heaters }' out
done

# Each loss has a row, with a lower pressure coming out and a figure of points lost.
sed -n '/^Pressure losses/,/^$/p' out | awk -v losses="$(grep -c loss= lossy.plant)" '
  NF == 4 && $3 < $2 && $4 ~ /^[0-9]+[.][0-9][0-9][0-9]$/ { rows++ } END { exit rows != losses }'

with_digits() {
  "$PROGRAM" --digits "$1" lossy.plant "$examples/saturated.csv" "$examples/superheated.csv" > rounded
  test "$(sed -n '/^What each/,$p' rounded)" = "$(sed -n '/^What each/,$p' out)"
}

# With three digits, every tap is rounded.
with_digits 3
awk -v heaters="$heaters" '/^  t[0-9]+ +h/ && $5 == sprintf("%.3g", $5) + 0 { taps++ }
  END { exit taps != heaters }' rounded

# The top one of twelve is at the edge of the tables. Two digits would take it past that, so none is.
if [ "$heaters" = 12 ]; then
  with_digits 2
  grep -q "rounded to 2 digits: outside the saturation table: h12 -> p12 at 16660 kPa" rounded
  grep -v -e "be rounded" -e "before rounding" rounded | diff out -
fi
