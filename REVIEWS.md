# Reviews

## 2027-01-09, at 11e128d: no bug found

**What I tried**, on the built program:
- About 650 generated plants, with up to 8 heaters and 4 stages, losses, and drains that skip
  heaters, share a mixer or are pumped to an open heater. The printed heaters and mixers balanced,
  and the shown pressures gave the same states when put back. Random steps gained at most 0.015
  points, and `--digits` agreed with decimal rounding (tried on those that ran within 2 s).
- About 900 more, of which the quick ones were started again from other guesses, and had their points
  lost compared with deleting the loss by hand. One had a second peak, 0.19 points higher, which the
  owner has accepted can happen. One had the first case below.
- 20,000 plants with `--as-described`, with no panic and no failure to converge.
- Tables from one pressure per decade to 17,000 rows, and 20 heaters with a loss on every part.
- Odd input: CRLF, tabs, a BOM, `nan` and huge numbers, repeated rows and columns, a short row, odd
  values of N, and a full disk.

### For the owner to decide

README.md or NOTES.md allows each of these, so I don't count them as bugs. All use the example tables.

1. **`points lost` can say `rejected` for a plant that's acceptable without that loss, just as you
   wrote it.** A reader would conclude that the plant can't run without the loss. The plant below
   optimizes to 42.339%, and the row for `hp` says `rejected`. Delete `loss=8%`, and it's accepted
   and optimizes to 41.935%, so the figure is -0.404. This happened to 6 of about 3,900 generated
   plants with losses. You accepted such misses for the table of worth. Are they acceptable here?

       boiler b pressure=24MPa temperature=540C
       stage hp exhaust=5.4MPa efficiency=91% loss=8%
       stage ip exhaust=300kPa efficiency=82%
       stage lp efficiency=90% loss=10%
       tap t1 stage=ip pressure=1.2MPa
       tap t2 stage=ip pressure=exhaust
       tap t3 stage=lp pressure=80kPa
       condenser c pressure=15kPa
       pump p0 efficiency=80%
       open-heater h3
       pump p3 efficiency=80%
       closed-heater h2 ttd=0K dca=0K
       closed-heater h1 ttd=2K
       limit wetness=19%
       b -> hp -> ip -> lp -> c -> p0 -> h3 -> p3 -> h2 -> h1 -> b
       t1 -> h1.steam
       t2 -> h2.steam
       t3 -> h3.steam
       h1.drain -> h2.drains
       h2.drain -> h3.drains

2. **`--digits` often rounds nothing, and still exits with 0.** A note says why. This is the open
   question in NOTES.md, and ordinary plants meet both halves of it:
   - Write the optimized 1230kPa and 178.1kPa into examples/reheat.plant, and no N rounds them. With
     `--digits 3`, the reason is that "the efficiency would be 43.15906197%, and as described it's
     43.15906201%". The ticket wants round pressures because such differences don't matter. Should
     "never worse than described" apply to a rounded design?
   - In examples/station.plant, change the wetness limit to 9.5%, 10.2% or 10.5%. With `--digits 2`,
     `t7` rounds up past the limit, so none of the six free taps is rounded. Should it round down?

3. **A realistic plant can take over a minute, with no sign of progress.** Delete `fixed` from
   examples/station-with-losses.plant, and it takes 19 s instead of 1.4 s. A double-reheat station
   with 10 heaters and ordinary losses took 80 s with a wetness limit that held it back, and 9 s
   with one that didn't. README.md warns of ten times as long. Is that quick enough?

4. **Leaving N out gives a misleading message.** `--digits my.plant sat.csv sup.csv` exits with 2, but
   says "too few arguments", although all three files are there. Should it name `digits`, as the
   ticket asks for any other N?

Only cosmetic: a heater that gains nothing can show `-0.000` in the table of worth.
