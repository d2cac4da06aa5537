# Reviews

## 2027-01-09, at 11e128d: no bug found

**What I tried**, on the built program:
- About 650 generated plants, with up to 8 heaters and 4 stages, losses, and drains that skip
  heaters, share a mixer or are pumped to an open heater. The printed heaters and mixers balanced,
  and the shown pressures gave the same states when put back. Random steps gained at most 0.015
  points, and `--digits` agreed with decimal rounding (tried on those that ran within 2 s).
- About 900 more, of which the quick ones were started again from other guesses, and had their points
  lost compared with deleting the loss by hand. One had a second peak, 0.19 points higher, which the
  owner has accepted can happen. One had the first case below.
- 20,000 plants with `--as-described`, with no panic and no failure to converge.
- Tables from one pressure per decade to 17,000 rows, and 20 heaters with a loss on every part.
- Odd input: CRLF, tabs, a BOM, `nan` and huge numbers, repeated rows and columns, a short row, odd
  values of N, and a full disk.

### For the owner to decide

README.md or NOTES.md allows each of these, so I don't count them as bugs. All use the example tables.

1. **`points lost` can say `rejected` for a plant that's acceptable without that loss, just as you
   wrote it.** A reader would conclude that the plant can't run without the loss. The plant below
   optimizes to 42.339%, and the row for `hp` says `rejected`. Delete `loss=8%`, and it's accepted
   and optimizes to 41.935%, so the figure is -0.404. This happened to 6 of about 3,900 generated
   plants with losses. You accepted such misses for the table of worth. Are they acceptable here?

       boiler b pressure=24MPa temperature=540C
       stage hp exhaust=5.4MPa efficiency=91% loss=8%
       stage ip exhaust=300kPa efficiency=82%
       stage lp efficiency=90% loss=10%
       tap t1 stage=ip pressure=1.2MPa
       tap t2 stage=ip pressure=exhaust
       tap t3 stage=lp pressure=80kPa
       condenser c pressure=15kPa
       pump p0 efficiency=80%
       open-heater h3
       pump p3 efficiency=80%
       closed-heater h2 ttd=0K dca=0K
       closed-heater h1 ttd=2K
       limit wetness=19%
       b -> hp -> ip -> lp -> c -> p0 -> h3 -> p3 -> h2 -> h1 -> b
       t1 -> h1.steam
       t2 -> h2.steam
       t3 -> h3.steam
       h1.drain -> h2.drains
       h2.drain -> h3.drains

2. **`--digits` often rounds nothing, and still exits with 0.** A note says why. This is the open
   question in NOTES.md, and ordinary plants meet both halves of it:
   - Write the optimized 1230kPa and 178.1kPa into examples/reheat.plant, and no N rounds them. With
     `--digits 3`, the reason is that "the efficiency would be 43.15906197%, and as described it's
     43.15906201%". The ticket wants round pressures because such differences don't matter. Should
     "never worse than described" apply to a rounded design?
   - In examples/station.plant, change the wetness limit to 9.5%, 10.2% or 10.5%. With `--digits 2`,
     `t7` rounds up past the limit, so none of the six free taps is rounded. Should it round down?

3. **A realistic plant can take over a minute, with no sign of progress.** Delete `fixed` from
   examples/station-with-losses.plant, and it takes 19 s instead of 1.4 s. A double-reheat station
   with 10 heaters and ordinary losses took 80 s with a wetness limit that held it back, and 9 s
   with one that didn't. README.md warns of ten times as long. Is that quick enough?

4. **Leaving N out gives a misleading message.** `--digits my.plant sat.csv sup.csv` exits with 2, but
   says "too few arguments", although all three files are there. Should it name `digits`, as the
   ticket asks for any other N?

Only cosmetic: a heater that gains nothing can show `-0.000` in the table of worth.

## 2027-01-09, at 168148d: two bugs

**What I tried**, on the built program, where the review above didn't look:
- Changing the tables under one plant: a saturation table that runs on to the critical point,
  missing isobars, tables that stop short at either end, and a condenser on the first row. Both bugs
  came from this.
- About 2,000 accepted generated plants, among them saturated boilers, cool reheats, crossed bleed
  lines and a `ttd` or `dca` of tens of degrees. None panicked. Shuffling the lines and changing the
  units changed no figure, and adding a 0.1 kPa loss to the boiler never cost over 0.01 points.
- Files cut short (a plant and the saturation table at every byte, the other at every third), given
  twice, swapped, piped or reached through a link. Also spreadsheet leftovers, other encodings, odd
  numbers, and parts named like keywords. Each was read rightly or refused, apart from case 2 below.

### Bugs, worst first

1. **Steam between two isobars can have more enthalpy and entropy than either has at that
   temperature, so an exhaust that's too wet is accepted.** Add these rows to examples/saturated.csv,
   since a textbook's table runs on to the critical point. Leave examples/superheated.csv as it is.

       20000,365.75,0.002038,1826.6,2412.1,4.0146,4.9310
       21000,369.83,0.002207,1888.0,2338.4,4.1071,4.8076
       22000,373.71,0.002703,2011.1,2172.6,4.2942,4.5439

   The plant:

       boiler b pressure=21MPa temperature=550C
       stage t efficiency=88%
       condenser c pressure=8kPa
       pump p efficiency=80%
       limit wetness=18%
       b -> t -> c -> p -> b

   | At 550 C | h | s |
   |-|-|-|
   | The table's row for 20 MPa | 3396.24 | 6.3390 |
   | The table's row for 22 MPa | 3373.78 | 6.2736 |
   | Right for 21 MPa | 3384.7 | 6.3055 |
   | IF97 for 21 MPa | 3385.1 | 6.3058 |
   | **Printed for `b -> t`** | **3406.9** | **6.3394** |

   *The right answer:* README.md says that lookups are linear in the logarithm of pressure between
   isobars, and differ only slightly from a hand interpolation. That makes the exhaust 18.11% wet,
   so the design is rejected. The program says just that without the three rows, which are all more
   than 170 K colder than this steam.

   *What it did:* it exited with 0 and no warning, and showed x = 0.8239 and 38.276%, where the
   efficiency is 38.223%. At 450 C, h is 3076.4, between rows of 3061.53 and 3019.05. The error is
   smaller further from the critical point: with the example saturation table, and no isobars
   between 10 and 16.5 MPa, 14 MPa and 450 C gives 3185.2, where those two isobars give 3167.0.

2. **A row of the table of worth can be held back by the edge of the tables, and no state is
   named.** The figures and even the heaters' order then come from where the tables stop. Use
   examples/saturated.csv, and only the rows of examples/superheated.csv from 1000 kPa up. Those
   cover the described design and the optimized one, since the steam below 1000 kPa is wet in both.

       boiler b pressure=8MPa temperature=500C
       stage s efficiency=85%
       tap t2 stage=s pressure=2MPa
       tap t1 stage=s pressure=100kPa
       condenser c pressure=8kPa
       pump p0 efficiency=80%
       open-heater h1
       pump p1 efficiency=80%
       closed-heater h2 ttd=3K dca=6K
       limit wetness=15%
       b -> s -> c -> p0 -> h1 -> p1 -> h2 -> b
       t1 -> h1.steam
       t2 -> h2.steam
       h2.drain -> h1.drains

   *The right answer:* the report names the state that holds `t1` back when `h1` is the only heater.
   SPEC.md has states outside the tables named, and NOTES.md says that "the report names the state
   if it's what holds a pressure where it is". Delete `h2` and its tap by hand, and it does: "t1
   can't go higher: outside the tables: t1 -> h1.steam at 273.2 kPa and h = 2720.7 kJ/kg". With the
   whole superheated table, `h1` comes first and gains 2.481 points, and `h2` gains 0.922.

   *What it did:* it exited with 0 and no note, and put `h2` first with 2.359 points, and then `h1`
   with 1.044. The rest of the report is the same as with the whole table, so nothing tells the
   student that more rows are needed. In about 3,900 runs with shortened tables, 10 plants had a row
   that was off by 0.05 to 1.07 points, with no note about the tables.

### For the owner to decide

1. **Beyond 20 heaters, the time grows steeply.** One stage with 10 open heaters took 0.8 s, 20 took
   20 s, and 30 took 136 s. I stopped 40 after 7 minutes. No station has so many, but a student might
   try it to see the gains level off. Should there be a limit, or a warning?
2. **A table that's cut off inside its last number is used as it stands.** If the saturation table
   ends early, with the last row's `sg` short of its digits, station-with-losses.plant can give
   39.317% as described, instead of 39.535%. Only the missing final newline shows it, and many good
   files lack one too. Is that acceptable?
