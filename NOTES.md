# Notes

## Open questions about the spec
- **What's an exhaust called once its tap is gone?** It stays free to move in the table of worth, so
  the tables can hold it back. Its line names the tap that it has in the whole plant, as in "with no
  heaters, t can't go higher".
- **Does rule 16 ask for more than the two kinds of line?** A line names a state that's within 0.2% of
  a design that was found, or that stopped the first solve where none was found. So there's no line
  if that solve broke another rule, and only later trials were outside the tables. Nor is there one
  if a long step was outside them, and the search ended on another peak that's clear of their edge.
  That happened to 4 of 26,000 generated plants with shortened tables, by up to 0.15 points.

## Rules that must always hold
1. Every outlet connects to exactly one inlet.
2. Bleed pressures fall strictly along the turbine.
3. I'm never shown a design with a negative bleed, or with exhaust wetter than my limit.
4. No property is guessed from beyond my tables. A state outside them stops the solve and is named.
5. In what I'm shown, mass and energy balance at every part.
6. The optimized design is never worse than the one that I described.
7. Only a tap that isn't `fixed`, or the exhaust that it bleeds, is ever moved from the pressure
   that I wrote.
8. A design that I'm shown burns fuel, makes electricity and has only water in its feed line.
9. Pressure never rises along the flow except across a pump. It falls only by a stage's expansion, a
   drain's trap, or a loss that I wrote, by as much as I wrote.
10. Every rule goes by the pressures after losses. A stage's taps and exhaust are strictly below its
    throttled inlet, no drain runs to a higher pressure, and no loss leaves no pressure.
11. Each row of the table of worth, and each figure of points lost, comes from a design that obeys
    rules 1 to 5 and 7 to 10.
12. A plant with no loss above zero gets no section on losses, and isn't slowed by them.
13. If I write the optimized pressures that I'm shown into my plant file, rounded or not,
    `--as-described` gives the same states and the same efficiency.
14. Each of two neighboring isobars has a first row above boiling. From the hotter of those upward,
    steam's h and s lie between the two isobars', whatever the saturation table says.
15. No cell says `rejected` for a design that's acceptable at the pressures that I wrote.
16. No comparison is held back by my tables without a state being named.

## Other rules that a user would notice
These fourteen readings of the spec are settled, since the owner has accepted them:
- The "additional" heaters are the ones that the student describes, added one at a time to a plant
  with none. No heater is invented beyond those.
- A rejected design isn't repaired. If the design as described is rejected, the command says why and
  stops, even if other bleed pressures would pass.
- A trial outside the tables stops that trial's solve, and not the whole search. The report names
  the state if it's what holds a pressure where it is.
- The wetness limit covers every stage's exhaust, and not only the last one's.
- Compressed water above the saturation table's last pressure is inside the tables if its
  temperature is in that table. Otherwise no supercritical plant could be solved.
- Compressed water has the textbook's formula, though that's 2.8% high at 25 MPa and 300 C.
- The search finds the nearest peak, and doesn't restart from far away.
- To find an acceptable design, the table of worth moves one pressure at a time from the whole
  plant's. If that finds none, it starts from the written pressures. Where those are rejected too, it
  can miss a design that needs two moved.
- The optimizer can't shut a heater off. A heater at zero bleed still holds the other pressures
  back, and an exhaust tap ties its heater to the reheat pressure. So a heater's worth can be
  negative, and an earlier row can beat the optimized design.
- A closed heater that cools its feedwater is only rejected if its bleed is negative.
- If rounding to six digits would make a loss raise the pressure, it's the same on both sides. That
  takes a written pressure with more digits, and a tiny loss, such as 2000.006 kPa less 0.0001.
- The steam at the end of a bleed line needn't be in the superheated table, since only its heater's
  saturation is looked up. A stage's throttled steam does have to be in the tables.
- A reheater's temperature has to be above that of the steam that arrives, even if it has a loss.
- If the design that `--digits` gives is rejected, or is worse than the described one, no pressure is
  rounded. The report is of the unrounded design, and a note under the table of bleeds says why. It
  exits with 0, and still has the line "before rounding". No other round pressures are tried, such as
  rounding the other way or to more digits.

The rest:
- There's one loop, with one boiler and one condenser. Nothing runs in parallel, and a tap feeds one
  heater. Pumps go only after the condenser, after an open heater or on a drain.
- A connection's state is the one at its outlet, before any trap, bleed line or stage's valves.
- A pressure that's worked out across a loss is rounded to six significant digits, with a half going
  up, and the next is worked out from that. The feed line's go backward from the boiler or open heater.
- A `.drains` inlet takes any number of pipes. Every other inlet takes exactly one.
- A stage's efficiency applies from its throttled inlet to each tap, so a tap doesn't change its exhaust.
- A stage's exhaust has at most one tap, and the last stage's has none.
- The condenser and open heaters deliver saturated liquid. So does a closed heater's drain, if it
  has no `dca` or the `dca` would leave it hotter than that. A `ttd` can't be negative.
- A design is also rejected if the boiler makes no steam, a reheater wouldn't heat, feedwater would
  boil, a pump would lower the pressure, a drain would run to a higher one, or no electricity is left.
  Feedwater that turns to steam counts as boiling, even above the critical pressure.
- A rejection's percentages have two decimal places, or more if it takes more to show the fault.
- A message names a temperature that I wrote with all its digits, less any trailing zeros, and at
  least one decimal place. One that's worked out, such as a heater's outlet, has just one.
- A pressure that the search moves has four significant digits. `--digits` then rounds every free
  pressure once, from its decimal digits, even one that the search left as it was written.
- A free pressure that's shown within 0.2% of a rejection is reported, with the reason. So rounding
  a pressure away from a limit takes its note away.
- Points lost and the table of worth go by the unrounded design, so with `--digits` the last row of
  worth has the efficiency before rounding.
- A plant with no heaters gets the `--as-described` report, even with `--digits`, so its losses have
  no points lost.
- The table of worth adds whichever heater gains the most next, so a row isn't always the best set
  of that size. A row for which no acceptable design is found says "rejected", and only gives a
  reason if that's a state outside the tables.
- In that table, a missing heater's tap, drain pump and mixer go with it, and drains run on to the
  next heater back. Where an open heater is missing, the pump after it does the work of both. An
  exhaust that the optimizer may move stays free in every row. A missing heater's loss and its tap's
  go too, and all other losses stay.
- The search behind a figure of points lost starts from the optimized pressures, and looks for
  acceptable ones as the table of worth does. A cell that says "rejected" likewise only gives a
  reason if that's a state outside the tables.
- Within a row of worth, the lines on missing states go design by design, in the order of the heater
  that each would add. A tap's "higher" comes before its "lower".
- A superheated row whose T_C is "sat", or within 1 K of boiling, gives way to the saturation table,
  so it isn't its isobar's first row above boiling.
- Between two isobars, only the temperatures that both reach are inside the tables, though if both
  start at boiling, so does the steam between them.
- Where isobars are so far apart that their blend has less enthalpy or entropy than dry steam, that
  steam is outside the tables. If the blend loses either as it's heated, so is all the steam that's
  colder than the hotter of their first rows.
