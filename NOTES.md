# Notes

## Rules that must always hold
1. Every outlet connects to exactly one inlet.
2. Pressure never rises along the flow except across a pump, so no drain runs to a higher pressure.
   It falls only by a stage's expansion, a drain's trap, or a loss that I wrote, by as much as I
   wrote, and some is always left. Every rule goes by the pressures after losses: bleed pressures
   fall strictly along the turbine, and a stage's taps and exhaust are strictly below its throttled
   inlet.
3. I'm never shown a design with a negative bleed, or with exhaust wetter than my limit. A design
   that I'm shown burns fuel, makes electricity and has only water in its feed line.
4. No property is guessed from beyond my tables. A state outside them stops the solve and is named.
5. In what I'm shown, mass and energy balance at every part.
6. Only a tap that isn't `fixed`, or the exhaust that it bleeds, is ever moved from the pressure
   that I wrote.
7. The optimized design is never worse than the one that I described.
8. If I write the optimized pressures that I'm shown into my plant file, rounded or not,
   `--as-described` gives the same states and the same efficiency.
9. Each row of the table of worth, and each figure of points lost, comes from a design that obeys
   rules 1 to 6. No cell says `rejected` for a design that's acceptable at the pressures that I wrote.
10. A state outside my tables that holds a comparison back is named in two cases: it's within 0.2% of
    a free pressure of a design that was found, or it stopped the first solve of a search that found
    no design.
11. Each of two neighboring isobars has a first row above boiling. From the hotter of those upward,
    steam's h and s lie between the two isobars', whatever the saturation table says.

## Other rules that a user would notice

### The plant
- There's one loop, with one boiler and one condenser. Nothing runs in parallel, and a tap feeds one
  heater. Pumps go only after the condenser, after an open heater or on a drain.
- A `.drains` inlet takes any number of pipes. Every other inlet takes exactly one.
- A stage's exhaust has at most one tap, and the last stage's has none.
- A stage's efficiency applies from its throttled inlet to each tap, so a tap doesn't change its exhaust.
- The condenser and open heaters deliver saturated liquid. So does a closed heater's drain, if it
  has no `dca` or the `dca` would leave it hotter than that. A `ttd` can't be negative.
- A connection's state is the one at its outlet, before any trap, bleed line or stage's valves.
- A pressure across a loss is rounded with a half going up, and the next is worked out from that. The
  feed line's go backward from the boiler or open heater.

### Rejections
- A rejected design isn't repaired. If the design as described is rejected, the command says why and
  stops, even if other bleed pressures would pass.
- A design is also rejected if the boiler makes no steam, a pump would lower the pressure, feedwater
  would boil, or a reheater's temperature isn't above that of the steam that arrives, before its
  loss. Feedwater that turns to steam counts as boiling, even above the critical pressure.
- A closed heater that cools its feedwater is only rejected if its bleed is negative.
- A rejection's percentages have two decimal places, or more if it takes more to show the fault.
- A message names a temperature that I wrote with all its digits, less any trailing zeros, and at
  least one decimal place. One that's worked out, such as a heater's outlet, has just one.

### The search, and rounding
- A pressure that the search moves has four significant digits. `--digits` then rounds every free
  pressure once, from its decimal digits, even one that the search left as it was written.
- If the round pressures can't be used, no others are tried, such as rounding the other way or to
  more digits. The command exits with 0, and the report still has the line "before rounding".
- A free pressure that's shown within 0.2% of a rejection, or of a state outside the tables, is
  reported with the reason. So rounding a pressure away from a limit takes its note away.
- The optimizer can't shut a heater off. A heater at zero bleed still holds the other pressures
  back, and an exhaust tap ties its heater to the reheat pressure. So a heater's worth can be
  negative, and an earlier row can beat the optimized design.

### The table of worth, and points lost
- The table of worth starts from a plant with no heaters, and adds whichever described heater gains
  the most next, so a row isn't always the best set of that size. No heater is invented.
- A missing heater's tap, drain pump and mixer go with it, and drains run on to the next heater back.
  Where an open heater is missing, the pump after it does the work of both.
- An exhaust that the optimizer may move stays free in every row. Once its tap is gone, a line about
  it still uses the tap's name, as in "with no heaters, t can't go higher".
- To find an acceptable design for a row or a loss, the search moves one pressure at a time from the
  whole plant's optimized ones. If that finds none, it starts from the written pressures. Where those
  are rejected too, the cell says "rejected", so it can miss a design that needs two moved. A reason
  is only given if it's a state outside the tables.
- Within a row of worth, the lines on missing states go design by design, in the order of the heater
  that each would add. A tap's "higher" comes before its "lower".

### The steam tables
- Compressed water above the saturation table's last pressure is inside the tables if its
  temperature is in that table. Otherwise no supercritical plant could be solved.
- The steam at the end of a bleed line needn't be in the superheated table, since only its heater's
  saturation is looked up. A stage's throttled steam does have to be in the tables.
- A superheated row whose T_C is "sat", or within 1 K of boiling, gives way to the saturation table,
  so it isn't its isobar's first row above boiling.
- Between two isobars, only the temperatures that both reach are inside the tables, though if both
  start at boiling, so does the steam between them.
- Where isobars are so far apart that their blend has less enthalpy or entropy than dry steam, that
  steam is outside the tables. If the blend loses either as it's heated, so is all the steam that's
  colder than the hotter of their first rows.
