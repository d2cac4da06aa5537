# Notes

## Open questions about the spec
- **Which heaters are "additional"?** Taken to be the ones that the student describes, added one at
  a time to a plant with none. No heater is invented beyond those.
- **Is a rejected design repaired?** No. If the design as described is rejected, the command says
  why and stops, even if other bleed pressures would pass.
- **Does a trial outside the tables stop the whole search?** No. It stops that trial's solve, and
  the report names the state if it's what holds a pressure where it is.
- **Which exhaust does the wetness limit cover?** Every stage's, and not only the last one's.
- **Is compressed water above the saturation table's last pressure "outside the tables"?** No, if
  its temperature is in that table. Otherwise no supercritical plant could be solved.
- **Is the textbook's formula for compressed water close enough?** Taken to be, since it's what a
  student would use by hand. It's 2.8% high at 25 MPa and 300 C. The alternative is a third table.
- **Is the nearest peak good enough?** Taken to be. Restarts from far away found a higher one in 1
  of 2,000 generated plants, by 0.13 points, and would make every run several times slower.
- **How hard should the table of worth look for an acceptable design?** It moves one pressure at a
  time from the whole plant's, and can miss a design that needs two moved. In 1 of 5,000 generated
  plants it added the second-best heater for that reason, 0.015 points behind.
- **May the optimizer shut a heater off?** No. A heater at zero bleed still holds the other pressures
  back, and an exhaust tap ties its heater to the reheat pressure. So a heater's worth can be
  negative, and an earlier row can beat the optimized design.
- **Is a closed heater that cools its feedwater rejected?** Only if its bleed is negative. With a
  large `ttd`, and cold drains from above, it can cool it slightly on a positive bleed.

## Rules that must always hold
1. Every outlet connects to exactly one inlet.
2. Bleed pressures fall strictly along the turbine.
3. I'm never shown a design with a negative bleed, or with exhaust wetter than my limit.
4. No property is guessed from beyond my tables. A state outside them stops the solve and is named.
5. In what I'm shown, mass and energy balance at every part.
6. The optimized design is never worse than the one that I described.
7. Only a tap that isn't `fixed`, or the exhaust that it bleeds, is ever moved from the pressure
   that I wrote. Each row of the table of worth comes from a design that obeys rules 1 to 5 and this.
8. A design that I'm shown burns fuel, makes electricity and has only water in its feed line.

## Other rules that a user would notice
- There's one loop, with one boiler and one condenser. Nothing runs in parallel, and a tap feeds one
  heater. Pumps go only after the condenser, after an open heater or on a drain.
- Nothing loses pressure, except across the trap at a `.drains` inlet. A connection's state is the
  one at its outlet, before any trap.
- A `.drains` inlet takes any number of pipes. Every other inlet takes exactly one.
- A stage's efficiency applies from its inlet to each tap, so a tap doesn't change its exhaust.
- A stage's exhaust has at most one tap, and the last stage's has none.
- The condenser and open heaters deliver saturated liquid. So does a closed heater's drain, if it
  has no `dca` or the `dca` would leave it hotter than that. A `ttd` can't be negative.
- A design is also rejected if the boiler makes no steam, a reheater wouldn't heat, feedwater would
  boil, a pump would lower the pressure, a drain would run to a higher one, or no electricity is left.
  Feedwater that turns to steam counts as boiling, even above the critical pressure.
- A rejection's percentages have two decimal places, or more if it takes more to show the fault.
- A pressure that the optimizer moves has four significant digits, and gives the same result if it's
  put back in the plant file. One that's within 0.2% of a rejection is reported, with the reason.
- A plant with no heaters gets the `--as-described` report.
- The table of worth adds whichever heater gains the most next, so a row isn't always the best set
  of that size. A row for which no acceptable design is found says "rejected", with no reason.
- In that table, a missing heater's tap, drain pump and mixer go with it, and drains run on to the
  next heater back. Where an open heater is missing, the pump after it does the work of both. An
  exhaust that the optimizer may move stays free in every row.
- A superheated row whose T_C is "sat", or within 1 K of boiling, gives way to the saturation table.
- Between two isobars, only the temperatures that both reach are inside the tables, though if both
  start at boiling, so does the steam between them.
- Where isobars are so far apart that their blend has less enthalpy or entropy than dry steam, or
  loses either as it's heated, that steam is outside the tables.
