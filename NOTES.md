# Notes

## Open questions about the spec
- **Which heaters are "additional"?** Taken to be the ones that the student describes, added one at
  a time to a plant with none. No heater is invented beyond those.
- **Is a rejected design repaired?** No. If the design as described is rejected, the command says
  why and stops, even if other bleed pressures would pass.
- **Does a trial outside the tables stop the whole search?** No. It stops that trial's solve, and
  the report names the state if it's what holds a pressure where it is.
- **Which exhaust does the wetness limit cover?** Every stage's, and not only the last one's.

## Rules that must always hold
1. Every outlet connects to exactly one inlet.
2. Bleed pressures fall strictly along the turbine.
3. I'm never shown a design with a negative bleed, or with exhaust wetter than my limit.
4. No property is guessed from beyond my tables. A state outside them stops the solve and is named.
5. In what I'm shown, mass and energy balance at every part.
6. The optimized design is never worse than the one that I described.
