Bleed pressures
  tap  heater  described kPa  bleed %  optimized kPa  bleed %
  t    h                2000    26.33           2536    27.94

State at each connection, optimized
  connection    flow %  p kPa    T C  h kJ/kg  s kJ/kg.K  phase
  b -> hp       100.00  15000  550.0   3450.5     6.5230  superheated
  t -> h.steam   27.94   2536  299.1   3004.6     6.6315  superheated
  hp -> r        72.06   2536  299.1   3004.6     6.6315  superheated
  r -> lp        72.06   2536  550.0   3573.4     7.4578  superheated
  lp -> c        72.06      8   41.5   2433.2     7.7729  wet, x = 0.9405
  c -> p0        72.06      8   41.5    173.8     0.5925  saturated liquid
  p0 -> h        72.06   2536   41.7    177.0     0.5945  liquid
  h -> p1       100.00   2536  225.0    967.0     2.5633  saturated liquid
  p1 -> b       100.00  15000  225.8    985.7     2.5709  liquid

Energy, in kJ for each kg from the boiler
  fuel burned                2874.7
  heat into the steam        2874.7
  heat out at the condenser  1628.1
  turbine work               1267.6
  generator output           1267.6
  pump work                    21.0
  net electricity            1246.6

Overall efficiency, as described: 43.315% (heat rate 8311 kJ/kWh)
Overall efficiency, optimized: 43.364% (heat rate 8302 kJ/kWh)

What each additional heater is worth, with the pressures optimized again for each
  heaters  added  efficiency %  points gained  fuel saved %
        0               40.970
        1  h            43.364          2.394          5.52
  with no heaters, t can't go higher: outside the tables: r -> lp at 3006 kPa and T = 550.0 C
