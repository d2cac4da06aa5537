Bleed pressures
  tap  heater  described kPa  bleed %  optimized kPa  bleed %
  t    h                 500    14.42            500    14.42  fixed

State at each connection, optimized
  connection    flow %  p kPa    T C  h kJ/kg  s kJ/kg.K  phase
  b -> hp       100.00  12000  550.0   3481.7     6.6553  superheated
  hp -> r       100.00   2200  312.2   3043.9     6.7601  superheated
  r -> lp       100.00   2000  600.0   3690.7     7.7042  superheated
  t -> h.steam   14.42    500  385.4   3241.9     7.7484  superheated
  lp -> c        85.58     10   45.8   2517.0     7.9391  wet, x = 0.9720
  c -> p0        85.58     10   45.8    191.8     0.6492  saturated liquid
  p0 -> h        85.58    475   45.8    192.4     0.6496  liquid
  h -> p1       100.00    475  149.9    632.0     1.8413  saturated liquid
  p1 -> b       100.00  12000  150.7    647.8     1.8487  liquid

Pressure losses
  part  in kPa  out kPa  points lost
  r       2200     2000     rejected
  t        500      475        0.044
  without the loss in r, outside the tables: r -> lp at 2200 kPa and T = 600.0 C

Energy, in kJ for each kg from the boiler
  fuel burned                3480.8
  heat into the steam        3480.8
  heat out at the condenser  1989.9
  turbine work               1507.0
  generator output           1507.0
  pump work                    16.2
  net electricity            1490.8

Overall efficiency, as described: 42.830% (heat rate 8405 kJ/kWh)
Overall efficiency, optimized: 42.830% (heat rate 8405 kJ/kWh)

What each additional heater is worth, with the pressures optimized again for each
  heaters  added  efficiency %  points gained  fuel saved %
        0               40.708
        1  h            42.830          2.122          4.95
