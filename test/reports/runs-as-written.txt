Bleed pressures
  tap  heater  described kPa  bleed %  optimized kPa  bleed %
  t1   h1               1200    11.91           3862    17.72
  t2   h2                300     5.48            899     7.79
  t3   h3                 80     6.36            137     7.74
  t2 can't go higher: the exhaust of lp would be 19.001% wet, and the limit is 19.000%

State at each connection, optimized
  connection             flow %  p kPa    T C  h kJ/kg  s kJ/kg.K  phase
  b -> hp                100.00  24000  540.0   3317.6     6.1706  superheated
  hp -> ip               100.00   5400  320.4   2972.8     6.2611  superheated
  t1 -> h1.steam          17.72   3862  281.0   2909.8     6.2858  superheated
  t2 -> h2.steam           7.79    899  175.3   2676.4     6.4062  wet, x = 0.9524
  ip -> lp                74.49    899  175.3   2676.4     6.4062  wet, x = 0.9524
  t3 -> h3.steam           7.74    137  108.7   2411.6     6.5267  wet, x = 0.8758
  lp -> c                 66.75     15   54.0   2147.6     6.6292  wet, x = 0.8100
  c -> p0                 66.75     15   54.0    226.0     0.7549  saturated liquid
  p0 -> h3                66.75    137   54.0    226.1     0.7550  liquid
  h3 -> p3               100.00    137  108.7    455.7     1.4039  saturated liquid
  p3 -> h2               100.00  24000  110.1    487.0     1.4201  liquid
  h2.drain -> h3.drains   25.51    899  110.1    462.7     1.4201  liquid
  h2 -> h1               100.00  24000  175.3    768.4     2.0939  liquid
  h1.drain -> h2.drains   17.72   3862  248.3   1077.5     2.7780  saturated liquid
  h1 -> b                100.00  24000  246.3   1093.1     2.7597  liquid

Pressure losses
  part  in kPa  out kPa  points lost
  hp     24000    22080       -0.409
  lp       899    809.1       -0.611

Energy, in kJ for each kg from the boiler
  fuel burned                2224.5
  heat into the steam        2224.5
  heat out at the condenser  1282.6
  turbine work                973.3
  generator output            973.3
  pump work                    31.4
  net electricity             941.9

Overall efficiency, as described: 41.037% (heat rate 8773 kJ/kWh)
Overall efficiency, optimized: 42.340% (heat rate 8503 kJ/kWh)

What each additional heater is worth, with the pressures optimized again for each
  heaters  added  efficiency %  points gained  fuel saved %
        0               37.227
        1  h2           40.357          3.130          7.76
        2  h1           41.632          1.275          3.06
        3  h3           42.340          0.708          1.67
