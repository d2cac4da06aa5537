Bleed pressures
  tap  heater  described kPa  bleed %  optimized kPa  bleed %
  t2   h2               2000    15.85           1159    13.58
  t1   h1                300     9.56          183.3     8.67
  the pressures can't be rounded to 1 digit: pressures must fall strictly along the turbine, but hp exhaust at 1000 kPa follows t2 at 1000 kPa

State at each connection, optimized
  connection             flow %  p kPa    T C  h kJ/kg  s kJ/kg.K  phase
  b -> hp                100.00   8000  480.0   3348.9     6.6589  superheated
  t2 -> h2.steam          13.58   1159  210.3   2841.7     6.6589  superheated
  hp -> r                 86.42   1000  193.3   2811.3     6.6589  superheated
  r -> lp                 86.42   1000  440.0   3349.8     7.5892  superheated
  t1 -> h1.steam           8.67  183.3  209.9   2891.2     7.5892  superheated
  lp -> c                 77.75      8   41.5   2375.4     7.5892  wet, x = 0.9164
  c -> p0                 77.75      8   41.5    173.8     0.5925  saturated liquid
  p0 -> h1                77.75  183.3   41.5    174.1     0.5926  liquid
  h1 -> p1               100.00  183.3  117.6    493.7     1.5015  saturated liquid
  p1 -> h2               100.00   8000  118.1    504.1     1.5069  liquid
  h2.drain -> h1.drains   13.58   1159  186.5    792.3     2.2022  saturated liquid
  h2 -> b                100.00   8000  182.5    782.3     2.1638  liquid

Energy, in kJ for each kg from the boiler
  fuel burned                3032.0
  heat into the steam        3032.0
  heat out at the condenser  1711.7
  turbine work               1330.8
  generator output           1330.8
  pump work                    10.5
  net electricity            1320.3

Overall efficiency, as described: 43.462% (heat rate 8283 kJ/kWh)
Overall efficiency, optimized: 43.546% (heat rate 8267 kJ/kWh)
Overall efficiency, before rounding: 43.546% (heat rate 8267 kJ/kWh)

What each additional heater is worth, with the pressures optimized again for each
  heaters  added  efficiency %  points gained  fuel saved %
        0               40.554
        1  h1           42.692          2.138          5.01
        2  h2           43.546          0.853          1.96
