Bleed pressures
  tap  heater  described kPa  bleed %  optimized kPa  bleed %
  t2   h2               1000    15.08           1000    15.08  fixed
  t1   h1                150     9.71            150     9.71  fixed

State at each connection, optimized
  connection       flow %  p kPa    T C  h kJ/kg  s kJ/kg.K  phase
  b -> hp          100.00   7000  286.2   2768.7     5.8098  saturated vapor
  t2 -> h2.steam    15.08   1000  179.9   2477.4     5.9233  wet, x = 0.8512
  hp -> r           84.92   1000  179.9   2477.4     5.9233  wet, x = 0.8512
  r -> lp           84.92   1000  260.0   2964.9     6.9662  superheated
  t1 -> h1.steam     9.71    150  111.7   2650.1     7.1108  wet, x = 0.9806
  lp -> c           75.21      8   41.5   2297.2     7.3407  wet, x = 0.8839
  c -> p0           75.21      8   41.5    173.8     0.5925  saturated liquid
  p0 -> h1          75.21   1000   41.6    175.1     0.5933  liquid
  h1.drain -> d1     9.71    150  111.7    468.5     1.4357  saturated liquid
  h1 -> h2          75.21   1000  108.7    456.7     1.4025  liquid
  d1 -> h2.drains    9.71   1000  111.8    469.8     1.4367  liquid
  h2 -> p2         100.00   1000  179.9    762.7     2.1384  saturated liquid
  p2 -> b          100.00   7000  180.3    771.1     2.1421  liquid

Energy, in kJ for each kg from the boiler
  fuel burned                2538.5
  heat into the steam        2411.6
  heat out at the condenser  1597.0
  turbine work                824.1
  generator output            807.6
  pump work                     9.5
  net electricity             798.1

Overall efficiency, as described: 31.440% (heat rate 11450 kJ/kWh)
Overall efficiency, optimized: 31.440% (heat rate 11450 kJ/kWh)

What each additional heater is worth, with the pressures optimized again for each
  heaters  added  efficiency %  points gained  fuel saved %
        0               28.778
        1  h2           30.724          1.947          6.34
        2  h1           31.440          0.715          2.27
