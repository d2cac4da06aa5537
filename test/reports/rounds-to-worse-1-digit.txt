Bleed pressures
  tap  heater  described kPa  bleed %  optimized kPa  bleed %
  t2   h2               1400    15.10           1193    13.55
  t1   h1                180     7.68          180.7     8.21
  the pressures can't be rounded to 1 digit: the efficiency would be 38.81%, and as described it's 38.83%

State at each connection, optimized
  connection             flow %  p kPa    T C  h kJ/kg  s kJ/kg.K  phase
  b -> hp                100.00   8000  480.0   3348.9     6.6589  superheated
  t2 -> h2.steam          13.55   1193  239.4   2908.0     6.7798  superheated
  hp -> r                 86.45    700  187.7   2814.6     6.8218  superheated
  r -> lp                 86.45    700  440.0   3353.3     7.7575  superheated
  t1 -> h1.steam           8.21  180.7  272.7   3017.5     7.8410  superheated
  lp -> c                 78.25      8   41.5   2539.4     8.1102  wet, x = 0.9847
  c -> p0                 78.25      8   41.5    173.8     0.5925  saturated liquid
  p0 -> h1                78.25  180.7   41.5    174.1     0.5926  liquid
  h1 -> p1               100.00  180.7  117.2    491.9     1.4968  saturated liquid
  p1 -> h2               100.00   8000  117.7    502.3     1.5022  liquid
  h2.drain -> h1.drains   13.55   1193  187.8    798.1     2.2147  saturated liquid
  h2 -> b                100.00   8000  183.8    788.1     2.1763  liquid

Energy, in kJ for each kg from the boiler
  fuel burned                3026.6
  heat into the steam        3026.6
  heat out at the condenser  1851.0
  turbine work               1186.2
  generator output           1186.2
  pump work                    10.5
  net electricity            1175.6

Overall efficiency, as described: 38.830% (heat rate 9271 kJ/kWh)
Overall efficiency, optimized: 38.843% (heat rate 9268 kJ/kWh)
Overall efficiency, before rounding: 38.843% (heat rate 9268 kJ/kWh)

What each additional heater is worth, with the pressures optimized again for each
  heaters  added  efficiency %  points gained  fuel saved %
        0               36.132
        1  h1           38.004          1.872          4.93
        2  h2           38.843          0.839          2.16
