Bleed pressures
  tap     heater     described kPa  bleed %  optimized kPa  bleed %
  hp-tap  heater              1850    14.39           1850    14.39  fixed
  lp-tap  deaerator            300     9.70            300     9.70  fixed

State at each connection, optimized
  connection                        flow %  p kPa    T C  h kJ/kg  s kJ/kg.K  phase
  boiler -> hp                      100.00   8000  480.0   3348.9     6.6589  superheated
  hp-tap -> heater.steam             14.39   1850  265.8   2945.4     6.6589  superheated
  hp -> reheater                     85.61    700  164.9   2741.7     6.6589  wet, x = 0.9898
  reheater -> lp                     85.61    700  440.0   3353.3     7.7575  superheated
  lp-tap -> deaerator.steam           9.70    300  316.0   3101.6     7.7575  superheated
  lp -> condenser                    75.90      8   41.5   2428.4     7.7575  wet, x = 0.9384
  condenser -> pump1                 75.90      8   41.5    173.8     0.5925  saturated liquid
  pump1 -> deaerator                 75.90    300   41.5    174.1     0.5925  liquid
  deaerator -> pump2                100.00    300  133.5    561.5     1.6718  saturated liquid
  pump2 -> heater                   100.00   8000  133.5    569.7     1.6718  liquid
  heater.drain -> deaerator.drains   14.39   1850  208.6    891.5     2.4113  saturated liquid
  heater -> boiler                  100.00   8000  201.2    865.3     2.3417  liquid

Energy, in kJ for each kg from the boiler
  fuel burned                3007.2
  heat into the steam        3007.2
  heat out at the condenser  1711.3
  turbine work               1304.4
  generator output           1304.4
  pump work                     8.5
  net electricity            1295.9

Overall efficiency, as described: 43.094% (heat rate 8354 kJ/kWh)
Overall efficiency, optimized: 43.094% (heat rate 8354 kJ/kWh)
Overall efficiency, before rounding: 43.094% (heat rate 8354 kJ/kWh)

What each additional heater is worth, with the pressures optimized again for each
  heaters  added      efficiency %  points gained  fuel saved %
        0                   40.335
        1  deaerator        42.308          1.973          4.66
        2  heater           43.094          0.786          1.82
