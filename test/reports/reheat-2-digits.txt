Bleed pressures
  tap     heater     described kPa  bleed %  optimized kPa  bleed %
  hp-tap  heater              2000    15.21           1200    13.39
  lp-tap  deaerator            300     9.41            180     8.36

State at each connection, optimized
  connection                        flow %  p kPa    T C  h kJ/kg  s kJ/kg.K  phase
  boiler -> hp                      100.00   8000  480.0   3348.9     6.6589  superheated
  hp-tap -> heater.steam             13.39   1200  214.5   2849.1     6.6589  superheated
  hp -> reheater                     86.61    700  164.9   2741.7     6.6589  wet, x = 0.9898
  reheater -> lp                     86.61    700  440.0   3353.3     7.7575  superheated
  lp-tap -> deaerator.steam           8.36    180  249.5   2970.8     7.7575  superheated
  lp -> condenser                    78.25      8   41.5   2428.4     7.7575  wet, x = 0.9384
  condenser -> pump1                 78.25      8   41.5    173.8     0.5925  saturated liquid
  pump1 -> deaerator                 78.25    180   41.5    174.0     0.5925  liquid
  deaerator -> pump2                100.00    180  117.1    491.4     1.4955  saturated liquid
  pump2 -> heater                   100.00   8000  117.1    499.7     1.4955  liquid
  heater.drain -> deaerator.drains   13.39   1200  188.1    799.2     2.2172  saturated liquid
  heater -> boiler                  100.00   8000  180.7    774.2     2.1462  liquid

Energy, in kJ for each kg from the boiler
  fuel burned                3104.5
  heat into the steam        3104.5
  heat out at the condenser  1764.3
  turbine work               1348.6
  generator output           1348.6
  pump work                     8.4
  net electricity            1340.2

Overall efficiency, as described: 43.072% (heat rate 8358 kJ/kWh)
Overall efficiency, optimized: 43.170% (heat rate 8339 kJ/kWh)
Overall efficiency, before rounding: 43.170% (heat rate 8339 kJ/kWh)

What each additional heater is worth, with the pressures optimized again for each
  heaters  added      efficiency %  points gained  fuel saved %
        0                   40.335
        1  deaerator        42.309          1.974          4.67
        2  heater           43.170          0.861          1.99
