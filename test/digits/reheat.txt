Bleed pressures
  tap     heater     described kPa  bleed %  optimized kPa  bleed %
  hp-tap  heater              2000    15.21           1200    13.39
  lp-tap  deaerator            300     9.41            180     8.35

State at each connection, optimized
  connection                        flow %  p kPa    T C  h kJ/kg  s kJ/kg.K  phase
  boiler -> hp                      100.00   8000  480.0   3348.9     6.6589  superheated
  hp-tap -> heater.steam             13.39   1200  213.8   2849.3     6.6589  superheated
  hp -> reheater                     86.61    700  164.9   2741.7     6.6589  wet, x = 0.9898
  reheater -> lp                     86.61    700  440.0   3354.1     7.7586  superheated
  lp-tap -> deaerator.steam           8.35    180  250.0   2971.7     7.7586  superheated
  lp -> condenser                    78.26      8   41.5   2428.7     7.7586  wet, x = 0.9386
  condenser -> pump1                 78.26      8   41.5    173.8     0.5925  saturated liquid
  pump1 -> deaerator                 78.26    180   41.5    174.0     0.5925  liquid
  deaerator -> pump2                100.00    180  117.1    491.4     1.4955  saturated liquid
  pump2 -> heater                   100.00   8000  117.1    499.7     1.4955  liquid
  heater.drain -> deaerator.drains   13.39   1200  188.1    799.2     2.2172  saturated liquid
  heater -> boiler                  100.00   8000  180.7    774.2     2.1462  liquid

Energy, in kJ for each kg from the boiler
  fuel burned                3105.2
  heat into the steam        3105.2
  heat out at the condenser  1764.6
  turbine work               1348.9
  generator output           1348.9
  pump work                     8.4
  net electricity            1340.5

Overall efficiency, as described: 43.075% (heat rate 8358 kJ/kWh)
Overall efficiency, optimized: 43.171% (heat rate 8339 kJ/kWh)
Overall efficiency, before rounding: 43.172% (heat rate 8339 kJ/kWh)

What each additional heater is worth, with the pressures optimized again for each
  heaters  added      efficiency %  points gained  fuel saved %
        0                   40.338
        1  deaerator        42.311          1.973          4.66
        2  heater           43.172          0.861          1.99
