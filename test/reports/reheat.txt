Bleed pressures
  tap     heater     described kPa  bleed %  optimized kPa  bleed %
  hp-tap  heater              2000    15.20           1239    13.68
  lp-tap  deaerator            300     9.42          180.5     8.24

State at each connection, optimized
  connection                        flow %  p kPa    T C  h kJ/kg  s kJ/kg.K  phase
  boiler -> hp                      100.00   8000  480.0   3349.4     6.6607  superheated
  hp-tap -> heater.steam             13.68   1239  217.9   2856.4     6.6607  superheated
  hp -> reheater                     86.32    700  164.9   2742.5     6.6607  wet, x = 0.9902
  reheater -> lp                     86.32    700  440.0   3353.8     7.7585  superheated
  lp-tap -> deaerator.steam           8.24  180.5  250.1   2972.0     7.7585  superheated
  lp -> condenser                    78.07      8   41.5   2428.7     7.7585  wet, x = 0.9386
  condenser -> pump1                 78.07      8   41.5    173.8     0.5925  saturated liquid
  pump1 -> deaerator                 78.07  180.5   41.5    174.0     0.5925  liquid
  deaerator -> pump2                100.00  180.5  117.0    491.0     1.4953  saturated liquid
  pump2 -> heater                   100.00   8000  117.0    499.3     1.4953  liquid
  heater.drain -> deaerator.drains   13.68   1239  189.4    805.1     2.2303  saturated liquid
  heater -> boiler                  100.00   8000  182.0    780.0     2.1591  liquid

Energy, in kJ for each kg from the boiler
  fuel burned                3097.1
  heat into the steam        3097.1
  heat out at the condenser  1760.4
  turbine work               1345.1
  generator output           1345.1
  pump work                     8.4
  net electricity            1336.7

Overall efficiency, as described: 43.070% (heat rate 8358 kJ/kWh)
Overall efficiency, optimized: 43.160% (heat rate 8341 kJ/kWh)

What each additional heater is worth, with the pressures optimized again for each
  heaters  added      efficiency %  points gained  fuel saved %
        0                   40.330
        1  deaerator        42.305          1.974          4.67
        2  heater           43.160          0.855          1.98
