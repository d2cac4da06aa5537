State at each connection, as described
  connection                        flow %  p kPa    T C  h kJ/kg  s kJ/kg.K  phase
  boiler -> hp                      100.00   8000  480.0   3349.4     6.6607  superheated
  hp-tap -> heater.steam             15.20   2000  274.5   2963.9     6.6607  superheated
  hp -> reheater                     84.80    700  164.9   2742.5     6.6607  wet, x = 0.9902
  reheater -> lp                     84.80    700  440.0   3353.8     7.7585  superheated
  lp-tap -> deaerator.steam           9.42    300  315.7   3101.7     7.7585  superheated
  lp -> condenser                    75.38      8   41.5   2428.7     7.7585  wet, x = 0.9386
  condenser -> pump1                 75.38      8   41.5    173.8     0.5925  saturated liquid
  pump1 -> deaerator                 75.38    300   41.5    174.1     0.5925  liquid
  deaerator -> pump2                100.00    300  133.5    561.5     1.6718  saturated liquid
  pump2 -> heater                   100.00   8000  133.5    569.7     1.6718  liquid
  heater.drain -> deaerator.drains   15.20   2000  212.4    908.6     2.4470  saturated liquid
  heater -> boiler                  100.00   8000  205.0    882.2     2.3777  liquid

Energy, in kJ for each kg from the boiler
  fuel burned                2985.6
  heat into the steam        2985.6
  heat out at the condenser  1699.7
  turbine work               1294.4
  generator output           1294.4
  pump work                     8.5
  net electricity            1285.9

Overall efficiency, as described: 43.070% (heat rate 8358 kJ/kWh)
