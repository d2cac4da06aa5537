State at each connection, as described
  connection                        flow %  p kPa    T C  h kJ/kg  s kJ/kg.K  phase
  boiler -> hp                      100.00   8000  480.0   3348.9     6.6589  superheated
  hp-tap -> heater.steam             15.21   2000  275.2   2964.3     6.6589  superheated
  hp -> reheater                     84.79    700  164.9   2741.7     6.6589  wet, x = 0.9898
  reheater -> lp                     84.79    700  440.0   3353.3     7.7575  superheated
  lp-tap -> deaerator.steam           9.41    300  316.0   3101.6     7.7575  superheated
  lp -> condenser                    75.38      8   41.5   2428.4     7.7575  wet, x = 0.9384
  condenser -> pump1                 75.38      8   41.5    173.8     0.5925  saturated liquid
  pump1 -> deaerator                 75.38    300   41.5    174.1     0.5925  liquid
  deaerator -> pump2                100.00    300  133.5    561.5     1.6718  saturated liquid
  pump2 -> heater                   100.00   8000  133.5    569.7     1.6718  liquid
  heater.drain -> deaerator.drains   15.21   2000  212.4    908.6     2.4470  saturated liquid
  heater -> boiler                  100.00   8000  205.0    882.4     2.3774  liquid

Energy, in kJ for each kg from the boiler
  fuel burned                2985.1
  heat into the steam        2985.1
  heat out at the condenser  1699.4
  turbine work               1294.2
  generator output           1294.2
  pump work                     8.5
  net electricity            1285.8

Overall efficiency, as described: 43.072% (heat rate 8358 kJ/kWh)
