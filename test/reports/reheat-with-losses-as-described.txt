State at each connection, as described
  connection                        flow %  p kPa    T C  h kJ/kg  s kJ/kg.K  phase
  boiler -> hp                      100.00   8000  480.0   3348.9     6.6589  superheated
  hp-tap -> heater.steam             15.05   2000  275.2   2964.3     6.6589  superheated
  hp -> reheater                     84.95    700  164.9   2741.7     6.6589  wet, x = 0.9898
  reheater -> lp                     84.95    630  440.0   3354.3     7.8072  superheated
  lp-tap -> deaerator.steam           9.09    300  330.5   3131.3     7.8072  superheated
  lp -> condenser                    75.86      8   41.5   2444.0     7.8072  wet, x = 0.9450
  condenser -> pump1                 75.86      8   41.5    173.8     0.5925  saturated liquid
  pump1 -> deaerator                 75.86    280   41.5    174.1     0.5925  liquid
  deaerator -> pump2                100.00    280  131.3    551.8     1.6477  saturated liquid
  pump2 -> heater                   100.00   8000  131.3    560.1     1.6477  liquid
  heater.drain -> deaerator.drains   15.05   1900  209.9    897.3     2.4235  saturated liquid
  heater -> boiler                  100.00   8000  202.5    871.2     2.3539  liquid

Pressure losses
  part      in kPa  out kPa
  hp-tap      2000     1900
  reheater     700      630
  lp-tap       300      280

Energy, in kJ for each kg from the boiler
  fuel burned                2998.2
  heat into the steam        2998.2
  heat out at the condenser  1722.1
  turbine work               1284.6
  generator output           1284.6
  pump work                     8.5
  net electricity            1276.1

Overall efficiency, as described: 42.562% (heat rate 8458 kJ/kWh)
