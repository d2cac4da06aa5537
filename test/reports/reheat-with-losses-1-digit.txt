Bleed pressures
  tap     heater     described kPa  bleed %  optimized kPa  bleed %
  hp-tap  heater              2000    15.05           1000    11.13
  lp-tap  deaerator            300     9.09            200     8.87

State at each connection, optimized
  connection                        flow %  p kPa    T C  h kJ/kg  s kJ/kg.K  phase
  boiler -> hp                      100.00   8000  480.0   3348.9     6.6589  superheated
  hp-tap -> heater.steam             11.13   1000  193.3   2811.3     6.6589  superheated
  hp -> reheater                     88.87    700  164.9   2741.7     6.6589  wet, x = 0.9898
  reheater -> lp                     88.87    630  440.0   3354.3     7.8072  superheated
  lp-tap -> deaerator.steam           8.87    200  276.4   3024.5     7.8072  superheated
  lp -> condenser                    79.99      8   41.5   2444.0     7.8072  wet, x = 0.9450
  condenser -> pump1                 79.99      8   41.5    173.8     0.5925  saturated liquid
  pump1 -> deaerator                 79.99    180   41.5    174.0     0.5925  liquid
  deaerator -> pump2                100.00    180  117.1    491.4     1.4955  saturated liquid
  pump2 -> heater                   100.00   8000  117.1    499.7     1.4955  liquid
  heater.drain -> deaerator.drains   11.13    950  177.7    753.3     2.1174  saturated liquid
  heater -> boiler                  100.00   8000  170.3    728.8     2.0449  liquid

Pressure losses
  part      in kPa  out kPa  points lost
  hp-tap      1000      950        0.034
  reheater     700      630        0.435
  lp-tap       200      180        0.060

Energy, in kJ for each kg from the boiler
  fuel burned                3164.6
  heat into the steam        3164.6
  heat out at the condenser  1816.0
  turbine work               1357.0
  generator output           1357.0
  pump work                     8.4
  net electricity            1348.5

Overall efficiency, as described: 42.562% (heat rate 8458 kJ/kWh)
Overall efficiency, optimized: 42.614% (heat rate 8448 kJ/kWh)
Overall efficiency, before rounding: 42.647% (heat rate 8441 kJ/kWh)

What each additional heater is worth, with the pressures optimized again for each
  heaters  added      efficiency %  points gained  fuel saved %
        0                   39.937
        1  deaerator        41.786          1.849          4.42
        2  heater           42.647          0.861          2.02
