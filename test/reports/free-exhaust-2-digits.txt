Bleed pressures
  tap     heater     described kPa  bleed %  optimized kPa  bleed %
  hp-tap  heater              2500    13.29           4700    19.10
  lp-tap  deaerator          517.5    13.28          517.5    13.17  fixed

State at each connection, optimized
  connection                 flow %  p kPa    T C  h kJ/kg  s kJ/kg.K  phase
  boiler -> hp               100.00  15000  600.0   3583.3     6.6797  superheated
  hp-tap -> heater.steam      19.10   4700  400.8   3198.9     6.6797  superheated
  hp -> reheater              80.90   4700  400.8   3198.9     6.6797  superheated
  reheater -> lp              80.90   4700  600.0   3667.3     7.2894  superheated
  lp-tap -> deaerator.steam   13.17  517.5  259.0   2978.8     7.2894  superheated
  lp -> condenser             67.73     10   45.8   2309.7     7.2894  wet, x = 0.8854
  condenser -> pump1          67.73     10   45.8    191.8     0.6492  saturated liquid
  pump1 -> deaerator          67.73  517.5   45.8    192.3     0.6492  liquid
  deaerator -> pump2          80.90  517.5  153.2    646.0     1.8740  saturated liquid
  pump2 -> heater             80.90  15000  153.2    661.9     1.8741  liquid
  heater.drain -> pump3       19.10   4700  260.2   1135.9     2.8863  saturated liquid
  heater -> mixer             80.90  15000  260.2   1149.0     2.8863  liquid
  pump3 -> mixer.drains       19.10  15000  260.2   1149.1     2.8864  liquid
  mixer -> boiler            100.00  15000  260.2   1149.0     2.8863  liquid

Energy, in kJ for each kg from the boiler
  fuel burned                2813.2
  heat into the steam        2813.2
  heat out at the condenser  1434.4
  turbine work               1394.5
  generator output           1394.5
  pump work                    15.7
  net electricity            1378.8

Overall efficiency, as described: 48.739% (heat rate 7386 kJ/kWh)
Overall efficiency, optimized: 49.013% (heat rate 7345 kJ/kWh)
Overall efficiency, before rounding: 49.015% (heat rate 7345 kJ/kWh)

What each additional heater is worth, with the pressures optimized again for each
  heaters  added      efficiency %  points gained  fuel saved %
        0                   45.057
        1  deaerator        47.696          2.639          5.53
        2  heater           49.015          1.319          2.69
