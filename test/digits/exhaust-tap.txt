Bleed pressures
  tap     heater     described kPa  bleed %  optimized kPa  bleed %
  hp-tap  heater              2500    13.29           4300    18.24
  lp-tap  deaerator          517.5    13.28          517.5    13.20  fixed

State at each connection, optimized
  connection                 flow %  p kPa    T C  h kJ/kg  s kJ/kg.K  phase
  boiler -> hp               100.00  15000  600.0   3583.3     6.6797  superheated
  hp-tap -> heater.steam      18.24   4300  386.1   3175.2     6.6797  superheated
  hp -> reheater              81.76   4300  386.1   3175.2     6.6797  superheated
  reheater -> lp              81.76   4300  600.0   3671.9     7.3345  superheated
  lp-tap -> deaerator.steam   13.20  517.5  270.8   3003.6     7.3345  superheated
  lp -> condenser             68.57     10   45.8   2324.1     7.3345  wet, x = 0.8914
  condenser -> pump1          68.57     10   45.8    191.8     0.6492  saturated liquid
  pump1 -> deaerator          68.57  517.5   45.8    192.3     0.6492  liquid
  deaerator -> pump2          81.76  517.5  153.2    646.0     1.8740  saturated liquid
  pump2 -> heater             81.76  15000  153.2    661.9     1.8741  liquid
  heater.drain -> pump3       18.24   4300  254.8   1109.2     2.8369  saturated liquid
  heater -> mixer             81.76  15000  254.8   1122.7     2.8369  liquid
  pump3 -> mixer.drains       18.24  15000  254.8   1122.7     2.8370  liquid
  mixer -> boiler            100.00  15000  254.8   1122.7     2.8369  liquid

Energy, in kJ for each kg from the boiler
  fuel burned                2866.7
  heat into the steam        2866.7
  heat out at the condenser  1462.1
  turbine work               1420.4
  generator output           1420.4
  pump work                    15.8
  net electricity            1404.6

Overall efficiency, as described: 48.733% (heat rate 7387 kJ/kWh)
Overall efficiency, optimized: 48.997% (heat rate 7347 kJ/kWh)
Overall efficiency, before rounding: 48.997% (heat rate 7347 kJ/kWh)

What each additional heater is worth, with the pressures optimized again for each
  heaters  added      efficiency %  points gained  fuel saved %
        0                   45.053
        1  deaerator        47.686          2.634          5.52
        2  heater           48.997          1.311          2.68
