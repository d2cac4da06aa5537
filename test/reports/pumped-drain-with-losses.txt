Bleed pressures
  tap     heater     described kPa  bleed %  optimized kPa  bleed %
  hp-tap  heater              4000    17.54           4000    17.54  fixed
  lp-tap  deaerator            500    12.67            500    12.67  fixed

State at each connection, optimized
  connection                 flow %  p kPa    T C  h kJ/kg  s kJ/kg.K  phase
  boiler -> hp               100.00  15000  600.0   3583.3     6.6797  superheated
  hp-tap -> heater.steam      17.54   4000  379.0   3163.5     6.6927  superheated
  hp -> reheater              82.46   4000  379.0   3163.5     6.6927  superheated
  reheater -> lp              82.46   3600  600.0   3677.3     7.4211  superheated
  lp-tap -> deaerator.steam   12.67    500  289.3   3042.5     7.4211  superheated
  lp -> condenser             69.79     10   45.8   2351.8     7.4211  wet, x = 0.9030
  condenser -> pump1          69.79     10   45.8    191.8     0.6492  saturated liquid
  pump1 -> deaerator          69.79    470   45.8    192.3     0.6492  liquid
  deaerator -> pump2          82.46    470  149.6    630.4     1.8373  saturated liquid
  pump2 -> heater             82.46  16279  149.6    647.6     1.8373  liquid
  heater.drain -> pump3       17.54   3840  248.0   1076.2     2.7753  saturated liquid
  heater -> mixer             82.46  16129  248.0   1091.5     2.7753  liquid
  pump3 -> mixer.drains       17.54  16129  248.0   1091.5     2.7753  liquid
  mixer -> boiler            100.00  16129  248.0   1091.5     2.7753  liquid

Pressure losses
  part      in kPa  out kPa  points lost
  boiler     16129    15000        0.022
  hp         15000    14550        0.154
  hp-tap      4000     3840        0.039
  reheater    4000     3600     rejected
  lp-tap       500      470        0.039
  heater     16279    16129        0.003

Energy, in kJ for each kg from the boiler
  fuel burned                2915.4
  heat into the steam        2915.4
  heat out at the condenser  1507.4
  turbine work               1425.2
  generator output           1425.2
  pump work                    17.2
  net electricity            1408.0

Overall efficiency, as described: 48.296% (heat rate 7454 kJ/kWh)
Overall efficiency, optimized: 48.296% (heat rate 7454 kJ/kWh)

What each additional heater is worth, with the pressures optimized again for each
  heaters  added      efficiency %  points gained  fuel saved %
        0                   44.459
        1  deaerator        47.009          2.550          5.42
        2  heater           48.296          1.287          2.66
