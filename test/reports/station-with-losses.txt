Bleed pressures
  tap  heater     described kPa  bleed %  optimized kPa  bleed %
  t7   h7                  4000     4.26           5027    10.55
  t6   h6                  3000     3.33           2201     5.08
  t5   deaerator           2000     9.24           1075     4.76
  t4   h4                   500     1.21            500     3.93  fixed
  t3   h3                   400     2.27          221.1     3.66
  t2   h2                   250     3.75           85.4     3.53
  t1   h1                   100     7.37          27.15     3.25
  t7 can't go higher: the exhaust of lp would be 10.01% wet, and the limit is 10.00%

State at each connection, optimized
  connection                    flow %    p kPa    T C  h kJ/kg  s kJ/kg.K  phase
  boiler -> hp                  100.00    16000  540.0   3411.7     6.4485  superheated
  t7 -> h7.steam                 10.55     5027  372.1   3126.0     6.5385  superheated
  hp -> reheater                 89.45     5027  372.1   3126.0     6.5385  superheated
  reheater -> ip                 89.45  4574.57  540.0   3531.4     7.1396  superheated
  t6 -> h6.steam                  5.08     2201  430.9   3312.7     7.1795  superheated
  t5 -> deaerator.steam           4.76     1075  335.3   3124.9     7.2158  superheated
  t4 -> h4.steam                  3.93      500  247.2   2955.4     7.2613  superheated
  ip -> lp                       75.68      500  247.2   2955.4     7.2613  superheated
  t3 -> h3.steam                  3.66    221.1  168.3   2804.9     7.3176  superheated
  t2 -> h2.steam                  3.53     85.4   95.3   2656.7     7.3811  wet, x = 0.9950
  t1 -> h1.steam                  3.25    27.15   66.8   2501.9     7.4524  wet, x = 0.9493
  lp -> condenser                65.24        6   36.2   2325.2     7.5483  wet, x = 0.9000
  condenser -> condensate-pump   68.49        6   36.2    151.5     0.5209  saturated liquid
  condensate-pump -> h1          68.49  1221.25   36.2    153.0     0.5219  liquid
  h1.drain -> condenser.drains    3.25  25.7925   42.2    176.9     0.6021  liquid
  h1 -> h2                       68.49  1171.25   62.7    263.5     0.8645  liquid
  h2.drain -> drain-pump         11.12    81.13   93.9    393.2     1.2372  saturated liquid
  h2 -> mixer                    68.49  1121.25   90.9    381.7     1.2027  liquid
  drain-pump -> mixer.drains     11.12  1121.25   94.0    394.7     1.2381  liquid
  mixer -> h3                    79.61  1121.25   91.3    383.5     1.2077  liquid
  h3.drain -> h2.drains           7.59  210.045   97.3    407.8     1.2764  liquid
  h3 -> h4                       79.61  1071.25  118.8    499.5     1.5146  liquid
  h4.drain -> h3.drains           3.93      475  124.8    524.4     1.5791  liquid
  h4 -> deaerator                79.61  1021.25  146.9    619.6     1.8105  liquid
  deaerator -> feed-pump        100.00  1021.25  180.8    766.8     2.1474  saturated liquid
  feed-pump -> h6               100.00  17591.3  181.7    789.6     2.1563  liquid
  h6.drain -> deaerator.drains   15.63  2090.95  187.7    798.6     2.2142  liquid
  h6 -> h7                      100.00  17491.3  213.7    932.7     2.4589  liquid
  h7.drain -> h6.drains          10.55  4876.19  219.7    945.1     2.5147  liquid
  h7 -> boiler                  100.00  17391.3  262.4   1162.8     2.9066  liquid

Pressure losses
  part       in kPa  out kPa  points lost
  boiler    17391.3    16000        0.037
  hp          16000    15360        0.170
  t7           5027  4876.19        0.022
  reheater     5027  4574.57        0.316
  ip        4574.57  4483.08        0.076
  t6           2201  2090.95        0.017
  t5           1075  1021.25        0.014
  t4            500      475        0.011
  lp            500      490        0.057
  t3          221.1  210.045        0.009
  t2           85.4    81.13        0.008
  t1          27.15  25.7925        0.007
  h1        1221.25  1171.25        0.001
  h2        1171.25  1121.25        0.001
  h3        1121.25  1071.25        0.001
  h4        1071.25  1021.25        0.001
  h6        17591.3  17491.3        0.003
  h7        17491.3  17391.3        0.003

Energy, in kJ for each kg from the boiler
  fuel burned                2934.2
  heat into the steam        2611.5
  heat out at the condenser  1418.8
  turbine work               1216.6
  generator output           1198.4
  pump work                    24.0
  net electricity            1174.4

Overall efficiency, as described: 39.532% (heat rate 9106 kJ/kWh)
Overall efficiency, optimized: 40.023% (heat rate 8995 kJ/kWh)

What each additional heater is worth, with the pressures optimized again for each
  heaters  added      efficiency %  points gained  fuel saved %
        0                   35.412
        1  deaerator        37.752          2.341          6.20
        2  h7               38.730          0.978          2.53
        3  h2               39.314          0.584          1.49
        4  h6               39.620          0.305          0.77
        5  h3               39.812          0.193          0.48
        6  h1               39.933          0.121          0.30
        7  h4               40.023          0.090          0.22
