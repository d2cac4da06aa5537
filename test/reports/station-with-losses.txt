Bleed pressures
  tap  heater     described kPa  bleed %  optimized kPa  bleed %
  t7   h7                  4000     4.26           5031    10.62
  t6   h6                  3000     3.33           2187     5.07
  t5   deaerator           2000     9.24           1067     4.71
  t4   h4                   500     1.21            500     3.93  fixed
  t3   h3                   400     2.27          221.2     3.66
  t2   h2                   250     3.75          85.43     3.53
  t1   h1                   100     7.37          27.16     3.25
  t7 can't go higher: the exhaust of lp would be 10.01% wet, and the limit is 10.00%

State at each connection, optimized
  connection                    flow %    p kPa    T C  h kJ/kg  s kJ/kg.K  phase
  boiler -> hp                  100.00    16000  540.0   3412.3     6.4494  superheated
  t7 -> h7.steam                 10.62     5031  372.4   3126.8     6.5393  superheated
  hp -> reheater                 89.38     5031  372.4   3126.8     6.5393  superheated
  reheater -> ip                 89.38  4578.21  540.0   3531.7     7.1395  superheated
  t6 -> h6.steam                  5.07     2187  429.8   3311.0     7.1800  superheated
  t5 -> deaerator.steam           4.71     1067  334.2   3123.2     7.2162  superheated
  t4 -> h4.steam                  3.93      500  247.2   2955.4     7.2613  superheated
  ip -> lp                       75.67      500  247.2   2955.4     7.2613  superheated
  t3 -> h3.steam                  3.66    221.2  168.2   2804.9     7.3175  superheated
  t2 -> h2.steam                  3.53    85.43   95.3   2656.7     7.3811  wet, x = 0.9950
  t1 -> h1.steam                  3.25    27.16   66.8   2501.9     7.4524  wet, x = 0.9493
  lp -> condenser                65.22        6   36.2   2325.2     7.5483  wet, x = 0.9000
  condenser -> condensate-pump   68.48        6   36.2    151.5     0.5209  saturated liquid
  condensate-pump -> h1          68.48  1213.65   36.2    153.0     0.5219  liquid
  h1.drain -> condenser.drains    3.25   25.802   42.2    176.9     0.6021  liquid
  h1 -> h2                       68.48  1163.65   62.7    263.5     0.8646  liquid
  h2.drain -> drain-pump         11.12  81.1585   93.9    393.3     1.2373  saturated liquid
  h2 -> mixer                    68.48  1113.65   90.9    381.8     1.2028  liquid
  drain-pump -> mixer.drains     11.12  1113.65   94.0    394.7     1.2382  liquid
  mixer -> h3                    79.60  1113.65   91.3    383.6     1.2078  liquid
  h3.drain -> h2.drains           7.59   210.14   97.3    407.9     1.2765  liquid
  h3 -> h4                       79.60  1063.65  118.8    499.6     1.5148  liquid
  h4.drain -> h3.drains           3.93      475  124.8    524.4     1.5793  liquid
  h4 -> deaerator                79.60  1013.65  146.9    619.6     1.8105  liquid
  deaerator -> feed-pump        100.00  1013.65  180.5    765.3     2.1442  saturated liquid
  feed-pump -> h6               100.00  17591.3  181.4    788.1     2.1531  liquid
  h6.drain -> deaerator.drains   15.69  2077.65  187.4    797.1     2.2110  liquid
  h6 -> h7                      100.00  17491.3  213.3    931.2     2.4559  liquid
  h7.drain -> h6.drains          10.62  4880.07  219.3    943.6     2.5116  liquid
  h7 -> boiler                  100.00  17391.3  262.4   1163.1     2.9070  liquid

Pressure losses
  part       in kPa  out kPa  points lost
  boiler    17391.3    16000        0.037
  hp          16000    15360        0.169
  t7           5031  4880.07        0.022
  reheater     5031  4578.21        0.315
  ip        4578.21  4486.65        0.075
  t6           2187  2077.65        0.017
  t5           1067  1013.65        0.014
  t4            500      475        0.011
  lp            500      490        0.057
  t3          221.2   210.14        0.009
  t2          85.43  81.1585        0.008
  t1          27.16   25.802        0.007
  h1        1213.65  1163.65        0.001
  h2        1163.65  1113.65        0.001
  h3        1113.65  1063.65        0.001
  h4        1063.65  1013.65        0.001
  h6        17591.3  17491.3        0.003
  h7        17491.3  17391.3        0.003

Energy, in kJ for each kg from the boiler
  fuel burned                2933.9
  heat into the steam        2611.1
  heat out at the condenser  1418.6
  turbine work               1216.6
  generator output           1198.3
  pump work                    24.0
  net electricity            1174.3

Overall efficiency, as described: 39.535% (heat rate 9106 kJ/kWh)
Overall efficiency, optimized: 40.026% (heat rate 8994 kJ/kWh)

What each additional heater is worth, with the pressures optimized again for each
  heaters  added      efficiency %  points gained  fuel saved %
        0                   35.414
        1  deaerator        37.754          2.340          6.20
        2  h7               38.733          0.979          2.53
        3  h2               39.316          0.583          1.48
        4  h6               39.622          0.306          0.77
        5  h3               39.815          0.193          0.48
        6  h1               39.936          0.121          0.30
        7  h4               40.026          0.090          0.22
