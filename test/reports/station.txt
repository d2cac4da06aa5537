Bleed pressures
  tap  heater     described kPa  bleed %  optimized kPa  bleed %
  t7   h7                  4000     4.08           4423     9.32
  t6   h6                  3000     3.48           2099     5.08
  t5   deaerator           2000     9.51           1042     4.72
  t4   h4                   500     1.24            500     4.04  fixed
  t3   h3                   400     2.33          221.1     3.83
  t2   h2                   250     3.82          83.89     3.65
  t1   h1                   100     7.58          26.24     3.35
  t7 can't go higher: the exhaust of lp would be 10.01% wet, and the limit is 10.00%

State at each connection, optimized
  connection                    flow %  p kPa    T C  h kJ/kg  s kJ/kg.K  phase
  boiler -> hp                  100.00  16000  540.0   3412.3     6.4494  superheated
  t7 -> h7.steam                  9.32   4423  352.4   3089.4     6.5349  superheated
  hp -> reheater                 90.68   4423  352.4   3089.4     6.5349  superheated
  reheater -> ip                 90.68   4423  540.0   3533.2     7.1569  superheated
  t6 -> h6.steam                  5.08   2099  426.4   3304.8     7.1897  superheated
  t5 -> deaerator.steam           4.72   1042  333.4   3122.0     7.2251  superheated
  t4 -> h4.steam                  4.04    500  249.1   2959.2     7.2688  superheated
  ip -> lp                       76.83    500  249.1   2959.2     7.2688  superheated
  t3 -> h3.steam                  3.83  221.1  168.0   2804.7     7.3170  superheated
  t2 -> h2.steam                  3.65  83.89   94.8   2654.0     7.3819  wet, x = 0.9942
  t1 -> h1.steam                  3.35  26.24   66.1   2497.5     7.4544  wet, x = 0.9480
  lp -> condenser                66.00      6   36.2   2325.2     7.5483  wet, x = 0.9000
  condenser -> condensate-pump   69.35      6   36.2    151.5     0.5209  saturated liquid
  condensate-pump -> h1          69.35   1042   36.2    152.8     0.5217  liquid
  h1.drain -> condenser.drains    3.35  26.24   42.2    176.8     0.6019  liquid
  h1 -> h2                       69.35   1042   63.1    265.0     0.8694  liquid
  h2.drain -> drain-pump         11.52  83.89   94.8    397.1     1.2476  saturated liquid
  h2 -> mixer                    69.35   1042   91.8    385.5     1.2132  liquid
  drain-pump -> mixer.drains     11.52   1042   94.9    398.4     1.2485  liquid
  mixer -> h3                    80.87   1042   92.2    387.3     1.2182  liquid
  h3.drain -> h2.drains           7.87  221.1   98.2    411.7     1.2868  liquid
  h3 -> h4                       80.87   1042  120.4    506.5     1.5324  liquid
  h4.drain -> h3.drains           4.04    500  126.4    531.4     1.5966  liquid
  h4 -> deaerator                80.87   1042  148.8    627.9     1.8301  liquid
  deaerator -> feed-pump        100.00   1042  181.7    770.8     2.1560  saturated liquid
  feed-pump -> h6               100.00  16000  182.5    791.4     2.1641  liquid
  h6.drain -> deaerator.drains   14.40   2099  188.5    802.1     2.2219  liquid
  h6 -> h7                      100.00  16000  213.9    931.8     2.4607  liquid
  h7.drain -> h6.drains           9.32   4423  219.9    945.5     2.5165  liquid
  h7 -> boiler                  100.00  16000  256.4   1131.7     2.8518  liquid

Energy, in kJ for each kg from the boiler
  fuel burned                3014.7
  heat into the steam        2683.1
  heat out at the condenser  1435.5
  turbine work               1269.2
  generator output           1250.2
  pump work                    21.7
  net electricity            1228.5

Overall efficiency, as described: 40.351% (heat rate 8922 kJ/kWh)
Overall efficiency, optimized: 40.751% (heat rate 8834 kJ/kWh)

What each additional heater is worth, with the pressures optimized again for each
  heaters  added      efficiency %  points gained  fuel saved %
        0                   35.958
        1  deaerator        38.436          2.478          6.45
        2  h7               39.442          1.006          2.55
        3  h2               40.041          0.599          1.49
        4  h6               40.342          0.301          0.75
        5  h3               40.540          0.198          0.49
        6  h1               40.663          0.124          0.30
        7  h4               40.751          0.088          0.22
