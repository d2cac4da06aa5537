Bleed pressures
  tap  heater     described kPa  bleed %  optimized kPa  bleed %
  t7   h7                  4000     4.08           4419     9.28
  t6   h6                  3000     3.48           2107     5.08
  t5   deaerator           2000     9.51           1047     4.76
  t4   h4                   500     1.24            500     4.04  fixed
  t3   h3                   400     2.33          221.1     3.82
  t2   h2                   250     3.82          83.91     3.65
  t1   h1                   100     7.58          26.25     3.35
  t7 can't go higher: the exhaust of lp would be 10.01% wet, and the limit is 10.00%

State at each connection, optimized
  connection                    flow %  p kPa    T C  h kJ/kg  s kJ/kg.K  phase
  boiler -> hp                  100.00  16000  540.0   3411.7     6.4485  superheated
  t7 -> h7.steam                  9.28   4419  352.3   3088.5     6.5343  superheated
  hp -> reheater                 90.72   4419  352.3   3088.5     6.5343  superheated
  reheater -> ip                 90.72   4419  540.0   3533.0     7.1570  superheated
  t6 -> h6.steam                  5.08   2107  427.1   3305.9     7.1895  superheated
  t5 -> deaerator.steam           4.76   1047  334.1   3123.2     7.2248  superheated
  t4 -> h4.steam                  4.04    500  249.1   2959.2     7.2688  superheated
  ip -> lp                       76.84    500  249.1   2959.2     7.2688  superheated
  t3 -> h3.steam                  3.82  221.1  168.2   2804.7     7.3172  superheated
  t2 -> h2.steam                  3.65  83.91   94.8   2654.0     7.3819  wet, x = 0.9942
  t1 -> h1.steam                  3.35  26.25   66.1   2497.6     7.4544  wet, x = 0.9480
  lp -> condenser                66.01      6   36.2   2325.2     7.5483  wet, x = 0.9000
  condenser -> condensate-pump   69.37      6   36.2    151.5     0.5209  saturated liquid
  condensate-pump -> h1          69.37   1047   36.2    152.8     0.5217  liquid
  h1.drain -> condenser.drains    3.35  26.25   42.2    176.8     0.6019  liquid
  h1 -> h2                       69.37   1047   63.1    265.0     0.8695  liquid
  h2.drain -> drain-pump         11.52  83.91   94.8    397.1     1.2476  saturated liquid
  h2 -> mixer                    69.37   1047   91.8    385.5     1.2132  liquid
  drain-pump -> mixer.drains     11.52   1047   94.9    398.4     1.2485  liquid
  mixer -> h3                    80.89   1047   92.2    387.3     1.2183  liquid
  h3.drain -> h2.drains           7.87  221.1   98.2    411.7     1.2869  liquid
  h3 -> h4                       80.89   1047  120.4    506.5     1.5324  liquid
  h4.drain -> h3.drains           4.04    500  126.4    531.4     1.5966  liquid
  h4 -> deaerator                80.89   1047  148.8    627.9     1.8301  liquid
  deaerator -> feed-pump        100.00   1047  181.9    771.7     2.1580  saturated liquid
  feed-pump -> h6               100.00  16000  182.8    792.3     2.1661  liquid
  h6.drain -> deaerator.drains   14.36   2107  188.8    803.1     2.2239  liquid
  h6 -> h7                      100.00  16000  214.1    932.7     2.4626  liquid
  h7.drain -> h6.drains           9.28   4419  220.1    946.4     2.5183  liquid
  h7 -> boiler                  100.00  16000  256.3   1131.5     2.8513  liquid

Energy, in kJ for each kg from the boiler
  fuel burned                3015.1
  heat into the steam        2683.4
  heat out at the condenser  1435.7
  turbine work               1269.4
  generator output           1250.3
  pump work                    21.7
  net electricity            1228.6

Overall efficiency, as described: 40.350% (heat rate 8922 kJ/kWh)
Overall efficiency, optimized: 40.750% (heat rate 8834 kJ/kWh)

What each additional heater is worth, with the pressures optimized again for each
  heaters  added      efficiency %  points gained  fuel saved %
        0                   35.958
        1  deaerator        38.435          2.477          6.45
        2  h7               39.441          1.006          2.55
        3  h2               40.040          0.598          1.49
        4  h6               40.341          0.301          0.75
        5  h3               40.539          0.198          0.49
        6  h1               40.662          0.124          0.30
        7  h4               40.750          0.088          0.22
