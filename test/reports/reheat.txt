Bleed pressures
  tap     heater     described kPa  bleed %  optimized kPa  bleed %
  hp-tap  heater              2000    15.20           1230    13.70
  lp-tap  deaerator            300     9.42          178.1     8.19

State at each connection, optimized
  connection                        flow %  p kPa    T C  h kJ/kg  s kJ/kg.K  phase
  boiler -> hp                      100.00   8000  480.0   3349.4     6.6607  superheated
  hp-tap -> heater.steam             13.70   1230  216.2   2855.0     6.6607  superheated
  hp -> reheater                     86.30    700  164.9   2742.5     6.6607  wet, x = 0.9902
  reheater -> lp                     86.30    700  440.0   3353.8     7.7585  superheated
  lp-tap -> deaerator.steam           8.19  178.1  248.4   2969.0     7.7585  superheated
  lp -> condenser                    78.11      8   41.5   2428.7     7.7585  wet, x = 0.9386
  condenser -> pump1                 78.11      8   41.5    173.8     0.5925  saturated liquid
  pump1 -> deaerator                 78.11  178.1   41.5    174.0     0.5925  liquid
  deaerator -> pump2                100.00  178.1  116.6    489.3     1.4908  saturated liquid
  pump2 -> heater                   100.00   8000  116.6    497.6     1.4908  liquid
  heater.drain -> deaerator.drains   13.70   1230  189.1    803.6     2.2271  saturated liquid
  heater -> boiler                  100.00   8000  181.7    778.6     2.1558  liquid

Energy, in kJ for each kg from the boiler
  fuel burned                3098.5
  heat into the steam        3098.5
  heat out at the condenser  1761.2
  turbine work               1345.7
  generator output           1345.7
  pump work                     8.4
  net electricity            1337.3

Overall efficiency, as described: 43.070% (heat rate 8358 kJ/kWh)
Overall efficiency, optimized: 43.159% (heat rate 8341 kJ/kWh)

What each additional heater is worth, with the pressures optimized again for each
  heaters  added      efficiency %  points gained  fuel saved %
        0                   40.330
        1  deaerator        42.304          1.974          4.67
        2  heater           43.159          0.855          1.98
