Bleed pressures
  tap    heater  described kPa  bleed %  optimized kPa  bleed %
  bleed  heater           3000    25.76            826    18.70

State at each connection, optimized
  connection             flow %  p kPa    T C  h kJ/kg  s kJ/kg.K  phase
  boiler -> turbine      100.00   8000  600.0   3642.4     7.0221  superheated
  bleed -> heater.steam   18.70    826  298.6   3052.3     7.2122  superheated
  turbine -> condenser    81.30     10   45.8   2437.2     7.6889  wet, x = 0.9387
  condenser -> pump1      81.30     10   45.8    191.8     0.6492  saturated liquid
  pump1 -> heater         81.30    826   45.9    192.8     0.6498  liquid
  heater -> pump2        100.00    826  171.9    727.6     2.0600  saturated liquid
  pump2 -> boiler        100.00   8000  172.3    737.6     2.0645  liquid

Energy, in kJ for each kg from the boiler
  fuel burned                2904.9
  heat into the steam        2904.9
  heat out at the condenser  1825.5
  turbine work               1090.2
  generator output           1090.2
  pump work                    10.9
  net electricity            1079.4

Overall efficiency, as described: 36.528% (heat rate 9855 kJ/kWh)
Overall efficiency, optimized: 37.157% (heat rate 9689 kJ/kWh)
Overall efficiency, before rounding: 37.157% (heat rate 9689 kJ/kWh)

What each additional heater is worth, with the pressures optimized again for each
  heaters  added   efficiency %  points gained  fuel saved %
        0                34.738
        1  heater        37.157          2.419          6.51
