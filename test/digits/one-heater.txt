Bleed pressures
  tap    heater  described kPa  bleed %  optimized kPa  bleed %
  bleed  heater           3000    25.75            791    18.47

State at each connection, optimized
  connection             flow %  p kPa    T C  h kJ/kg  s kJ/kg.K  phase
  boiler -> turbine      100.00   8000  600.0   3642.4     7.0221  superheated
  bleed -> heater.steam   18.47    791  294.0   3044.6     7.2172  superheated
  turbine -> condenser    81.53     10   45.8   2437.2     7.6889  wet, x = 0.9387
  condenser -> pump1      81.53     10   45.8    191.8     0.6492  saturated liquid
  pump1 -> heater         81.53    791   45.9    192.8     0.6498  liquid
  heater -> pump2        100.00    791  170.1    719.6     2.0422  saturated liquid
  pump2 -> boiler        100.00   8000  170.5    729.6     2.0468  liquid

Energy, in kJ for each kg from the boiler
  fuel burned                2912.8
  heat into the steam        2912.8
  heat out at the condenser  1830.6
  turbine work               1093.0
  generator output           1093.0
  pump work                    10.8
  net electricity            1082.2

Overall efficiency, as described: 36.527% (heat rate 9856 kJ/kWh)
Overall efficiency, optimized: 37.153% (heat rate 9690 kJ/kWh)
Overall efficiency, before rounding: 37.153% (heat rate 9690 kJ/kWh)

What each additional heater is worth, with the pressures optimized again for each
  heaters  added   efficiency %  points gained  fuel saved %
        0                34.738
        1  heater        37.153          2.416          6.50
