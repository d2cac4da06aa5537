State at each connection, as described
  connection    flow %  p kPa    T C  h kJ/kg  s kJ/kg.K  phase
  b -> turbine  100.00  15000  600.0   3583.3     6.6797  superheated
  turbine -> c  100.00     10   45.8   2311.0     7.2932  wet, x = 0.8859
  c -> p        100.00     10   45.8    191.8     0.6492  saturated liquid
  p -> b        100.00  15900   46.5    210.7     0.6579  liquid

Pressure losses
  part     in kPa  out kPa
  b         15900    15000
  turbine   15000    14400

Energy, in kJ for each kg from the boiler
  fuel burned                3372.6
  heat into the steam        3372.6
  heat out at the condenser  2119.2
  turbine work               1272.3
  generator output           1272.3
  pump work                    18.9
  net electricity            1253.5

Overall efficiency, as described: 37.166% (heat rate 9686 kJ/kWh)
