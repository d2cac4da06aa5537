State at each connection, as described
  connection  flow %  p kPa    T C  h kJ/kg  s kJ/kg.K  phase
  b -> t      100.00  21000  550.0   3384.7     6.3055  superheated
  t -> c      100.00      8   41.5   2141.1     6.8445  wet, x = 0.8189
  c -> p      100.00      8   41.5    173.8     0.5925  saturated liquid
  p -> b      100.00  21000   42.8    200.3     0.6092  liquid

Energy, in kJ for each kg from the boiler
  fuel burned                3184.4
  heat into the steam        3184.4
  heat out at the condenser  1967.2
  turbine work               1243.7
  generator output           1243.7
  pump work                    26.4
  net electricity            1217.2

Overall efficiency, as described: 38.223% (heat rate 9418 kJ/kWh)
