State at each connection, as described
  connection    flow %  p kPa    T C  h kJ/kg  s kJ/kg.K  phase
  b -> s        100.00  14000  450.0   3167.0     6.1848  superheated
  t -> h.steam   31.76   3500  267.8   2884.1     6.2788  superheated
  s -> c         68.24     10   45.8   2138.9     6.7537  wet, x = 0.8140
  c -> p0        68.24     10   45.8    191.8     0.6492  saturated liquid
  p0 -> h        68.24   3500   46.0    196.2     0.6519  liquid
  h -> p1       100.00   3500  242.6   1049.8     2.7254  saturated liquid
  p1 -> b       100.00  14000  243.2   1066.0     2.7316  liquid

Energy, in kJ for each kg from the boiler
  fuel burned                2101.1
  heat into the steam        2101.1
  heat out at the condenser  1328.8
  turbine work                791.5
  generator output            791.5
  pump work                    19.2
  net electricity             772.3

Overall efficiency, as described: 36.758% (heat rate 9794 kJ/kWh)
