Bleed pressures
  tap  heater  described kPa  bleed %  optimized kPa  bleed %
  t2   h2               2000    18.15           1902    14.27
  t1   h1                100     8.05          230.5    11.73

State at each connection, optimized
  connection             flow %  p kPa    T C  h kJ/kg  s kJ/kg.K  phase
  b -> s                 100.00   8000  500.0   3399.4     6.7264  superheated
  t2 -> h2.steam          14.27   1902  310.2   3049.9     6.8346  superheated
  t1 -> h1.steam          11.73  230.5  124.8   2696.3     7.0382  wet, x = 0.9925
  s -> c                  74.00      8   41.5   2298.3     7.3439  wet, x = 0.8843
  c -> p0                 74.00      8   41.5    173.8     0.5925  saturated liquid
  p0 -> h1                74.00  230.5   41.5    174.1     0.5927  liquid
  h1 -> p1               100.00  230.5  124.8    524.1     1.5790  saturated liquid
  p1 -> h2               100.00   8000  125.3    534.4     1.5842  liquid
  h2.drain -> h1.drains   14.27   1902  131.3    553.5     1.6478  liquid
  h2 -> b                100.00   8000  206.9    890.7     2.3955  liquid

Energy, in kJ for each kg from the boiler
  fuel burned                2508.6
  heat into the steam        2508.6
  heat out at the condenser  1572.0
  turbine work                947.1
  generator output            947.1
  pump work                    10.5
  net electricity             936.6

Overall efficiency, as described: 37.219% (heat rate 9673 kJ/kWh)
Overall efficiency, optimized: 37.335% (heat rate 9642 kJ/kWh)

What each additional heater is worth, with the pressures optimized again for each
  heaters  added  efficiency %  points gained  fuel saved %
        0               33.931
        1  h2           36.290          2.359          6.50
        2  h1           37.335          1.044          2.80
  with only h2, t2 can't go lower: outside the tables: t2 -> h2.steam at 998 kPa and s = 6.7264 kJ/kg.K
  with only h1, t1 can't go higher: outside the tables: t1 -> h1.steam at 273.2 kPa and h = 2720.7 kJ/kg
