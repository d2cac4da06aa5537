boiler b pressure=14MPa temperature=450C
stage s efficiency=85%
tap t stage=s pressure=3.5MPa
condenser c pressure=10kPa
pump p0 efficiency=80%
open-heater h
pump p1 efficiency=80%
limit wetness=20%
b -> s -> c -> p0 -> h -> p1 -> b
t -> h.steam
