boiler b pressure=8MPa temperature=500C
stage s efficiency=85%
tap t2 stage=s pressure=2MPa
tap t1 stage=s pressure=100kPa
condenser c pressure=8kPa
pump p0 efficiency=80%
open-heater h1
pump p1 efficiency=80%
closed-heater h2 ttd=3K dca=6K
limit wetness=15%
b -> s -> c -> p0 -> h1 -> p1 -> h2 -> b
t1 -> h1.steam
t2 -> h2.steam
h2.drain -> h1.drains
