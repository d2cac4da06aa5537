boiler b pressure=8MPa temperature=480C
stage hp exhaust=700kPa efficiency=88%
tap t2 stage=hp pressure=1400kPa
reheater r temperature=440C
stage lp efficiency=88%
tap t1 stage=lp pressure=180kPa
condenser c pressure=8kPa
pump p0 efficiency=80%
open-heater h1
pump p1 efficiency=80%
closed-heater h2 ttd=4K
limit wetness=12%
b -> hp -> r -> lp -> c -> p0 -> h1 -> p1 -> h2 -> b
t2 -> h2.steam
t1 -> h1.steam
h2.drain -> h1.drains
