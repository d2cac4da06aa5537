boiler b pressure=70bar temperature=saturated efficiency=95%
stage hp exhaust=10bar efficiency=85%
tap t2 stage=hp pressure=exhaust fixed
reheater r temperature=260C
stage lp efficiency=85%
tap t1 stage=lp pressure=1.5bar fixed
condenser c pressure=0.08bar
pump p0 efficiency=80%
closed-heater h1 ttd=3K
pump d1 efficiency=70%
open-heater h2
pump p2 efficiency=80%
generator efficiency=98%
limit wetness=16%
b -> hp -> r -> lp -> c -> p0 -> h1 -> h2 -> p2 -> b
t2 -> h2.steam
t1 -> h1.steam
h1.drain -> d1 -> h2.drains
