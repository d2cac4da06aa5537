boiler b pressure=24MPa temperature=540C
stage hp exhaust=5.4MPa efficiency=91% loss=8%
stage ip exhaust=300kPa efficiency=82%
stage lp efficiency=90% loss=10%
tap t1 stage=ip pressure=1.2MPa
tap t2 stage=ip pressure=exhaust
tap t3 stage=lp pressure=80kPa
condenser c pressure=15kPa
pump p0 efficiency=80%
open-heater h3
pump p3 efficiency=80%
closed-heater h2 ttd=0K dca=0K
closed-heater h1 ttd=2K
limit wetness=19%
b -> hp -> ip -> lp -> c -> p0 -> h3 -> p3 -> h2 -> h1 -> b
t1 -> h1.steam
t2 -> h2.steam
t3 -> h3.steam
h1.drain -> h2.drains
h2.drain -> h3.drains
