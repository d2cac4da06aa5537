boiler b pressure=15MPa temperature=550C
stage hp exhaust=2MPa efficiency=88%
tap t stage=hp pressure=exhaust
reheater r temperature=550C
stage lp efficiency=92%
condenser c pressure=8kPa
pump p0 efficiency=80%
open-heater h
pump p1 efficiency=80%
limit wetness=15%
b -> hp -> r -> lp -> c -> p0 -> h -> p1 -> b
t -> h.steam
