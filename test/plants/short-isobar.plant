boiler b pressure=12MPa temperature=550C
stage hp exhaust=2.2MPa efficiency=88%
reheater r temperature=600C loss=200kPa
stage lp efficiency=94%
tap t stage=lp pressure=500kPa fixed loss=5%
condenser c pressure=10kPa
pump p0 efficiency=80%
open-heater h
pump p1 efficiency=80%
limit wetness=12%
b -> hp -> r -> lp -> c -> p0 -> h -> p1 -> b
t -> h.steam
