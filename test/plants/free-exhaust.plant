boiler         boiler     pressure=15MPa temperature=600C
stage          hp         exhaust=2.5MPa efficiency=100%
tap            hp-tap     stage=hp pressure=exhaust
reheater       reheater   temperature=600C
stage          lp         efficiency=100%
tap            lp-tap     stage=lp pressure=517.5kPa fixed
condenser      condenser  pressure=10kPa
pump           pump1      efficiency=100%
open-heater    deaerator
pump           pump2      efficiency=100%
closed-heater  heater     ttd=0K
pump           pump3      efficiency=100%
mixer          mixer

limit wetness=12%

boiler -> hp -> reheater -> lp -> condenser
condenser -> pump1 -> deaerator -> pump2 -> heater -> mixer -> boiler
hp-tap -> heater.steam
lp-tap -> deaerator.steam
heater.drain -> pump3 -> mixer.drains
