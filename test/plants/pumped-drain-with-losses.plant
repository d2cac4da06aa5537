boiler         boiler     pressure=15MPa temperature=600C loss=7%
stage          hp         exhaust=4MPa efficiency=100% loss=3%
tap            hp-tap     stage=hp pressure=exhaust fixed loss=4%
reheater       reheater   temperature=600C loss=400kPa
stage          lp         efficiency=100%
tap            lp-tap     stage=lp pressure=0.5MPa fixed loss=6%
condenser      condenser  pressure=10kPa
pump           pump1      efficiency=100%
open-heater    deaerator
pump           pump2      efficiency=100%
closed-heater  heater     ttd=0K loss=1.5bar
pump           pump3      efficiency=100%
mixer          mixer

limit wetness=10%

boiler -> hp -> reheater -> lp -> condenser
condenser -> pump1 -> deaerator -> pump2 -> heater -> mixer -> boiler
hp-tap -> heater.steam
lp-tap -> deaerator.steam
heater.drain -> pump3 -> mixer.drains
