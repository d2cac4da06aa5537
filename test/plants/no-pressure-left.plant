boiler         boiler     pressure=8MPa temperature=480C
stage          hp         exhaust=0.7MPa efficiency=100%
tap            hp-tap     stage=hp pressure=2MPa
reheater       reheater   temperature=440C
stage          lp         efficiency=100%
tap            lp-tap     stage=lp pressure=0.3MPa loss=3bar
condenser      condenser  pressure=8kPa
pump           pump1      efficiency=100%
open-heater    deaerator
pump           pump2      efficiency=100%
closed-heater  heater     ttd=7.4K

limit wetness=12%

boiler -> hp -> reheater -> lp -> condenser
condenser -> pump1 -> deaerator -> pump2 -> heater -> boiler
hp-tap -> heater.steam
lp-tap -> deaerator.steam
heater.drain -> deaerator.drains
