# The station of station.plant, with ordinary losses in its valves, pipes and heaters.
boiler         boiler     pressure=16MPa temperature=540C efficiency=89% loss=8%
stage          hp         exhaust=4MPa efficiency=86% loss=4%
tap            t7         stage=hp pressure=exhaust loss=3%
reheater       reheater   temperature=540C loss=9%
stage          ip         exhaust=0.5MPa efficiency=91% loss=2%
tap            t6         stage=ip pressure=3MPa loss=5%
tap            t5         stage=ip pressure=2MPa loss=5%
tap            t4         stage=ip pressure=exhaust fixed loss=5%   # the crossover can't be moved
stage          lp         efficiency=88% loss=2%
tap            t3         stage=lp pressure=400kPa loss=5%
tap            t2         stage=lp pressure=250kPa loss=5%
tap            t1         stage=lp pressure=100kPa loss=5%
condenser      condenser  pressure=6kPa

pump           condensate-pump  efficiency=80%
closed-heater  h1         ttd=3K dca=6K loss=0.5bar
closed-heater  h2         ttd=3K loss=0.5bar
pump           drain-pump efficiency=75%
mixer          mixer
closed-heater  h3         ttd=3K dca=6K loss=0.5bar
closed-heater  h4         ttd=3K dca=6K loss=0.5bar
open-heater    deaerator
pump           feed-pump  efficiency=82%
closed-heater  h6         ttd=1K dca=6K loss=1bar
closed-heater  h7         ttd=0K dca=6K loss=1bar

generator efficiency=98.5%
limit wetness=10%

boiler -> hp -> reheater -> ip -> lp -> condenser
condenser -> condensate-pump -> h1 -> h2 -> mixer -> h3 -> h4 -> deaerator
deaerator -> feed-pump -> h6 -> h7 -> boiler

t1 -> h1.steam
t2 -> h2.steam
t3 -> h3.steam
t4 -> h4.steam
t5 -> deaerator.steam
t6 -> h6.steam
t7 -> h7.steam

h7.drain -> h6.drains
h6.drain -> deaerator.drains
h4.drain -> h3.drains
h3.drain -> h2.drains
h2.drain -> drain-pump -> mixer.drains
h1.drain -> condenser.drains
