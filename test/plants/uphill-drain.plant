boiler b pressure=8MPa temperature=500C
stage turbine efficiency=85%
tap high stage=turbine pressure=520kPa loss=5%
tap low stage=turbine pressure=500kPa
condenser c pressure=10kPa
pump p efficiency=80%
closed-heater h1 ttd=8K
closed-heater h2 ttd=0K
limit wetness=15%
b -> turbine -> c -> p -> h1 -> h2 -> b
high -> h2.steam
low -> h1.steam
h2.drain -> h1.drains
h1.drain -> c.drains
