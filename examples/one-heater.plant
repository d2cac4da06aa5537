boiler boiler pressure=8MPa temperature=600C
stage turbine efficiency=85%
tap bleed stage=turbine pressure=3MPa
condenser condenser pressure=10kPa
pump pump1 efficiency=80%
open-heater heater
pump pump2 efficiency=80%
limit wetness=15%
boiler -> turbine -> condenser -> pump1 -> heater -> pump2 -> boiler
bleed -> heater.steam
