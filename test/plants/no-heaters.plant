boiler b pressure=15MPa temperature=600C loss=0.9MPa
stage turbine efficiency=87% loss=4%
condenser c pressure=10kPa
pump p efficiency=85%
limit wetness=15%
b -> turbine -> c -> p -> b
