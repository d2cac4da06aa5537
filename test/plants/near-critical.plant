boiler b pressure=21MPa temperature=550C
stage t efficiency=88%
condenser c pressure=8kPa
pump p efficiency=80%
limit wetness=19%
b -> t -> c -> p -> b
