import ./helpers { example, mistake_in, plant_of }
import ./plant_file
import ./samples

test "each link has its pressure, and its flow in terms of the bleeds" {
  plant = example("pumped-drain")
  pressures = plant.described_pressures()
  expect plant.links.map(
    link => "{link.label}: {pressures[link.level]} {link.base_flow} {link.shares}"
  )
    == [
      "boiler -> hp: 15000 1 [0, 0]",
      "hp -> reheater: 4000 1 [-1, 0]",
      "reheater -> lp: 4000 1 [-1, 0]",
      "lp -> condenser: 10 1 [-1, -1]",
      "condenser -> pump1: 10 1 [-1, -1]",
      "pump1 -> deaerator: 500 1 [-1, -1]",
      "deaerator -> pump2: 500 1 [-1, 0]",
      "pump2 -> heater: 15000 1 [-1, 0]",
      "heater -> mixer: 15000 1 [-1, 0]",
      "mixer -> boiler: 15000 1 [0, 0]",
      "hp-tap -> heater.steam: 4000 0 [1, 0]",
      "lp-tap -> deaerator.steam: 500 0 [0, 1]",
      "heater.drain -> pump3: 4000 0 [1, 0]",
      "pump3 -> mixer.drains: 15000 0 [1, 0]",
    ]
}

// The pressure at each connection of the station, once these parts are given these losses.
fn station_pressures(losses: [(Str, Loss)], drain_pump_feeds: Str) -> Map<Text, F64> {
  var described = plant_file.read(
    samples.text("station.plant").replace("mixer.drains", "{drain_pump_feeds}.drains")
  )
  for (name, lost) in losses {
    for edit part in described.parts {
      if part.name == name { part.loss = lost }
    }
  }

  plant = Plant(described)
  Map.of(plant.links, link => (copy link.label, link.pressure(plant.described_pressures())))
}

test "a pump covers just the losses up to the next open heater or the boiler" {
  found = station_pressures(
    [
      ("boiler", :share(0.1)),
      ("h7", :amount(100.0)),
      ("h6", :share(0.01)),
      ("t5", :share(0.05)),
      ("h4", :amount(50.0)),
      ("h1", :amount(20.0)),
    ],
    "mixer",
  )
  expect found["boiler -> hp"] == 16_000.0
  expect found["h7 -> boiler"] == 17_777.8
  expect found["h6 -> h7"] == 17_877.8
  expect found["feed-pump -> h6"] == 18_058.4
  expect found["t5 -> deaerator.steam"] == 2000.0
  expect found["deaerator -> feed-pump"] == 1900.0 and found["h4 -> deaerator"] == 1900.0
  expect found["h1 -> h2"] == 1950.0
  expect found["condensate-pump -> h1"] == 1970.0
}

test "a drain pump delivers the pressure of the mixer or open heater that it feeds" {
  (part, pressure) = each(("mixer", 1950.0), ("deaerator", 1900.0))
  found = station_pressures(
    [("t5", :share(0.05)), ("h4", :amount(50.0)), ("h2", :amount(30.0)), ("t2", :share(0.04))],
    part,
  )
  expect found["h2.drain -> drain-pump"] == 240.0
  expect found["drain-pump -> {part}.drains"] == pressure
}

fn free_levels(text: Str) -> List<Text> {
  plant_of(text).levels.filter(level => level.is_free).map(level => level.label)
}

test "only the pressures of taps that aren't fixed are free" {
  pumped = samples.text("pumped-drain.plant")
  expect free_levels(samples.textbook) == ["hp-tap", "lp-tap"]
  expect free_levels(pumped) == ["hp exhaust", "lp-tap"]
  expect free_levels(pumped.replace("=exhaust", "=exhaust fixed")) == ["lp-tap"]
}

// What's wrong with the plant after this edit.
fn complaint(before: Str, after: Str) -> Text {
  mistake_in(() => plant_of(samples.text("pumped-drain.plant").replace(before, after)))
}

test "each exhaust has one pressure, and at most one tap" {
  expect complaint("exhaust=4MPa", "") == "4: exhaust= is missing"
  expect complaint("lp         efficiency", "lp exhaust=10kPa efficiency")
    == "7: leave out exhaust=, since the condenser sets it for the last stage"
  expect complaint("stage=lp pressure=0.5MPa", "stage=hp pressure=exhaust")
    == "8: hp already has a tap at its exhaust"
  expect complaint("pressure=0.5MPa", "pressure=exhaust")
    == "8: the last stage's exhaust is too cold to heat the condensate"
}

test "the check of the levels notices a tap or an exhaust at another's pressure" {
  plant = example("station")
  expect runs_down_turbine(plant.links, plant.units, plant.bleeds)

  var shifted = copy plant.links
  shifted[plant.bleeds[each(0..7)].link].level += each(-1, 1)
  expect not runs_down_turbine(shifted, plant.units, plant.bleeds)

  var level_stage = copy plant.links
  hp = plant.units[1]
  level_stage[hp.outlet].level = level_stage[hp.inlet].level
  expect not runs_down_turbine(level_stage, plant.units, plant.bleeds)
  expect not runs_down_turbine(plant.links, plant.units, plant.bleeds[1..])
}
