import random
import ./helpers { as_described, best_of, example, plant_of }
import ./model
import ./samples { tables }
import ./trains { Cylinder, Extraction, Heater, Station }

fn edited(before: Str, after: Str) -> Plant { plant_of(samples.textbook.replace(before, after)) }

// A higher reheat pressure would be more efficient, but would make the last exhaust wetter.
fn held_by_wetness() -> Plant {
  text = samples.text("pumped-drain.plant").replace("=4MPa", "=2MPa").replace("12%", "8%")
  plant_of(text)
}

// The best efficiency of a plant with two free pressures, from trying every pair on a grid.
fn best_on_grid(plant: Plant) -> F64 {
  [upper, lower] = plant.free_levels() else panic("the plant has two taps")
  var pressures = plant.described_pressures(), best = 0.0
  for i in 0..34 {
    for j in 0..i {
      pressures[upper] = 11.0 * 1.24.powi(i)
      pressures[lower] = 11.0 * 1.24.powi(j)
      trial = balance.solve(plant, tables, pressures) catch _ { continue }
      best = max(best, trial.efficiency)
    }
  }

  best
}

test "no pair of pressures on a grid does better, for any two heaters" {
  plant = trains.plant_with([each(Heater.all), each(Heater.all)])
  expect 0.3 < best_on_grid(plant) <= best_of(plant).efficiency
}

test "nor does one with reheat, whether or not the wetness limit gets in the way" {
  plant = match each(0..3) {
    0 => example("reheat")
    1 => example("pumped-drain")
    else => held_by_wetness()
  }

  expect 0.4 < best_on_grid(plant) <= best_of(plant).efficiency
}

// The usual rule of thumb is that the best heaters share the rise in temperature equally, with the
// boiler taking one more share.
test "open heaters end up about evenly spaced in temperature" {
  plant = trains.plant_with([:open, :open, :open])
  boiling = best_of(plant).pressures.filter_map(pressure => tables.saturation.at(pressure))
  share = (boiling[0].liquid.temperature - boiling[4].liquid.temperature) / 4.0
  for at in 0..4 {
    rise = boiling[at].liquid.temperature - boiling[at + 1].liquid.temperature
    expect rise.is_near(share, 0.25 * share)
  }
}

test "a poor first guess ends at the same pressures as a good one" {
  poor = edited("=2MPa", each("=5MPa", "=701kPa"))
  expect best_of(poor).pressures == [8000.0, 1239.0, 700.0, 180.5, 8.0]
}

test "a fixed tap stays where it is" {
  best = best_of(edited("=2MPa", "=2.00001MPa fixed"))
  expect best.pressures[1] == 2000.01 and best.pressures[3] != 300.0
}

fn restraints_of(plant: Plant) -> List<Text> {
  restraints(plant, tables, best_of(plant), plant.free_levels()).map(restraint => {
    "{plant.levels[restraint.level].label} {restraint.is_upward}: {restraint.reason.message()}"
  })
}

test "a pressure that's held back by a rule says which" {
  expect restraints_of(example("reheat")).is_empty()
  expect restraints_of(held_by_wetness())
    == ["hp exhaust true: the exhaust of lp would be 8.01% wet, and the limit is 8.00%"]
}

test "a search that runs into the edge of the tables stops there, and names the state" {
  short = samples.example_tables.isobars_where(pressure => pressure >= 200.0).read()
  plant = example("reheat")
  best = best_of(plant, short)
  expect best.pressures[3] == 200.0
  expect restraints(plant, short, best, plant.free_levels())
      .map(restraint => restraint.reason.message())
    == ["outside the tables: lp-tap -> deaerator.steam at 199.6 kPa and s = 7.7585 kJ/kg.K"]
}

fn cascading(number: Int, stage: Int, pressure: F64?, ttd: F64) -> Extraction {
  Extraction { number, stage, pressure, ttd, heater: :drains_back }
}

// Raising either pressure alone would make t2's bleed negative, so t1 has to make way.
test "the search follows the edge where a bleed is zero" {
  station = Station {
    pressure: 10_500.0,
    temperature: 520.0,
    stages: [
      Cylinder { exhaust: 6000.0, efficiency: 90.0, reheat: 520.0 },
      Cylinder { exhaust: 64.0, efficiency: 85.0, reheat: 520.0 },
      Cylinder { exhaust: 11.0, efficiency: 90.0 },
    ],
    bleeds: [
      Extraction { ..cascading(0, 0, none, 2.0), is_fixed: true },
      cascading(1, 1, 600.0, 3.0),
      Extraction { ..cascading(2, 1, 170.0, 4.0), is_fixed: true, dca: 2.0 },
      cascading(3, 1, none, 7.0),
    ],
  }

  by_hand = station.with_free_pressures(name => if name == "t1" { 520.0 } else { 104.0 })
  expect best_of(station.plant()).efficiency >= as_described(by_hand.plant()).efficiency
}

// Both exhausts decide how wet the last one is, so they have to move by different amounts at once.
test "the search follows the edge where the exhaust is at its wetness limit" {
  station = Station {
    pressure: 22_800.0,
    temperature: 619.0,
    max_wetness: 13.0,
    stages: [
      Cylinder { exhaust: 5436.0, efficiency: 89.0 },
      Cylinder { exhaust: 3480.0, efficiency: 93.0 },
      Cylinder { exhaust: 5.0, efficiency: 75.0 },
    ],
    bleeds: [
      Extraction { ..cascading(0, 0, none, 12.0), dca: 8.0 },
      cascading(1, 1, none, 5.0),
      cascading(2, 2, 449.0, 12.0),
      Extraction { ..cascading(3, 2, 39.0, 7.0), is_fixed: true, dca: 21.0 },
    ],
  }

  by_hand = station.with_free_pressures(name => match name {
    "s0" => 5700.0
    "s1" => 2310.0
    else => 400.0
  })

  expect best_of(station.plant()).efficiency >= as_described(by_hand.plant()).efficiency
}

// A station whose search is likely to meet a rule. Its wetness limit is barely met, and its drains
// all run back, which can leave a lower heater with no need of steam.
fn hemmed_in(take drawn: Station) -> Plant {
  var station = drawn
  for edit bleed in station.bleeds { bleed.heater = :drains_back }
  wettest = model.by_hand(station).wetness.max_by(wetness => wetness) else panic("it has a stage")
  station.max_wetness = (100.0 * wettest + 0.2).ceil()
  station.plant()
}

// The best efficiency that's reached from `start` by random steps in all free pressures at once.
fn best_by_chance(plant: Plant, start: Balance) -> F64 {
  var rng = random.new(1), best = copy start
  for _ in 0..1500 {
    size = 0.3 * 0.01.pow(rng.float())
    var pressures = copy best.pressures
    for level in plant.free_levels() {
      pressures[level] *= (size * (2.0 * rng.float() - 1.0)).exp()
    }

    trial = balance.solve(plant, tables, pressures) catch _ { continue }
    if trial.efficiency > best.efficiency { best = trial }
  }

  best.efficiency
}

// Random steps have more digits to play with than the search does, so they may gain 0.02 points.
test "where a rule holds the search back, no direction leads to a better design" {
  set_time_limit(120s)
  var held_back = 0
  first = 600 * each(0..4)
  has_losses = each(false, true)
  for seed in first..first + 600 {
    plant = hemmed_in(
      if has_losses { trains.draw_with_losses(u64(seed), 4) } else { trains.draw(u64(seed), 4) }
    )
    best = best_of(plant) catch Rejection(_) { continue }
    if restraints(plant, tables, best, plant.free_levels()).is_empty() { continue }
    expect best_by_chance(plant, best) - best.efficiency < 0.0002
    held_back += 1
  }

  expect held_back >= 50
}

// The search should end against this rule, with nothing left for random steps to gain.
fn expect_best_against(rule: Str, station: Station) {
  plant = station.plant()
  best = best_of(plant)
  expect restraints(plant, tables, best, plant.free_levels())
    .any(held => held.reason.message().contains(rule))
  expect best_by_chance(plant, best) - best.efficiency < 0.00002
}

// With amounts lost in their bleed lines, t2 and t3 keep their heaters level only by unequal steps.
test "the search follows the edge where a loss would make a drain run uphill" {
  expect_best_against("h2.drain -> h3.drains can't drain", Station {
    pressure: 4400.0,
    temperature: none,
    stages: [
      Cylinder {
        exhaust: 1638.0,
        efficiency: 86.0,
        reheat: 571.0,
        reheat_loss: :kilopascals(108.0),
      },
      Cylinder { exhaust: 533.0, efficiency: 97.0 },
      Cylinder { exhaust: 11.0, efficiency: 81.0 },
    ],
    bleeds: [
      Extraction { ..cascading(1, 1, 690.0, 2.0), heater: :pumped_forward },
      Extraction { ..cascading(2, 1, none, 6.0), dca: 17.0, tap_loss: :kilopascals(128.0) },
      Extraction { ..cascading(3, 2, 92.0, 12.0), dca: 7.0, tap_loss: :kilopascals(29.0) },
    ],
  })
}

// The same goes for an exhaust and the tap that's just past the next stage's valves.
test "the search follows the edge where a tap is at its stage's throttled inlet" {
  expect_best_against("s1 inlet after losses", Station {
    pressure: 16_800.0,
    temperature: 574.0,
    stages: [
      Cylinder { exhaust: 3556.0, efficiency: 93.0, reheat: 574.0 },
      Cylinder { exhaust: 89.0, efficiency: 99.0, reheat: 584.0, valve_loss: :kilopascals(2112.0) },
      Cylinder { exhaust: 7.0, efficiency: 98.0 },
    ],
    bleeds: [
      Extraction {
        ..cascading(0, 0, none, 12.0),
        heater: :drains_to_condenser,
        tap_loss: :percent(58.0),
      },
      Extraction {
        ..cascading(1, 1, 202.0, 9.0),
        heater: :pumped_forward,
        dca: 9.0,
        tap_loss: :percent(56.0),
      },
      Extraction { ..cascading(2, 1, none, 11.0), dca: 0.0 },
      cascading(3, 2, 15.0, 2.0),
    ],
  })
}
