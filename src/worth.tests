import ./helpers { as_described, best_of, plant_of }
import ./model
import ./rejection { Rejection }
import ./samples { tables }
import ./trains { Extraction, Station }

fn efficiencies(plant: Plant) -> List<F64> {
  study(plant, tables, best_of(plant)).rows.map(row => {
    row.outcome.efficiency() else panic("each of these has an acceptable design")
  })
}

test "each row is what a plant described with that many heaters would reach" {
  found = efficiencies(trains.plant_with([:open, :open, :open]))
  for count in 0..=3 {
    expect found[count].is_near(
      best_of(trains.plant_with(List.filled(count, :open))).efficiency,
      1e-6,
    )
  }

  // Each heater gains something, and less than the one before.
  expect found[1] - found[0] > found[2] - found[1] > found[3] - found[2] > 0.0
}

test "the heater that gains the most is added first" {
  plant = trains.plant_with([:drains_to_condenser, :open, :drains_to_condenser])
  expect study(plant, tables, best_of(plant)).rows[1].heaters == ["h1"]
}

test "a better reheat pressure isn't put down to a heater" {
  text = samples.text("pumped-drain.plant")
  from_low = efficiencies(plant_of(text.replace("=4MPa", "=1MPa")))
  from_high = efficiencies(plant_of(text))
  for count in 0..=2 { expect from_low[count].is_near(from_high[count], 1e-6) }
}

// Without the open heater, the top heater's drain is more than the bottom one can take.
test "a smaller plant that's rejected at the whole plant's pressures is moved until it's acceptable" {
  plant = trains.plant_with([:drains_back, :open, :open, :open, :drains_back])
  described = as_described(plant)
  smaller = removal.with_only(plant, ["h0", "h4"])
  expect as_described(smaller) fails :negative_flow(_, _)
  expect best_with(plant, tables, described, ["h0", "h4"]).outcome.cycle is some(found)
    and found.best.efficiency.is_near(
      best_of(trains.plant_with([:drains_back, :drains_back])).efficiency,
      1e-6,
    )
}

// The pressures at the connections that leave these parts, in each row that has them.
fn pressures_in_rows(text: Str, names: [Str]) -> List<Text> {
  plant = plant_of(text)
  study(plant, tables, best_of(plant)).rows.map(row => {
    cycle = row.outcome.cycle else return "rejected"
    links =
      names.filter_map(name => cycle.plant.design().pipes.find_where(pipe => pipe.from == name))
    links.map(link => "{cycle.best.streams.states[link].pressure}").join(" ")
  })
}

test "a fixed tap inside a stage stays where it is in every row, as do the ends and the exhaust" {
  text = samples.textbook.replace("=0.3MPa", "=0.6MPa fixed")
  expect pressures_in_rows(text, ["boiler", "hp", "lp-tap", "condenser"])
    == ["8000 700 8", "8000 700 600 8", "8000 700 600 8"]
}

test "a fixed exhaust stays where it is, even in the rows that don't have its tap" {
  text = samples.text("pumped-drain.plant").replace("=exhaust", "=exhaust fixed")
  expect pressures_in_rows(text, ["hp"]) == ["4000", "4000", "4000"]
}

// The station with only these heaters, as NOTES.md describes it.
fn with_heaters(station: Station, kept: [Text]) -> Station {
  var smaller = Station { ..station, bleeds: [] }
  for bleed in station.bleeds.reversed() {
    if kept.has("h{bleed.number}") {
      smaller.bleeds.insert(0, bleed)
    } else if bleed.heater is :open {
      if smaller.bleeds.find_where(other => other.heater is :open) is some(before) {
        smaller.bleeds[before].pump_efficiency = bleed.pump_efficiency
      } else {
        smaller.pump_efficiency = bleed.pump_efficiency
      }
    }
  }

  smaller
}

fn pressure_after(cycle: Cycle, name: Str) -> F64 {
  cycle.best.streams.states[cycle.plant.layout.wired.leaving(name, :main)].pressure
}

// Only a station that's rejected as it's written may go without a design.
fn expect_rejected(station: Station) { expect as_described(station.plant()) fails Rejection(_) }

test "each row of any station's table has the model's answer for just those heaters" (seed: u64) {
  set_time_limit(120s)
  station = trains.draw_either(seed, 3)
  plant = station.plant()
  best = best_of(plant) catch Rejection(_) { return }
  found = study(plant, tables, best)
  added = found.rows[found.rows.size - 1].heaters
  expect added.sorted() == station.bleeds.map(bleed => "h{bleed.number}")
  expect found.rows.size == added.size + 1

  for count, row in found.rows {
    expect row.heaters == added[..count]
    cycle = row.outcome.cycle else {
      expect_rejected(with_heaters(station, added[..count]))
      continue
    }

    // The model takes only the free pressures from the row, and all the rest from the station.
    moved = station.with_free_pressures(name => {
      is_there = cycle.plant.design().parts.any(part => part.name == name)
      if is_there { pressure_after(cycle, name) } else { 0.0 }
    })

    model.expect_agreement(
      with_heaters(moved, added[..count]),
      cycle.plant,
      cycle.best,
      model.usual,
    )
  }
}

// Here the top heater's drain is more than the bottom one can take, and neither tap may move.
test "a row that could only pass by moving a fixed tap is rejected" {
  var station = trains.plain([:drains_back, :open, :open, :open, :drains_back])
  for edit bleed in station.bleeds { bleed.is_fixed = true }
  plant = station.plant()
  outcome = best_with(plant, tables, best_of(plant), ["h0", "h4"]).outcome
  expect outcome.cycle is none

  // The tables aren't the reason, so no state is named.
  expect outcome.edges.is_empty()
}

test "each figure of points lost has the model's answer without just that loss" (seed: u64) {
  set_time_limit(120s)
  station = trains.draw_with_losses(seed, 3)
  plant = station.plant()
  best = best_of(plant) catch Rejection(_) { return }
  parts = plant.design().parts_with_losses()
  found = without_each_loss(plant, tables, best)
  expect found.size == parts.size

  for at, part in parts {
    expect found[at].part.name == part.name
    cycle = found[at].outcome.cycle else {
      expect_rejected(station.without_loss(part.name))
      continue
    }

    moved = station.with_free_pressures(name => pressure_after(cycle, name))
    model.expect_agreement(moved.without_loss(part.name), cycle.plant, cycle.best, model.usual)
  }
}

// The efficiency without this plant's first loss, if an acceptable design is found.
fn without_first_loss(text: Str) -> F64? {
  plant = plant_of(text)
  without_each_loss(plant, tables, best_of(plant))[0].outcome.efficiency()
}

test "the pressures are optimized again without a loss" {
  text = samples.textbook
  part = each("=480C", "=0.7MPa", "=2MPa", "=440C", "=0.3MPa", "=7.4K")
  expect without_first_loss(text.replace(part, "{part} loss=30%")) is some(found)
    and found.is_near(best_of(plant_of(text)).efficiency, 1e-7)
}

// The loss dries the last exhaust, and without it only a lower reheat pressure does.
test "a plant that's too wet without a loss is moved until it's acceptable, if it may be" {
  text = samples.text("pumped-drain.plant").replace("12%", "9%")
  lossy = text.replace("reheater   temp", "reheater loss=30% temp")
  lower = plant_of(text.replace("=4MPa", "=2MPa"))
  expect without_first_loss(lossy) is some(found) and found.is_near(best_of(lower).efficiency, 1e-7)
  expect without_first_loss(lossy.replace("=exhaust", "=exhaust fixed")) is none
}

// This tap is fixed too high to gain much, and its loss moves work from a poor pump to a good one.
test "a loss can be worth having" {
  var station = Station { ..trains.plain([:open]), pump_efficiency: 20.0 }
  station.bleeds[0] = Extraction {
    ..station.bleeds[0],
    pressure: 11_000.0,
    is_fixed: true,
    tap_loss: :percent(10.0),
  }

  expect without_first_loss(station.text()) is some(found)
    and found < best_of(station.plant()).efficiency
}
