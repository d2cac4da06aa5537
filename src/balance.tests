import ./helpers { as_described, example, plant_of }
import ./samples
import ./trains

// The efficiency as a percentage, or why there's none.
fn outcome(text: Str) -> Text {
  balance = as_described(plant_of(text)) catch Rejection(e) { return e.message() }
  (100.0 * balance.efficiency).to_fixed(1)
}

const rankine = """
  boiler b pressure=8MPa temperature=saturated
  stage t efficiency=100%
  condenser c pressure=8kPa
  pump p efficiency=100%
  limit wetness=35%
  b -> t -> c -> p -> b
  """

const reheat = """
  boiler b pressure=8MPa temperature=480C
  stage hp exhaust=0.7MPa efficiency=100%
  reheater r temperature=440C
  stage lp efficiency=100%
  condenser c pressure=8kPa
  pump p efficiency=100.0%
  limit wetness=12%
  b -> hp -> r -> lp -> c -> p -> b
  """

const one_open_heater = """
  boiler b pressure=8MPa temperature=480C
  stage hp exhaust=0.7MPa efficiency=85%
  tap t stage=hp pressure=exhaust
  stage lp efficiency=85%
  condenser c pressure=8kPa
  pump p1 efficiency=100%
  open-heater h
  pump p2 efficiency=100%
  limit wetness=20%
  b -> hp -> lp -> c -> p1 -> h -> p2 -> b
  t -> h.steam
  """

test "worked examples from textbooks have the efficiencies that are printed there" {
  expect outcome(rankine) == "37.1"
  expect outcome(rankine.replace("100%", "85%")) == "31.4"
  expect outcome(reheat) == "40.3"
  expect outcome(reheat.replace("100%", "85%")) == "35.1"
  expect outcome(one_open_heater) == "36.9"
  expect outcome(samples.textbook) == "43.1"
}

// Worked by hand from the bleeds in solver.tests, 0.1727 and 0.1313.
test "a drain that's pumped forward has the efficiency that its heats give" {
  heat_in = (3583.3 - 1089.8) + (1.0 - 0.1727) * (3674.9 - 3154.0)
  heat_out = (1.0 - 0.1727 - 0.1313) * (2335.6 - 191.8)
  balance = as_described(plant_of(samples.text("pumped-drain.plant").replace("ttd=0K", "ttd=2.9K")))
  expect balance.efficiency.is_near(1.0 - heat_out / heat_in, 0.0002)
}

test "the boiler's losses add to the fuel, and the generator's come off the turbine's work" {
  ideal = as_described(plant_of(rankine)).energy
  boiler = rankine.replace("saturated", "saturated efficiency=80%")
  lossy = as_described(plant_of("{boiler}\ngenerator efficiency=90%"))
  expect lossy.efficiency.is_near(0.8 * (0.9 * ideal.turbine - ideal.pumps) / ideal.heat_in, 1e-12)
}

// What becomes of the textbook plant after this edit.
fn edited(before: Str, after: Str) -> Text { outcome(samples.textbook.replace(before, after)) }

test "pressures that don't fall strictly are rejected" {
  start = "pressures must fall strictly along the turbine, but"
  expect edited("=2MPa", "=8MPa") == "{start} hp-tap at 8000 kPa follows boiler at 8000 kPa"
  expect edited("=2MPa", "=7bar") == "{start} hp exhaust at 700 kPa follows hp-tap at 700 kPa"
  expect edited("=0.3MPa", "=5kPa") == "{start} condenser at 8 kPa follows lp-tap at 5 kPa"
}

test "a negative bleed is rejected" {
  expect edited("=0.3MPa", "=9kPa")
    .starts_with("negative bleed: lp-tap -> deaerator.steam would carry -")
  expect edited("7.4K", "90K").starts_with("negative bleed: hp-tap -> heater.steam would carry -")
}

test "exhaust wetter than the limit is rejected, from any stage" {
  expect edited("12%", "6.2%") == "43.1"
  expect edited("12%", "6.1%") == "the exhaust of lp would be 6.14% wet, and the limit is 6.10%"
  expect edited("480C", "300C").starts_with("the exhaust of hp would be 1")
}

test "a rule that's barely broken is still seen to be broken" {
  expect edited("12%", "6.14%") == "the exhaust of lp would be 6.141% wet, and the limit is 6.140%"
  expect edited("7.4K", "78.86K").ends_with("would carry -0.002% of the boiler's flow")
}

test "a state outside the tables stops the solve, and is named" {
  expect edited("440C", "750C") == "outside the tables: reheater -> lp at 700 kPa and T = 750.0 C"
  expect edited("=8kPa", "=0.5kPa")
    .starts_with("outside the tables: lp -> condenser at 0.5 kPa and s = 7.75")
}

test "a temperature that's outside the tables is named as it's written" (digits: u16, zeros: u8) {
  places = "{"0".repeat(Int(zeros % 5))}{digits}{each(1, 5, 9)}"
  written = "{each("700", "1234", "-3")}.{places}"
  expect edited("480C", "{written}C")
    == "outside the tables: boiler -> hp at 8000 kPa and T = {written} C"
  if not written.starts_with("-") {
    expect edited("440C", "{written}C")
      == "outside the tables: reheater -> lp at 700 kPa and T = {written} C"
  }
}

test "a plant that makes no electricity is rejected" {
  expect edited("limit", "generator efficiency=0.1%\nlimit")
    == "the pumps would use all that the generator makes"
}

// The student meant 75%. At 25 MPa, the saturation table has no boiling point to stop at.
test "a pump that would turn its water to steam is rejected, even above the saturation table" {
  supercritical = rankine
    .replace("8MPa temperature=saturated", "25MPa temperature=540C")
    .replace("pump p efficiency=100%", "pump p efficiency=0.75%")
  expect outcome(supercritical) == "the feedwater would boil in p -> b at 25000 kPa"

  drained = samples.text("pumped-drain.plant")
    .replace("=15MPa", "=25MPa")
    .replace("pump3      efficiency=100%", "pump3 efficiency=1.2%")
  expect outcome(drained) == "the feedwater would boil in pump3 -> mixer.drains at 25000 kPa"
}

test "however poor its pumps, a station that's accepted has only water in its feed line" {
  var station = trains.draw(u64(each(0..100)), 3)
  poor = each(0..=3)
  for step in 0..60 {
    percent = 0.2 * 1.1.powi(step)
    if edit station.bleeds.get(poor) is some(bleed) {
      bleed.pump_efficiency = percent
    } else {
      station.pump_efficiency = percent
    }

    plant = station.plant()
    solved = as_described(plant) catch _ { continue }
    for unit in plant.units {
      if unit.kind is :boiler(_) | :stage(_) | :reheater(_) { continue }
      for link in unit.side_outlets + [unit.outlet] {
        expect solved.streams.states[link].wetness() == 1.0
      }
    }

    // No engine beats Carnot's, between the same two temperatures.
    kelvins = solved.streams.states
      .map(state => state.point.temperature + 273.15)
      .sorted_by(kelvin => kelvin)
    expect solved.efficiency < 1.0 - kelvins[0] / kelvins[kelvins.size - 1]
  }
}

test "a drain can't run to a higher pressure" {
  crossed = samples.textbook
    .replace("pump2 -> heater", "pump2 -> first -> heater")
    .replace("heater.drain", "first.drain -> deaerator.drains\nheater.drain -> first.drains #")
    .replace(
      "limit",
      "closed-heater first ttd=60K\ntap t stage=hp pressure=1.9MPa\nt -> first.steam\nlimit",
    )
  expect outcome(crossed) == "43.1"
  expect outcome(
    crossed.replace("t -> first", "hp-tap -> first").replace("hp-tap -> heater", "t -> heater")
  ) == "heater.drain -> first.drains can't drain from 1900 up to 2000 kPa"
}

test "the balance check notices a wrong flow or state" {
  plant = example("reheat")
  right = as_described(plant).streams
  var leaking = copy right, heated = copy right
  leaking.flows[each(0..plant.links.size)] += 1e-6
  heated.states[plant.bleeds[0].link].point.enthalpy += 0.001
  expect not plant.units.all(unit => is_balanced(leaking, unit))
  expect not plant.units.all(unit => is_balanced(heated, unit))
}

test "a stage expands its steam from the throttled state" {
  valves = as_described(plant_of(reheat.replace("stage hp", "stage hp loss=50%"))).streams.states
  expect valves[0].pressure == 8000.0

  // The same steam, if a boiler had made it at the lower pressure.
  admitted = samples.tables.state(4000.0, :enthalpy, valves[0].point.enthalpy)
    else panic("it's in the tables")
  boiled = reheat.replace("8MPa temperature=480C", "4MPa temperature={admitted.point.temperature}C")
  expect valves[1].point.enthalpy.is_near(
    as_described(plant_of(boiled)).streams.states[1].point.enthalpy,
    1e-6,
  )
}

test "steam leaves a reheater at the lower pressure and the written temperature" {
  reheated = as_described(plant_of(reheat.replace("440C", "440C loss=1bar"))).streams.states[2]
  expect (reheated.pressure, reheated.point.temperature) == (600.0, 440.0)
}

test "a stage's taps and exhaust have to be strictly below its throttled inlet" {
  start = "pressures must fall strictly along the turbine, but"
  expect edited("=0.7MPa", "=0.7MPa loss=75%")
    == "{start} hp-tap at 2000 kPa follows hp inlet after losses at 2000 kPa"
  expect edited("440C", "440C loss=401kPa")
    == "{start} lp-tap at 300 kPa follows lp inlet after losses at 299 kPa"
  expect outcome(reheat.replace("440C", "440C loss=90%").replace("stage lp", "stage lp loss=62kPa"))
    == "{start} c at 8 kPa follows lp inlet after losses at 8 kPa"
  expect edited("440C", "440C loss=399.999kPa").to_float() is not none
}

test "a loss that leaves no pressure is rejected, and its part is named" {
  expect edited("=0.7MPa", "=0.7MPa loss=9MPa")
    == "the loss in hp would leave no pressure, from the 8000 kPa going in"
  expect edited("440C", "440C loss=7bar")
    == "the loss in reheater would leave no pressure, from the 700 kPa going in"
  expect edited("=0.3MPa", "=0.3MPa loss=3bar")
    == "the loss in lp-tap would leave no pressure, from the 300 kPa going in"
}

test "throttled steam that's outside the tables is named" {
  expect outcome(reheat.replace("=8kPa", "=0.1kPa").replace("stage lp", "stage lp loss=699.5kPa"))
    == "outside the tables: lp inlet after losses at 0.5 kPa and h = 3353.8 kJ/kg"
}

test "a heater's pressure is the one after its bleed line, for its drain and its pump too" {
  expect edited("=2MPa", "=2MPa loss=1701kPa").starts_with("negative bleed: hp-tap")
  expect edited("=0.3MPa", "=0.3MPa loss=293kPa") == "pump1 would have to pump down from 8 to 7 kPa"
  expect edited("=0.3MPa", "=0.3MPa loss=299.5kPa")
    == "pump1 would have to pump down from 8 to 0.5 kPa"
}

test "a loss that's huge or tiny is solved or rejected like any other" {
  part = each("=480C", "=0.7MPa", "=2MPa", "=440C", "=0.3MPa", "=7.4K")
  expect edited(part, "{part} loss={each("1e-300kPa", "1e-300%")}") == "43.1"
  expect edited(part, "{part} loss={each("1.7e308kPa", "99.99999999999999%")}").to_float() is none
}
