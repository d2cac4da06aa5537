// Solves a generated plant as a student would, one heater at a time from the boiler back, and with
// IF97 in place of tables. It shares no code with the program.
import ./balance { Balance }
import ./books
import ./curve { Point }
import ./helpers { as_described }
import ./if97
import ./plant { Plant }
import ./rejection { Rejection }
import ./samples
import ./steam { Tables }
import ./trains { Drop, Heater, Station, Train }

// Where between `low` and `high` a rising function reaches `value`.
fn solve_for(value: F64, low: F64, high: F64, rising: fn(F64) -> F64) -> F64 {
  var below = low, above = high
  for _ in 0..25 {
    middle = (below + above) / 2.0
    if rising(middle) < value { below = middle } else { above = middle }
  }

  below
}

// The steam at this pressure for which `known` gives `value`, and its wetness.
fn steam_where(pressure: F64, value: F64, known: fn(Point) -> F64) -> (Point, F64) {
  boiling = if97.boiling_point(pressure)
  (dry, liquid) = (if97.vapor(pressure, boiling), if97.liquid(pressure, boiling))
  if value >= known(dry) {
    temperature = solve_for(value, boiling, 700.0, trial => known(if97.vapor(pressure, trial)))
    return (if97.vapor(pressure, temperature), 0.0)
  }

  wetness = (known(dry) - value) / (known(dry) - known(liquid))
  enthalpy = dry.enthalpy - wetness * (dry.enthalpy - liquid.enthalpy)
  entropy = dry.entropy - wetness * (dry.entropy - liquid.entropy)
  (Point { temperature: boiling, enthalpy, entropy }, wetness)
}

fn expanded(inlet: Point, pressure: F64, percent: F64) -> (Point, F64) {
  ideal = steam_where(pressure, inlet.entropy, point => point.entropy).0
  enthalpy = inlet.enthalpy - percent / 100.0 * (inlet.enthalpy - ideal.enthalpy)
  steam_where(pressure, enthalpy, point => point.enthalpy)
}

// The enthalpy of water at this temperature and pressure, and its volume.
fn water(temperature: F64, pressure: F64) -> (F64, F64) {
  boils_at = solve_for(temperature, 0.0, 10.0, log => if97.boiling_point(log.exp())).exp()
  volume = if97.liquid_volume(boils_at, temperature)
  (if97.liquid(boils_at, temperature).enthalpy + volume * (pressure - boils_at), volume)
}

// The enthalpy of water at this temperature before and after a pump.
fn pumped(temperature: F64, from: F64, to: F64, percent: F64) -> (F64, F64) {
  (enthalpy, volume) = water(temperature, from)
  (enthalpy, enthalpy + volume * (to - from) / (percent / 100.0))
}

// The pressure at which heater `at` gets its steam.
fn shell_pressure(station: Station, at: Int) -> F64 {
  station.bleeds[at].tap_loss.outlet(station.tap_pressure(at))
}

// The pressure that the water is pumped to on its way out of heater `at`.
fn line_pressure(station: Station, at: Int) -> F64 {
  if at == 0 { return station.boiler_loss.inlet(station.pressure) }
  next = station.bleeds[at - 1]
  if next.heater is :open { return shell_pressure(station, at - 1) }
  next.feed_loss.inlet(line_pressure(station, at - 1))
}

// The pressure from which stage `number` expands its steam.
fn throttled_pressure(station: Station, number: Int) -> F64 {
  supplied = if station.stages.get(number - 1) is some(earlier) {
    earlier.reheat_loss.outlet(earlier.exhaust)
  } else {
    station.pressure
  }

  station.stages[number].valve_loss.outlet(supplied)
}

// The enthalpies of the steam, and the wetness of each stage's exhaust.
data Turbine { inlets: List<F64>, exhausts: List<F64>, taps: List<F64>, wetness: List<F64> }

fn turbine_of(station: Station) -> Turbine {
  var turbine = Turbine { inlets: [], exhausts: [], taps: [], wetness: [] }
  var steam =
    if97.vapor(station.pressure, station.temperature else if97.boiling_point(station.pressure))
  for number, stage in station.stages {
    turbine.inlets.push(steam.enthalpy)
    if stage.valve_loss is not :nothing {
      steam =
        steam_where(throttled_pressure(station, number), steam.enthalpy, point => point.enthalpy).0
    }

    for at, bleed in station.bleeds {
      if bleed.stage != number { continue }
      turbine.taps.push(expanded(steam, station.tap_pressure(at), stage.efficiency).0.enthalpy)
    }

    (exhaust, wetness) = expanded(steam, stage.exhaust, stage.efficiency)
    turbine.exhausts.push(exhaust.enthalpy)
    turbine.wetness.push(wetness)
    steam = if stage.reheat is some(temperature) {
      if97.vapor(stage.reheat_loss.outlet(stage.exhaust), temperature)
    } else {
      exhaust
    }
  }

  turbine
}

// The temperature of the condensate that leaves heater `at`, whose feedwater comes in as `inlet`.
fn drain_temperature(station: Station, at: Int, inlet: F64) -> F64 {
  condensing = if97.boiling_point(shell_pressure(station, at))
  if station.bleeds[at].heater is :open { return condensing }
  approach = station.bleeds[at].dca else return condensing
  line = line_pressure(station, at + 1)
  min(condensing, approach + solve_for(inlet, 10.0, 330.0, trial => water(trial, line).0))
}

// `passed` is what each heater passes on toward the boiler, and last what the condenser's pump
// does. `drained` is the heat that drains give up in the condenser.
data FeedLine { bleeds: List<F64>, passed: List<F64>, pump_work: F64 = 0.0, drained: F64 = 0.0 }

// Goes once from the boiler back, taking each heater's incoming water from the pass before.
fn FeedLine.pass(edit self, station: Station, taps: [F64]) {
  condenser = station.condenser_pressure()
  count = station.bleeds.size
  (hotwell, first) = pumped(
    if97.boiling_point(condenser),
    condenser,
    line_pressure(station, count),
    station.pump_efficiency,
  )
  @passed[count] = first
  @pump_work = 0.0
  @drained = 0.0

  var feed = 1.0, drains = 0.0, drain_heat = 0.0
  for at, bleed in station.bleeds {
    (steam, inlet) = (taps[at], @passed[at + 1])
    (pressure, line) = (shell_pressure(station, at), line_pressure(station, at))
    (drain, raised) =
      pumped(drain_temperature(station, at, inlet), pressure, line, bleed.pump_efficiency)
    heated = water(if97.boiling_point(pressure) - bleed.ttd, line).0
    if bleed.heater is :open {
      @bleeds[at] = (feed * (drain - inlet) - (drain_heat - drains * inlet)) / (steam - inlet)
    } else {
      rise = heated - inlet
      bypass = if bleed.heater is :pumped_forward { rise } else { 0.0 }
      from_drains = drain_heat - drains * (drain - bypass)
      @bleeds[at] = (feed * rise - from_drains) / (steam - drain + bypass)
    }

    shell = drains + @bleeds[at]
    @passed[at] = heated
    drains = 0.0
    match bleed.heater {
      :open => {
        @passed[at] = raised
        @pump_work += feed * (raised - drain)
        feed -= shell
      }
      :pumped_forward => {
        @passed[at] += shell / feed * (raised - heated)
        @pump_work += shell * (raised - drain)
        feed -= shell
      }
      :drains_back if at + 1 < count => drains = shell
      :drains_back | :drains_to_condenser => @drained += shell * (drain - hotwell)
    }

    drain_heat = drains * drain
  }

  @pump_work += feed * (first - hotwell)
}

pub data Answer { bleeds: List<F64>, wetness: List<F64>, efficiency: F64 }

pub fn by_hand(station: Station) -> Answer {
  turbine = turbine_of(station)
  count = station.bleeds.size
  var line = FeedLine { bleeds: List.filled(count, 0.0), passed: List.filled(count + 1, 400.0) }
  for _ in 0..10 { line.pass(station, turbine.taps) }

  // The program adds up work, so the model goes the other way and adds up heat.
  var flow = 1.0, heat_in = turbine.inlets[0] - line.passed[0]
  for number, exhaust in turbine.exhausts {
    for at, bleed in station.bleeds {
      if bleed.stage == number { flow -= line.bleeds[at] }
    }

    if turbine.inlets.get(number + 1) is some(next) { heat_in += flow * (next - exhaust) }
  }

  condenser = station.condenser_pressure()
  hotwell = water(if97.boiling_point(condenser), condenser).0
  heat_out = flow * (turbine.exhausts[station.stages.size - 1] - hotwell) + line.drained
  shaft = heat_in - heat_out + line.pump_work
  electricity = shaft * station.generator_efficiency / 100.0 - line.pump_work
  fuel = heat_in / (station.boiler_efficiency / 100.0)
  Answer { bleeds: line.bleeds, wetness: turbine.wetness, efficiency: electricity / fuel }
}

// Whether the two are out of order, or so close that rounding could decide.
fn may_exceed(low: F64, high: F64) -> Bool { low > high * (1.0 - 2e-5) }

// Whether the losses leave the pressures out of order, in the way that this rejection says.
fn has_pressure_fault(station: Station, reason: Rejection) -> Bool {
  for number, stage in station.stages {
    first = station.bleeds.find_where(bleed => bleed.stage == number)
    highest = first.map(at => station.tap_pressure(at)) else stage.exhaust
    if may_exceed(highest, throttled_pressure(station, number)) {
      return reason is :not_falling(_, _)
    }
  }

  for at, bleed in station.bleeds {
    (shell, line) = (shell_pressure(station, at), line_pressure(station, at))
    is_found = match reason {
      :pump_lowers(pump, _, _) => pump == "p{at}" and may_exceed(shell, line)
      :boils(place) => place.name.starts_with("h{at} ->")
        and if97.boiling_point(shell) - bleed.ttd > if97.boiling_point(line) - 0.05
      :drains_uphill(link, _, _) =>
        link.starts_with("h{at}.drain -> h") and may_exceed(shell_pressure(station, at + 1), shell)
      else => false
    }

    if is_found { return true }
  }

  false
}

// How far the program may be from the model, which is all down to interpolation in its tables.
pub data Tolerance { bleed: F64, wetness: F64, efficiency: F64 }

// For the example tables, at any pressures.
pub const usual = Tolerance { bleed: 0.0006, wetness: 0.001, efficiency: 0.0003 }

pub fn expect_agreement(station: Station, plant: Plant, solved: Balance, tolerance: Tolerance) {
  answer = by_hand(station)
  expect plant.bleeds.size == answer.bleeds.size
  for at, bleed in plant.bleeds {
    expect solved.streams.flows[bleed.link].is_near(answer.bleeds[at], tolerance.bleed)
  }

  for at, stage in plant.units.filter(unit => unit.kind is :stage(_)) {
    wetness = solved.streams.states[stage.outlet].wetness()
    expect wetness.is_near(answer.wetness[at], tolerance.wetness)
  }

  expect solved.efficiency.is_near(answer.efficiency, tolerance.efficiency)

  energy = solved.energy
  expect (energy.heat_in + energy.pumps).is_near(energy.turbine + energy.heat_out, 1e-6)
}

test "any train of heaters has the model's bleeds and efficiency" (train: Train) {
  plant = trains.plant_with(train)
  solved = as_described(plant)
  tolerance = Tolerance { ..usual, bleed: 0.0003, efficiency: 0.0001 }
  expect_agreement(trains.plain(train), plant, solved, tolerance)
}

// The station has the model's answer, or is rejected for a fault that the model finds too. Returns
// whether it was accepted.
fn compare(station: Station, tables: Tables, tolerance: Tolerance) -> Bool {
  plant = station.plant()
  solved = as_described(plant, tables) catch Rejection(reason) {
    answer = by_hand(station)
    limit = station.max_wetness / 100.0
    expect match reason {
      :negative_flow(_, _) => answer.bleeds.any(bleed => bleed < tolerance.bleed)
      :too_wet(_, _, _) => answer.wetness.any(wetness => wetness > limit - tolerance.wetness)
      else => has_pressure_fault(station, reason)
    }

    return false
  }

  expect_agreement(station, plant, solved, tolerance)
  true
}

test "any station has the model's answer, or a fault that the model finds too" (seed: u64) {
  _ = compare(trains.draw_either(seed, 5), samples.tables, usual)
}

fn features(station: Station) -> List<Bool> {
  closed = station.bleeds.filter(bleed => bleed.heater is not :open)
  [
    station.stages.size == 3,
    station.stages.any(stage => stage.reheat is not none),
    station.temperature is none or station.pressure > 22_064.0,
    station.bleeds.any(bleed => bleed.pressure is none),
    closed.any(bleed => bleed.ttd > 0.0),
    closed.any(bleed => bleed.dca is not none and bleed.heater is :pumped_forward),
    closed.any(bleed => bleed.dca is not none and bleed.heater is :drains_back),
  ] + Heater.all.map(heater => station.bleeds.any(bleed => bleed.heater == heater))
}

fn expect_close_agreement(stations: [Station], features_of: fn(Station) -> List<Bool>) {
  tables = books.fine().tables()
  tight = Tolerance { bleed: 0.0001, wetness: 0.0002, efficiency: 0.00005 }
  accepted = stations.filter(station => compare(station, tables, tight)).map(features_of)
  for one in 0..accepted[0].size {
    for other in 0..=one { expect accepted.count(has => has[one] and has[other]) >= 5 }
  }
}

test "with fine tables the answers are much closer, whichever two features meet" {
  set_time_limit(120s)
  expect_close_agreement(List.filled_by(600, seed => trains.draw(u64(seed), 5)), features)
}

// Whether each kind of part has a loss.
fn loss_features(station: Station) -> List<Bool> {
  kinds: List<List<Drop>> = [
    [station.boiler_loss],
    station.stages.map(stage => stage.valve_loss),
    station.stages.map(stage => stage.reheat_loss),
    station.bleeds.map(bleed => bleed.tap_loss),
    station.bleeds.map(bleed => bleed.feed_loss),
  ]
  kinds.map(drops => drops.any(drop => drop is not :nothing))
}

test "they're as close with losses, whichever feature each kind of loss meets" {
  set_time_limit(120s)
  stations = List.filled_by(600, seed => trains.draw_with_losses(u64(seed), 5))
  expect_close_agreement(stations, station => features(station) + loss_features(station))
}
