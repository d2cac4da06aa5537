// Solves a generated plant as a student would, one heater at a time from the boiler back, and with
// IF97 in place of tables. It shares no code with the program.
import ./balance
import ./if97
import ./samples
import ./trains {
  Heater, Train, boiler_pressure, condenser_pressure, pump_efficiency, tap_pressure,
}

const throttle = if97.vapor(boiler_pressure, trains.boiler_temperature)

fn isentropic_enthalpy(pressure: F64) -> F64 {
  var cold = if97.boiling_point(pressure), hot = trains.boiler_temperature
  dry = if97.vapor(pressure, cold)
  if throttle.entropy < dry.entropy {
    return dry.enthalpy - (cold + 273.15) * (dry.entropy - throttle.entropy)
  }

  for _ in 0..25 {
    middle = (cold + hot) / 2.0
    if if97.vapor(pressure, middle).entropy < throttle.entropy {
      cold = middle
    } else {
      hot = middle
    }
  }

  if97.vapor(pressure, cold).enthalpy
}

fn turbine_work_to(pressure: F64) -> F64 {
  trains.stage_efficiency * (throttle.enthalpy - isentropic_enthalpy(pressure))
}

// The enthalpy of water that was boiling at one pressure, and has been pumped to another.
fn water(from: F64, to: F64, efficiency: F64) -> F64 {
  boiling = if97.boiling_point(from)
  if97.liquid(from, boiling).enthalpy + if97.liquid_volume(from, boiling) * (to - from) / efficiency
}

// The pressure that the water is pumped to on its way out of heater `at`.
fn line_pressure(train: [Heater], at: Int) -> F64 {
  if train[..at].find_last_where(heater => heater is :open) is some(next) {
    tap_pressure(next)
  } else {
    boiler_pressure
  }
}

// Returns the bleeds and the efficiency.
fn model(train: [Heater]) -> (List<F64>, F64) {
  count = train.size
  work = List.filled_by(count, at => turbine_work_to(tap_pressure(at)))
  condensate = List.filled_by(count, at => water(tap_pressure(at), tap_pressure(at), 1.0))
  heated = List.filled_by(count, at => water(tap_pressure(at), line_pressure(train, at), 1.0))
  pumped =
    List.filled_by(count, at => water(tap_pressure(at), line_pressure(train, at), pump_efficiency))

  // What each heater passes on toward the boiler, and last what the condenser's pump does.
  var passed = List.filled_by(count, at => if train[at] is :open { pumped[at] } else { heated[at] })
  passed.push(water(condenser_pressure, line_pressure(train, count), pump_efficiency))

  var bleeds = List.filled(count, 0.0)
  for _ in 0..10 {
    var feed = 1.0, drains = 0.0, drain_heat = 0.0
    for at, heater in train {
      steam = throttle.enthalpy - work[at]
      inlet = passed[at + 1]
      if heater is :open {
        bleeds[at] =
          (feed * (condensate[at] - inlet) - (drain_heat - drains * inlet)) / (steam - inlet)
      } else {
        rise = heated[at] - inlet
        bypass = if heater is :pumped_forward { rise } else { 0.0 }
        from_drains = drain_heat - drains * (condensate[at] - bypass)
        bleeds[at] = (feed * rise - from_drains) / (steam - condensate[at] + bypass)
      }

      shell = drains + bleeds[at]
      if heater is :pumped_forward {
        passed[at] = heated[at] + shell / feed * (pumped[at] - heated[at])
      }

      if heater is :open | :pumped_forward { feed -= shell }
      drains = if heater is :drains_back { shell } else { 0.0 }
      drain_heat = drains * condensate[at]
    }
  }

  (bleeds, 1.0 - heat_out(train, bleeds, condensate) / (throttle.enthalpy - passed[0]))
}

// The program adds up work, so the model goes the other way and adds up the heat that's lost.
fn heat_out(train: [Heater], bleeds: [F64], condensate: [F64]) -> F64 {
  hotwell = water(condenser_pressure, condenser_pressure, 1.0)
  exhaust = throttle.enthalpy - turbine_work_to(condenser_pressure)
  var lost = (1.0 - bleeds.sum()) * (exhaust - hotwell), shell = 0.0
  for at, heater in train {
    shell += bleeds[at]
    if heater is :drains_to_condenser or (heater is :drains_back and at + 1 == train.size) {
      lost += shell * (condensate[at] - hotwell)
    }

    if heater is not :drains_back { shell = 0.0 }
  }

  lost
}

test "any train of heaters has the model's bleeds and efficiency" (train: Train) {
  plant = trains.plant_with(train)
  solved = balance.solve(plant, samples.tables, plant.described_pressures())
  (bleeds, efficiency) = model(train)
  for at, bleed in plant.bleeds {
    expect solved.streams.flows[bleed.link].is_near(bleeds[at], 0.0003)
  }

  expect solved.efficiency.is_near(efficiency, 0.0001)

  energy = solved.energy
  expect (energy.heat_in + energy.pumps).is_near(energy.turbine + energy.heat_out, 1e-6)
}
