// Decides whether a solved plant is acceptable, and adds up its energy. The rules on pressure are
// in pressure_rules.stet.
import ./design { Design }
import ./plant { Plant, Unit }
import ./pressure_rules
import ./rejection { Rejection }
import ./solver { Streams }
import ./steam { State, Tables }

// In kJ for each kg from the boiler. `electricity` is what's left after running the pumps.
pub data Energy {
  fuel: F64,
  heat_in: F64,
  turbine: F64,
  generator: F64,
  pumps: F64,
  heat_out: F64,
  electricity: F64,
}

// A plant at one set of pressures. Only `solve` makes one, so each has passed its checks.
pub type Balance {
  pub readonly pressures: List<F64>,
  pub readonly streams: Streams,
  pub readonly energy: Energy,
  pub readonly efficiency: F64,
}
  claim @efficiency > 0.0

  // The plant burns fuel and makes electricity. Two negative amounts would have a positive ratio.
  claim @energy.fuel > 0.0 and @energy.electricity > 0.0

// Both are for each kg from the boiler, and far below anything that's printed.
const mass_tolerance = 1e-9
const energy_tolerance = 1e-6

// What leaves a unit, less what enters it.
fn gain(unit: Unit, carried: fn(Size) -> F64) -> F64 {
  carried(unit.outlet)
    + unit.side_outlets.sum(carried)
    - carried(unit.inlet)
    - unit.side_inlets.sum(carried)
}

fn energy_gain(streams: Streams, unit: Unit) -> F64 {
  gain(unit, link => streams.flows[link] * streams.states[link].point.enthalpy)
}

// This goes by the connections alone, and not by the solver's equations. Only heaters and mixers
// have an energy balance to meet, since the other parts' heat or work is whatever closes theirs.
fn is_balanced(streams: Streams, unit: Unit) -> Bool {
  if not gain(unit, link => streams.flows[link]).is_near(0.0, mass_tolerance) { return false }
  is_insulated = unit.kind.is_heater() or unit.kind is :mixer
  not is_insulated or energy_gain(streams, unit).is_near(0.0, energy_tolerance)
}

fn add_up(plant: Plant, streams: Streams) -> Energy {
  var heat_in = 0.0, turbine = 0.0, pumps = 0.0, heat_out = 0.0
  for unit in plant.units {
    gained = energy_gain(streams, unit)
    match unit.kind {
      :boiler(_) | :reheater(_) => heat_in += gained
      :stage(_) => turbine -= gained
      :pump(_) => pumps += gained
      :condenser(_) => heat_out -= gained
      :open_heater | :closed_heater(_) | :mixer | :tap(_) => {}
    }
  }

  :boiler(boiler) = plant.units[0].kind else panic("the units start at the boiler")
  generator = turbine * plant.design().generator_efficiency
  fuel = heat_in / boiler.efficiency
  Energy { fuel, heat_in, turbine, generator, pumps, heat_out, electricity: generator - pumps }
}

// Bleeds come first, since a negative one explains any other flow that's negative.
fn check_flows(plant: Plant, flows: [F64]) {
  claim if succeeds {
    every flow in flows { flow >= 0.0 }
  }

  for bleed in plant.bleeds { check_flow(plant, bleed.link, flows[bleed.link]) }
  for link, flow in flows { check_flow(plant, link, flow) }
}

fn check_flow(plant: Plant, link: Size, flow: F64) {
  if not (flow >= 0.0) { fail Rejection.negative_flow(plant.links[link].label, flow) }
}

fn check_wetness(plant: Plant, streams: Streams, unit: Unit) {
  wetness = streams.states[unit.outlet].wetness()
  limit = plant.design().max_wetness
  if unit.kind is :stage(_) and not (wetness <= limit) {
    fail Rejection.too_wet(unit.name, wetness, limit)
  }
}

// The table of bleeds and the table of states show the same pressure for each tap.
spec fn Balance.agrees_on_taps(self, plant: Plant) -> Bool {
  every bleed in plant.bleeds {
    bleed.link < @streams.states.size
      and bleed.level < @pressures.size
      and identical(@streams.states[bleed.link].pressure, @pressures[bleed.level])
  }
}

// Whether the pressure at each connection from the boiler, a stage or a tap is the one that's
// written in `described`, or else one that it leaves free.
pub spec fn Balance.keeps_to(self, plant: Plant, described: Design) -> Bool {
  every link, pipe in plant.design().pipes {
    every part in plant.design().parts {
      if part.name == pipe.from and part.pressure_owner() is some(owner) {
        link < @streams.states.size and described.allows(owner, @streams.states[link].pressure)
      }
    }
  }
}

// This goes by the phase that's printed, and not by `State.wetness`, which the check uses.
spec fn is_dry_enough(exhaust: State, limit: F64) -> Bool {
  match exhaust.phase {
    :superheated => true
    :saturated(quality) => 1.0 - quality <= limit
    :subcooled => limit >= 1.0
  }
}

// This goes by the enthalpy and the saturation table, whatever the phase says: the exhaust is short
// of dry steam by no more than the limit's share of the heat that it takes to boil water.
spec fn holds_enough_heat(tables: Tables, exhaust: State, limit: F64) -> Bool {
  if tables.saturation.at(exhaust.pressure) is some(ends)
      and ends.liquid.is_moderate()
      and ends.vapor.is_moderate()
      and ends.liquid.enthalpy <= ends.vapor.enthalpy
      and 0.0 <= limit < 1.0 {
    latent_heat = ends.vapor.enthalpy - ends.liquid.enthalpy
    exhaust.point.enthalpy >= ends.vapor.enthalpy - limit * latent_heat - 1e-6
  }
}

proof fn dry_steam_holds_heat(tables: Tables, exhaust: State, limit: F64) {
  require tables.supports(exhaust), is_dry_enough(exhaust, limit)
  claim holds_enough_heat(tables, exhaust, limit)
}

// Whether the pipe that leaves each of the design's stages passes this test.
spec fn Balance.has_exhausts(self, plant: Plant, is_acceptable: fn(State) -> Bool) -> Bool {
  every part in plant.design().parts {
    if part.kind is :stage(_) {
      any link, pipe in plant.design().pipes {
        pipe.from == part.name
          and link < @streams.states.size
          and is_acceptable(@streams.states[link])
      }
    }
  }
}

// The spec's rules for a design: pressures fall strictly along the turbine, no bleed or other flow
// is negative, no stage's exhaust is wetter than the user's limit, and pressure is lost as written.
pub spec fn Balance.obeys_rules(self, plant: Plant) -> Bool {
  pressure_rules.is_falling(@pressures)
    and @streams.are_at_levels(plant, @pressures)
    and pressure_rules.falls_along_turbine(plant, @streams.states)
    and pressure_rules.loses_as_written(plant, @streams.states)
    and pressure_rules.rises_only_in_pumps(plant, @streams.states)
    and @agrees_on_taps(plant)
    and @streams.flows.size == plant.links.size
    and (every flow in @streams.flows { flow >= 0.0 })
    and @has_exhausts(plant, exhaust => is_dry_enough(exhaust, plant.design().max_wetness))
}

// `pressures` has one for each of the plant's levels.
pub fn solve(plant: Plant, tables: Tables, pressures: [F64]) -> Balance {
  claim if succeeds {
    result.obeys_rules(plant) and identical(result.pressures, pressures)
  }

  claim if succeeds {
    every unit in plant.units { is_balanced(result.streams, unit) }
  }

  claim if succeeds {
    every unit in plant.units { result.streams.has_worked_out(tables, unit) }
  }

  claim if succeeds {
    result.has_exhausts(
      plant,
      exhaust => holds_enough_heat(tables, exhaust, plant.design().max_wetness),
    )
  }

  pressure_rules.check_levels(plant, pressures)
  streams = solver.solve(plant, tables, pressures)
  pressure_rules.confirm_losses(plant, streams.states)

  check_flows(plant, streams.flows)
  for unit in plant.units {
    check_wetness(plant, streams, unit)
    pressure_rules.check_drains(plant, streams.states, unit)
    if not is_balanced(streams, unit) { fail Rejection.unbalanced(unit.name) }
  }

  prove every unit in plant.units {
    if unit.kind is :stage(_) {
      holds_enough_heat(tables, streams.states[unit.outlet], plant.design().max_wetness)
    }
  } by {
    dry_steam_holds_heat(tables, streams.states[unit.outlet], plant.design().max_wetness)
  }

  energy = add_up(plant, streams)
  efficiency = energy.electricity / energy.fuel
  if not (energy.fuel > 0.0 and energy.electricity > 0.0 and efficiency > 0.0) {
    fail Rejection.no_power
  }

  Balance { pressures, streams, energy, efficiency }
}
