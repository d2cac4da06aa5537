// Every rule on a design's pressures: first what they are, and then the three checks that
// balance.solve makes.
//
// `check_levels` and `check_drains` look for faults that a student or a trial of the search can
// cause, so they fail with a Rejection. `confirm_losses` looks at pressures that the program worked
// out itself. Only a bug could make those wrong, so it panics.
import ./loss { Loss }
import ./plant { Bleed, Plant, Unit }
import ./rejection { Place, Rejection }
import ./steam { State }

pub spec fn is_falling(pressures: [F64]) -> Bool {
  every later in 0..pressures.size {
    every earlier in 0..later { pressures[later] < pressures[earlier] }
  }
}

spec fn is_lower(states: [State], link: Size, other: Size) -> Bool {
  link < states.size and other < states.size and states[link].pressure < states[other].pressure
}

spec fn falls_from_inlet(states: [State], stage: Unit) -> Bool {
  is_lower(states, stage.outlet, stage.inlet)
    and every tap in stage.side_outlets { is_lower(states, tap, stage.inlet) }
}

// This goes by the pressures that are printed at the connections. They fall through each stage and
// from each tap to the next, and a tap is below its stage's inlet but not below its exhaust.
pub spec fn falls_along_turbine(plant: Plant, states: [State]) -> Bool {
  (every at in 1..plant.bleeds.size {
    is_lower(states, plant.bleeds[at].link, plant.bleeds[at - 1].link)
  })
    and every unit in plant.units {
      if unit.kind is :stage(_) {
        falls_from_inlet(states, unit)
          and every tap in unit.side_outlets { not is_lower(states, tap, unit.outlet) }
      }
    }
}

// Whether the second link's pressure is the first's less this loss, worked out from either side.
spec fn loses(states: [State], from: Size, lost: Loss, to: Size) -> Bool {
  from < states.size
    and to < states.size
    and (states[to].pressure == lost.after(states[from].pressure)
      or states[from].pressure == lost.before(states[to].pressure))
}

spec fn is_below_valves(states: [State], stage: Unit, link: Size) -> Bool {
  link < states.size
    and stage.inlet < states.size
    and states[link].pressure < stage.loss.after(states[stage.inlet].pressure)
}

// A stage's exhaust and taps are below its throttled inlet. Any other part but a pump loses just
// its own loss, which is nothing if it has none.
spec fn unit_loses_as_written(states: [State], unit: Unit) -> Bool {
  opaque

  match unit.kind {
    :stage(_) => is_below_valves(states, unit, unit.outlet)
      and every tap in unit.side_outlets { is_below_valves(states, unit, tap) }
    :pump(_) => true
    else => loses(states, unit.inlet, unit.loss, unit.outlet)
  }
}

// Where the steam and the drains that enter a unit leave it.
spec fn shell_of(unit: Unit) -> Size? {
  if unit.kind is :closed_heater(_) { unit.side_outlets.first() } else { unit.outlet }
}

spec fn bleed_loses_as_written(units: [Unit], states: [State], bleed: Bleed) -> Bool {
  opaque

  units.get(bleed.heater) is some(heater)
    and shell_of(heater) is some(shell)
    and loses(states, bleed.link, bleed.loss, shell)
}

pub spec fn loses_as_written(plant: Plant, states: [State]) -> Bool {
  opaque

  (every unit in plant.units { unit_loses_as_written(states, unit) })
    and every bleed in plant.bleeds { bleed_loses_as_written(plant.units, states, bleed) }
}

spec fn is_no_higher(states: [State], link: Size, other: Size) -> Bool {
  link < states.size
    and other < states.size
    and not (states[link].pressure > states[other].pressure)
}

spec fn runs_downhill(states: [State], unit: Unit) -> Bool {
  unit.kind is :pump(_) or is_no_higher(states, unit.outlet, unit.inlet)
}

spec fn drains_downhill(states: [State], unit: Unit) -> Bool {
  opaque

  every link in unit.side_inlets {
    shell_of(unit) is some(shell) and is_no_higher(states, shell, link)
  }
}

// Whatever the losses are, only a pump passes anything on at a higher pressure than it came in at.
pub spec fn rises_only_in_pumps(plant: Plant, states: [State]) -> Bool {
  opaque

  every unit in plant.units {
    runs_downhill(states, unit) and drains_downhill(states, unit)
  }
}

fn check_falling(plant: Plant, pressures: [F64]) {
  claim if succeeds { is_falling(pressures) }

  for at in 1..pressures.size {
    if not (pressures[at] < pressures[at - 1]) {
      fail Rejection.not_falling(
        Place { name: plant.levels[at - 1].label, pressure: pressures[at - 1] },
        Place { name: plant.levels[at].label, pressure: pressures[at] },
      )
    }
  }
}

fn pressure_left(part: Str, lost: Loss, inlet: F64) -> F64 {
  outlet = lost.after(inlet)
  if not (outlet > 0.0) { fail Rejection.no_pressure(part, inlet) }
  outlet
}

// A stage's first level is its highest, so the others are below its inlet if that one is.
fn check_below(plant: Plant, pressures: [F64], stage: Unit, inlet: F64) {
  first = plant.links[stage.first_outlet()].level
  if not (pressures[first] < inlet) {
    fail Rejection.not_falling(
      Place { name: stage.throttled_inlet(), pressure: inlet },
      Place { name: plant.levels[first].label, pressure: pressures[first] },
    )
  }
}

// A loss in the feed line can't fail here, since a pump makes up for it.
fn check_losses(plant: Plant, pressures: [F64]) {
  for unit in plant.units {
    if unit.kind is not :stage(_) | :reheater(_) { continue }
    left = pressure_left(unit.name, unit.loss, plant.links[unit.inlet].pressure(pressures))
    if unit.kind is :stage(_) { check_below(plant, pressures, unit, left) }
  }

  for bleed in plant.bleeds {
    _ = pressure_left(bleed.tap, bleed.loss, pressures[bleed.level])
  }
}

// Before a solve: the levels fall strictly, even past each stage's valves, and no loss takes all
// the pressure. `pressures` has one for each of the plant's levels.
pub fn check_levels(plant: Plant, pressures: [F64]) {
  claim if succeeds { is_falling(pressures) }

  check_falling(plant, pressures)
  check_losses(plant, pressures)
}

fn is_kept_in_unit(states: [State], unit: Unit) -> Bool {
  claim if result {
    unit_loses_as_written(states, unit) and runs_downhill(states, unit)
  }

  claim if result and unit.kind is :stage(_) { falls_from_inlet(states, unit) }

  (inlet, outlet) = (states[unit.inlet].pressure, states[unit.outlet].pressure)
  match unit.kind {
    :stage(_) => {
      throttled = unit.loss.after(inlet)
      outlet < throttled and unit.side_outlets.all(tap => states[tap].pressure < throttled)
    }
    :boiler(_) | :closed_heater(_) => inlet == unit.loss.before(outlet)
    :pump(_) => true
    else => outlet == unit.loss.after(inlet)
  }
}

fn is_kept_in_bleed(units: [Unit], states: [State], bleed: Bleed) -> Bool {
  claim if result { bleed_loses_as_written(units, states, bleed) }

  states[units[bleed.heater].shell()].pressure == bleed.loss.after(states[bleed.link].pressure)
}

fn are_kept(plant: Plant, states: [State]) -> Bool {
  claim if result { loses_as_written(plant, states) }
  claim if result {
    every unit in plant.units {
      runs_downhill(states, unit) and if unit.kind is :stage(_) { falls_from_inlet(states, unit) }
    }
  }

  for unit in plant.units {
    if not is_kept_in_unit(states, unit) { return false }
  }

  for bleed in plant.bleeds {
    if not is_kept_in_bleed(plant.units, states, bleed) { return false }
  }

  true
}

// After a solve: pressure is lost just where it's written. This goes by the connections alone, and
// not by how their pressures were worked out.
pub fn confirm_losses(plant: Plant, states: [State]) {
  if not are_kept(plant, states) { panic("pressure is lost as it's written") }
}

// After a solve: nothing that enters this unit from the side is below the pressure inside it.
pub fn check_drains(plant: Plant, states: [State], unit: Unit) {
  claim if succeeds { drains_downhill(states, unit) }

  to = states[unit.shell()].pressure
  for link in unit.side_inlets {
    from = states[link].pressure
    if from < to {
      fail Rejection.drains_uphill(plant.links[link].label, from, to)
    }
  }
}
