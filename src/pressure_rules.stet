// Checks that pressure is lost just where it's written. This goes by the connections alone, and not
// by how their pressures were worked out.
import ./loss { Loss }
import ./plant { Bleed, Plant, Unit }
import ./steam { State }

// Whether the second link's pressure is the first's less this loss, worked out from either side.
spec fn loses(states: [State], from: Size, lost: Loss, to: Size) -> Bool {
  from < states.size
    and to < states.size
    and (states[to].pressure == lost.after(states[from].pressure)
      or states[from].pressure == lost.before(states[to].pressure))
}

spec fn is_below_valves(states: [State], stage: Unit, link: Size) -> Bool {
  link < states.size
    and stage.inlet < states.size
    and states[link].pressure < stage.loss.after(states[stage.inlet].pressure)
}

// A stage's exhaust and taps are below its throttled inlet. Any other part but a pump loses just
// its own loss, which is nothing if it has none.
spec fn unit_loses_as_written(states: [State], unit: Unit) -> Bool {
  opaque

  match unit.kind {
    :stage(_) => is_below_valves(states, unit, unit.outlet)
      and every tap in unit.side_outlets { is_below_valves(states, unit, tap) }
    :pump(_) => true
    else => loses(states, unit.inlet, unit.loss, unit.outlet)
  }
}

// Where the steam and the drains that enter a unit leave it.
spec fn shell_of(unit: Unit) -> Size? {
  if unit.kind is :closed_heater(_) { unit.side_outlets.first() } else { unit.outlet }
}

spec fn bleed_loses_as_written(units: [Unit], states: [State], bleed: Bleed) -> Bool {
  opaque

  units.get(bleed.heater) is some(heater)
    and shell_of(heater) is some(shell)
    and loses(states, bleed.link, bleed.loss, shell)
}

pub spec fn loses_as_written(plant: Plant, states: [State]) -> Bool {
  opaque

  (every unit in plant.units { unit_loses_as_written(states, unit) })
    and every bleed in plant.bleeds { bleed_loses_as_written(plant.units, states, bleed) }
}

spec fn is_no_higher(states: [State], link: Size, other: Size) -> Bool {
  link < states.size
    and other < states.size
    and not (states[link].pressure > states[other].pressure)
}

spec fn runs_downhill(states: [State], unit: Unit) -> Bool {
  unit.kind is :pump(_) or is_no_higher(states, unit.outlet, unit.inlet)
}

pub spec fn drains_downhill(states: [State], unit: Unit) -> Bool {
  opaque

  every link in unit.side_inlets {
    shell_of(unit) is some(shell) and is_no_higher(states, shell, link)
  }
}

// Whatever the losses are, only a pump passes anything on at a higher pressure than it came in at.
pub spec fn rises_only_in_pumps(plant: Plant, states: [State]) -> Bool {
  opaque

  every unit in plant.units {
    runs_downhill(states, unit) and drains_downhill(states, unit)
  }
}

spec fn is_lower(states: [State], link: Size, other: Size) -> Bool {
  link < states.size and other < states.size and states[link].pressure < states[other].pressure
}

pub spec fn falls_from_inlet(states: [State], stage: Unit) -> Bool {
  is_lower(states, stage.outlet, stage.inlet)
    and every tap in stage.side_outlets { is_lower(states, tap, stage.inlet) }
}

fn is_kept_in_unit(states: [State], unit: Unit) -> Bool {
  claim if result {
    unit_loses_as_written(states, unit) and runs_downhill(states, unit)
  }

  claim if result and unit.kind is :stage(_) { falls_from_inlet(states, unit) }

  (inlet, outlet) = (states[unit.inlet].pressure, states[unit.outlet].pressure)
  match unit.kind {
    :stage(_) => {
      throttled = unit.loss.after(inlet)
      outlet < throttled and unit.side_outlets.all(tap => states[tap].pressure < throttled)
    }
    :boiler(_) | :closed_heater(_) => inlet == unit.loss.before(outlet)
    :pump(_) => true
    else => outlet == unit.loss.after(inlet)
  }
}

fn is_kept_in_bleed(units: [Unit], states: [State], bleed: Bleed) -> Bool {
  claim if result { bleed_loses_as_written(units, states, bleed) }

  states[units[bleed.heater].shell()].pressure == bleed.loss.after(states[bleed.link].pressure)
}

pub fn are_kept(plant: Plant, states: [State]) -> Bool {
  claim if result { loses_as_written(plant, states) }
  claim if result {
    every unit in plant.units {
      runs_downhill(states, unit) and if unit.kind is :stage(_) { falls_from_inlet(states, unit) }
    }
  }

  for unit in plant.units {
    if not is_kept_in_unit(states, unit) { return false }
  }

  for bleed in plant.bleeds {
    if not is_kept_in_bleed(plant.units, states, bleed) { return false }
  }

  true
}
