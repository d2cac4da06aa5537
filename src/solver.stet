// Finds the state and the flow at every connection. Whether they're acceptable is for balance.stet.
import ./curve { Point }
import ./linear
import ./machines
import ./plant { Link, Plant, Unit }
import ./rejection { Place, Rejection }
import ./steam { State, Tables }

// A state and a flow for each of the plant's links. Flows are in kg for each kg from the boiler.
pub data Streams { states: List<State>, flows: List<F64> }

// What a link holds until its part has been worked out. It would fail any balance that used it.
fn unsolved(outlet: Place) -> State {
  point = Point { temperature: F64.nan(), enthalpy: F64.nan(), entropy: F64.nan() }
  State { pressure: outlet.pressure, point, phase: :subcooled }
}

// A mixer's outlet depends on the flows, which depend on it in turn, so the two are worked out
// alternately. It typically takes five rounds, and flows that never settle fail the balance check.
const max_rounds = 200
const settled = 1e-13

fn place(link: Link, pressures: [F64]) -> Place {
  claim link.level < pressures.size
  claim if link.crossings.is_empty() { identical(result.pressure, pressures[link.level]) }

  Place { name: link.label, pressure: link.pressure(pressures) }
}

fn Streams.mixed_enthalpy(self, mixer: Unit) -> F64 {
  inlets = [mixer.inlet] + mixer.side_inlets
  inlets.sum(link => @flows[link] * @states[link].point.enthalpy) / inlets.sum(link => @flows[link])
}

spec fn are_at(states: [State], places: [Place]) -> Bool {
  states.size == places.size
    and every link, state in states { identical(state.pressure, places[link].pressure) }
}

spec fn Streams.is_known(self, tables: Tables, link: Size) -> Bool {
  link < @states.size and tables.supports(@states[link])
}

// Whether the states at this unit's outlet, its taps and its drain have come from the tables.
pub spec fn Streams.has_worked_out(self, tables: Tables, unit: Unit) -> Bool {
  @is_known(tables, unit.outlet) and match unit.kind {
    :stage(_) => every tap in unit.side_outlets { @is_known(tables, tap) }
    :closed_heater(_) => unit.side_outlets.first() is some(drain) and @is_known(tables, drain)
    else => true
  }
}

// The steam that a stage expands, once it's past the inlet valves.
fn throttled(tables: Tables, stage: Unit, inlet: State) -> State {
  if stage.loss is :zero { return inlet }
  past_valves = Place { name: stage.throttled_inlet(), pressure: stage.loss.after(inlet.pressure) }
  machines.throttle(tables, inlet, past_valves)
}

// Works out the states at a unit's outlets from those at its inlets.
fn Streams.run(edit self, tables: Tables, places: [Place], unit: Unit) {
  proved require are_at(@states, places)
  claim are_at(@states, places)
  claim if succeeds { @has_worked_out(tables, unit) }
  claim every link in 0..places.size {
    if (old self).is_known(tables, link) { @is_known(tables, link) }
  }

  inlet = @states[unit.inlet]
  outlet = places[unit.outlet]
  state = match unit.kind {
    :boiler(boiler) => machines.boil(tables, unit.name, boiler, outlet)
    :stage(stage) => {
      admitted = throttled(tables, unit, inlet)
      for tap in unit.side_outlets {
        @states[tap] = machines.expand(tables, admitted, stage.efficiency, places[tap])
      }

      machines.expand(tables, admitted, stage.efficiency, outlet)
    }
    :reheater(temperature) => machines.reheat(tables, unit.name, inlet, temperature, outlet)
    :condenser(_) | :open_heater => machines.condense(tables, outlet)
    :pump(efficiency) => machines.pump(tables, unit.name, inlet, efficiency, outlet)
    :closed_heater(heater) => {
      drain = unit.side_outlets[0]
      (feedwater, drained) = machines.heat_closed(tables, inlet, heater, outlet, places[drain])
      @states[drain] = drained
      feedwater
    }
    :mixer => machines.water(tables, outlet, :enthalpy, @mixed_enthalpy(unit))
    :tap(_) => panic("a tap is part of its stage's unit")
  }

  @states[unit.outlet] = state
}

// A heater's energy balance, as a linear equation in the bleeds.
fn heater_equation(plant: Plant, states: [State], heater: Unit) -> List<F64> {
  count = plant.bleeds.size
  var row = List.filled(count + 1, 0.0)
  for (sign, links) in [
    (1.0, [heater.inlet] + heater.side_inlets),
    (-1.0, [heater.outlet] + heater.side_outlets),
  ] {
    for link in links {
      enthalpy = sign * states[link].point.enthalpy
      for bleed, share in plant.links[link].shares { row[bleed] += share * enthalpy }
      row[count] -= plant.links[link].base_flow * enthalpy
    }
  }

  row
}

fn flow_through(link: Link, bleeds: [F64]) -> F64 {
  var flow = link.base_flow
  for at, share in link.shares { flow += share * bleeds[at] }
  flow
}

fn balancing_flows(plant: Plant, states: [State]) -> List<F64> {
  equations = plant.bleeds.map(bleed => heater_equation(plant, states, plant.units[bleed.heater]))
  bleeds = linear.solve(equations) else fail Rejection.no_solution
  plant.links.map(link => flow_through(link, bleeds))
}

fn has_settled(earlier: [F64], flows: [F64]) -> Bool {
  for link, flow in flows {
    if not flow.is_near(earlier[link], settled) { return false }
  }

  true
}

// Whether each connection has a state, which is at its level's pressure unless a loss comes
// between.
pub spec fn Streams.are_at_levels(self, plant: Plant, pressures: [F64]) -> Bool {
  @states.size == plant.links.size and every at, link in plant.links {
    link.level < pressures.size
      and if link.crossings.is_empty() { identical(@states[at].pressure, pressures[link.level]) }
  }
}

// `pressures` has one for each of the plant's levels.
pub fn solve(plant: Plant, tables: Tables, pressures: [F64]) -> Streams {
  claim if succeeds {
    result.are_at_levels(plant, pressures) and result.flows.size == plant.links.size
  }

  claim if succeeds {
    every unit in plant.units { result.has_worked_out(tables, unit) }
  }

  places = plant.links.map(link => place(link, pressures))
  var streams = Streams {
    states: places.map(unsolved),
    flows: plant.links.map(link => link.base_flow),
  }

  for unit in plant.units { streams.run(tables, places, unit) }
  streams.flows = balancing_flows(plant, streams.states)

  first_mixer = plant.units.find_where(unit => unit.kind is :mixer) else return streams
  for _ in 0..max_rounds {
    for unit in plant.units[first_mixer..] { streams.run(tables, places, unit) }
    earlier = replace(edit streams.flows, balancing_flows(plant, streams.states))
    if has_settled(earlier, streams.flows) { break }
  }

  streams
}
