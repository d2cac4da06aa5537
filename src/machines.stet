// What each kind of part does to the water that passes through it. Each function takes the place
// that its outlet leads to, which gives the pressure there and a name for any rejection.
import ./curve { Property }
import ./design { Boiler, ClosedHeater }
import ./rejection { Known, Place, Rejection }
import ./saturation { Saturation }
import ./steam { State, Tables }

spec fn is_found_at(tables: Tables, place: Place, state: State) -> Bool {
  identical(state.pressure, place.pressure) and tables.supports(state)
}

fn look_up(tables: Tables, place: Place, known: Known) -> State {
  claim if succeeds { is_found_at(tables, place, result) }

  // It stops exactly when the tables don't have the state, and says which state that is.
  claim fails == match known {
    :worked_out(property, value) => tables.state(place.pressure, property, value) is none
    :written(temperature) => tables.state(place.pressure, :temperature, temperature) is none
  }

  claim if fails :no_state(named, given) {
    identical((named, given), (place, known))
  } else {
    succeeds
  }

  tables.state(place.pressure, known.property(), known.value())
    else fail Rejection.no_state(place, known)
}

fn boiling_at(tables: Tables, place: Place) -> Saturation {
  tables.saturation.at(place.pressure) else fail Rejection.no_saturation(place)
}

spec fn is_water(state: State) -> Bool {
  match state.phase {
    :subcooled => true
    :saturated(quality) => not (quality > 0.0)
    :superheated => false
  }
}

// Looks up feedwater, which has to stay liquid.
pub fn water(tables: Tables, place: Place, property: Property, value: F64) -> State {
  claim if succeeds { is_water(result) }

  if tables.saturation.at(place.pressure) is some(boiling)
      and value > boiling.liquid.get(property) {
    fail Rejection.boils(place)
  }

  // Above the saturation table's pressures, there's no boiling point to go by.
  state = look_up(tables, place, :worked_out(property, value))
  if state.phase is :superheated { fail Rejection.boils(place) }
  state
}

pub fn boil(tables: Tables, name: Str, boiler: Boiler, outlet: Place) -> State {
  temperature = boiler.temperature else return steam.saturated(boiling_at(tables, outlet), 1.0)
  state = look_up(tables, outlet, :written(temperature))
  if state.phase is not :superheated { fail Rejection.not_steam(name) }
  state
}

pub fn throttle(tables: Tables, inlet: State, outlet: Place) -> State {
  look_up(tables, outlet, :worked_out(:enthalpy, inlet.point.enthalpy))
}

// A stage's efficiency applies from its inlet to each of its taps as well as to its exhaust, so a
// tap doesn't change the steam that goes on past it.
pub fn expand(tables: Tables, inlet: State, efficiency: F64, outlet: Place) -> State {
  ideal = look_up(tables, outlet, :worked_out(:entropy, inlet.point.entropy))
  drop = efficiency * (inlet.point.enthalpy - ideal.point.enthalpy)
  look_up(tables, outlet, :worked_out(:enthalpy, inlet.point.enthalpy - drop))
}

pub fn reheat(tables: Tables, name: Str, inlet: State, temperature: F64, outlet: Place) -> State {
  if temperature <= inlet.point.temperature {
    fail Rejection.reheater_cools(name, inlet.point.temperature)
  }

  look_up(tables, outlet, :written(temperature))
}

// The condenser and an open heater both deliver water at its boiling point.
pub fn condense(tables: Tables, outlet: Place) -> State {
  steam.saturated(boiling_at(tables, outlet), 0.0)
}

pub fn pump(tables: Tables, name: Str, inlet: State, efficiency: F64, outlet: Place) -> State {
  claim if succeeds { is_water(result) }

  if outlet.pressure < inlet.pressure {
    fail Rejection.pump_lowers(name, inlet.pressure, outlet.pressure)
  }

  temperature = inlet.point.temperature
  volume = tables.saturation.liquid_volume(temperature) else fail Rejection.no_state(
    Place { name, pressure: inlet.pressure },
    :worked_out(:temperature, temperature),
  )

  work = volume * (outlet.pressure - inlet.pressure) / efficiency
  water(tables, outlet, :enthalpy, inlet.point.enthalpy + work)
}

// Returns the feedwater that leaves a closed heater, and its drain.
pub fn heat_closed(
  tables: Tables,
  inlet: State,
  heater: ClosedHeater,
  outlet: Place,
  drain: Place,
) -> (State, State) {
  claim if succeeds { is_water(result.0) and is_water(result.1) }

  condensate = condense(tables, drain)
  condensing = condensate.point.temperature
  feedwater = water(tables, outlet, :temperature, condensing - heater.terminal_difference)
  if heater.drain_approach is some(approach) and inlet.point.temperature + approach < condensing {
    (feedwater, water(tables, drain, :temperature, inlet.point.temperature + approach))
  } else {
    (feedwater, condensate)
  }
}
