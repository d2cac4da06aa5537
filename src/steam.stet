// The state of water or steam, from the user's two tables.
import ./curve { Point, Property }
import ./saturation { Saturation, SaturationTable }
import ./superheated { SuperheatedTable }

// `quality` is the share of the mass that's vapor. It's 0 for boiling water and 1 for dry steam.
pub type Phase = subcooled | saturated(quality: F64) | superheated

pub data State { pressure: F64, point: Point, phase: Phase }

// The share of the mass that's liquid.
pub fn State.wetness(self) -> F64 {
  match @phase {
    :subcooled => 1.0
    :saturated(quality) => 1.0 - quality
    :superheated => 0.0
  }
}

pub fn saturated(boiling: Saturation, quality: F64) -> State {
  point = boiling.liquid.toward(boiling.vapor, quality)
  State { pressure: boiling.pressure, point, phase: :saturated(quality) }
}

pub data Tables { saturation: SaturationTable, superheated: SuperheatedTable }

fn Tables.liquid(self, pressure: F64, property: Property, value: F64) -> State? {
  point = try curve.find(@saturation.liquid_curve(pressure), property, value)
  State { pressure, point, phase: :subcooled }
}

fn Tables.vapor(self, pressure: F64, start: Point?, property: Property, value: F64) -> State? {
  point = try curve.find(@superheated.vapor_curve(pressure, start), property, value)

  // Isobars that are far apart, or on either side of the critical point, can blend into "steam"
  // that the saturation table says is wet. Such a state isn't in the tables.
  if start is some(dry) and not (point.enthalpy >= dry.enthalpy and point.entropy >= dry.entropy) {
    return none
  }

  State { pressure, point, phase: :superheated }
}

// Returns none for a state outside the tables. The boiling temperature itself gives liquid.
pub fn Tables.state(self, pressure: F64, property: Property, value: F64) -> State? {
  claim if result is some(found) { identical(found.pressure, pressure) }

  boiling = @saturation.at(pressure) else {
    return @liquid(pressure, property, value) else @vapor(pressure, none, property, value)
  }

  low = boiling.liquid.get(property)
  high = boiling.vapor.get(property)
  if value < low { return @liquid(pressure, property, value) }
  if value <= high { return saturated(boiling, curve.share_of(low, high, value)) }
  @vapor(pressure, boiling.vapor, property, value)
}
