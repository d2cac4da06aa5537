// The state of water or steam, from the user's two tables.
import ./curve { Point, Property }
import ./saturation { Saturation, SaturationTable }
import ./superheated { SuperheatedTable }

// `quality` is the share of the mass that's vapor. It's 0 for boiling water and 1 for dry steam.
pub type Phase = subcooled | saturated(quality: F64) | superheated

pub data State { pressure: F64, point: Point, phase: Phase }

// The share of the mass that's liquid.
pub fn State.wetness(self) -> F64 {
  match @phase {
    :subcooled => 1.0
    :saturated(quality) => 1.0 - quality
    :superheated => 0.0
  }
}

pub fn saturated(boiling: Saturation, quality: F64) -> State {
  point = boiling.liquid.toward(boiling.vapor, quality)
  State { pressure: boiling.pressure, point, phase: :saturated(quality) }
}

pub data Tables { saturation: SaturationTable, superheated: SuperheatedTable }

// Whether this state is at a pressure that its table has, and its phase is true to the saturation
// table. Water only needs a row at a lower pressure, from which it's compressed.
pub spec fn Tables.supports(self, state: State) -> Bool {
  opaque

  boiling = @saturation.at(state.pressure)
  match state.phase {
    :subcooled => @saturation.starts_by(state.pressure) and not state.is_unknown()
    :saturated(quality) => boiling is some(ends)
      and identical(state.point, ends.liquid.toward(ends.vapor, quality))
      and if ends.liquid.is_moderate() and ends.vapor.is_moderate() { 0.0 <= quality <= 1.0 }
    :superheated => @superheated.covers(state.pressure)
      and if boiling is some(ends) { state.point.enthalpy >= ends.vapor.enthalpy }
  }
}

// A state that was looked up has a number for at least the property that it was found by.
spec fn State.is_unknown(self) -> Bool {
  @point.temperature.is_nan() and @point.enthalpy.is_nan() and @point.entropy.is_nan()
}

fn Tables.liquid(self, pressure: F64, property: Property, value: F64) -> State? {
  point = try curve.find(@saturation.liquid_curve(pressure), property, value)
  State { pressure, point, phase: :subcooled }
}

fn Tables.vapor(self, pressure: F64, start: Point?, property: Property, value: F64) -> State? {
  point = try curve.find(@superheated.vapor_curve(pressure, start), property, value)

  // Isobars that are far apart, or on either side of the critical point, can blend into "steam"
  // that the saturation table says is wet. Such a state isn't in the tables.
  if start is some(dry) and not (point.enthalpy >= dry.enthalpy and point.entropy >= dry.entropy) {
    return none
  }

  State { pressure, point, phase: :superheated }
}

// Returns none for a state outside the tables. The boiling temperature itself gives liquid.
pub fn Tables.state(self, pressure: F64, property: Property, value: F64) -> State? {
  claim if result is some(found) { identical(found.pressure, pressure) and @supports(found) }

  // Water and steam are only found between the ends of their curves.
  claim if result is some(found) and found.phase is :subcooled {
    curve.spans(@saturation.liquid_curve(pressure), property, value)
  }

  claim if result is some(found) and found.phase is :superheated {
    curve.spans(
      @superheated.vapor_curve(pressure, @saturation.at(pressure)?.vapor),
      property,
      value,
    )
  }

  // There's no vapor in a mixture that's no further along than boiling water.
  claim if result is some(found) and found.phase is :saturated(quality) and quality > 0.0 {
    @saturation.at(pressure) is some(ends) and value > ends.liquid.get(property)
  }

  // No temperature is beyond the rows.
  claim if result is some(found) and property is :temperature {
    match found.phase {
      :subcooled => @saturation.has_water(pressure, value)
      :saturated(_) => @saturation.covers(pressure)
      :superheated => @superheated.reaches(pressure, value)
    }
  }

  boiling = @saturation.at(pressure) else {
    return @liquid(pressure, property, value) else @vapor(pressure, none, property, value)
  }

  low = boiling.liquid.get(property)
  high = boiling.vapor.get(property)
  if value < low { return @liquid(pressure, property, value) }
  if value <= high { return saturated(boiling, curve.share_of(low, high, value)) }
  @vapor(pressure, boiling.vapor, property, value)
}
