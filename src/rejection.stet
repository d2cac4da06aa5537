// The reasons that a well-formed plant can't be run at some set of pressures.
import ./curve { Property }
import ./units

// A pressure, and the name of the place that has it.
pub data Place { name: Text, pressure: F64 }

// What a state is looked up by, besides its pressure. A temperature from the plant file is named as
// it's written, and anything that's worked out is rounded.
pub type Known = worked_out(Property, F64) | written(temperature: F64)

pub fn Known.property(self) -> Property {
  match self {
    :worked_out(property, _) => property
    :written(_) => :temperature
  }
}

pub fn Known.value(self) -> F64 {
  match self {
    :worked_out(_, value) | :written(value) => value
  }
}

fn Known.text(self) -> Text {
  number = match self {
    :worked_out(property, value) => value.to_fixed(property.places)
    :written(temperature) => units.written_degrees(temperature)
  }

  "{@property().symbol} = {number} {@property().unit}"
}

pub type Rejection =
  | not_falling(earlier: Place, later: Place)
  | no_pressure(part: Text, inlet: F64)
  | no_saturation(Place)
  | no_state(Place, Known)
  | not_steam(boiler: Text)
  | reheater_cools(reheater: Text, inlet_temperature: F64)
  | pump_lowers(pump: Text, from: F64, to: F64)
  | boils(Place)
  | drains_uphill(link: Text, from: F64, to: F64)
  | negative_flow(link: Text, flow: F64)
  | too_wet(stage: Text, wetness: F64, limit: F64)
  | no_power
  | unbalanced(part: Text)
  | no_solution

pub fn Rejection.is_outside_tables(self) -> Bool { self is :no_saturation(_) | :no_state(_, _) }

fn Place.text(self) -> Text { "{@name} at {units.kilopascals(@pressure)} kPa" }

pub fn Rejection.message(self) -> Text {
  match self {
    :not_falling(earlier, later) =>
      "pressures must fall strictly along the turbine, but {later.text()} follows {earlier.text()}"
    :no_pressure(part, inlet) =>
      "the loss in {part} would leave no pressure, from the {units.kilopascals(inlet)} kPa going in"
    :no_saturation(place) => "outside the saturation table: {place.text()}"
    :no_state(place, known) => "outside the tables: {place.text()} and {known.text()}"
    :not_steam(boiler) => "{boiler} is too cold to make steam at its pressure"
    :reheater_cools(reheater, inlet) =>
      "{reheater} wouldn't heat its steam, which arrives at {inlet.to_fixed(1)} C"
    :pump_lowers(pump, from, to) =>
      "{pump} would have to pump down from {units.kilopascals(from)} to {units.kilopascals(to)} kPa"
    :boils(place) => "the feedwater would boil in {place.text()}"
    :drains_uphill(link, from, to) =>
      "{link} can't drain from {units.kilopascals(from)} up to {units.kilopascals(to)} kPa"
    :negative_flow(link, flow) => {
      share = units.percent_apart_from(flow, 0.0)
      "negative bleed: {link} would carry {share}% of the boiler's flow"
    }
    :too_wet(stage, wetness, limit) => {
      found = units.percent_apart_from(wetness, limit)
      allowed = units.percent_apart_from(limit, wetness)
      "the exhaust of {stage} would be {found}% wet, and the limit is {allowed}%"
    }
    :no_power => "the pumps would use all that the generator makes"
    :unbalanced(part) => "no flows were found that balance {part}"
    :no_solution => "the heaters' balances have no single solution"
  }
}
