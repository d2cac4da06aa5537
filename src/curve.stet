// Interpolation along a line of constant pressure. Every lookup in the tables ends here.

// In degrees Celsius, kJ/kg and kJ/(kg K).
pub data Point { temperature: F64, enthalpy: F64, entropy: F64 }

// Each of these rises as water is heated at constant pressure, so any of them can find a point.
pub table Property | symbol: Str | unit: Str | places: u8 {
  temperature      | "T"         | "C"       | 1
  enthalpy         | "h"         | "kJ/kg"   | 1
  entropy          | "s"         | "kJ/kg.K" | 4
}

pub fn Point.get(self, property: Property) -> F64 {
  match property {
    :temperature => @temperature
    :enthalpy => @enthalpy
    :entropy => @entropy
  }
}

fn Point.replacing(self, property: Property, value: F64) -> Point {
  match property {
    :temperature => Point { ..self, temperature: value }
    :enthalpy => Point { ..self, enthalpy: value }
    :entropy => Point { ..self, entropy: value }
  }
}

pub fn Point.is_below(self, other: Point) -> Bool {
  Property.all.all(property => @get(property) < other.get(property))
}

// The claims about rounding hold for numbers up to this size, which no real table comes near.
pub spec fn is_moderate(number: F64) -> Bool { -1e6 <= number <= 1e6 }

pub spec fn Point.is_moderate(self) -> Bool {
  is_moderate(@temperature) and is_moderate(@enthalpy) and is_moderate(@entropy)
}

// This allows for rounding.
spec fn is_between(one: F64, value: F64, other: F64) -> Bool {
  one - 1e-6 <= value <= other + 1e-6 or other - 1e-6 <= value <= one + 1e-6
}

spec fn Point.is_between(self, one: Point, other: Point) -> Bool {
  is_between(one.temperature, @temperature, other.temperature)
    and is_between(one.enthalpy, @enthalpy, other.enthalpy)
    and is_between(one.entropy, @entropy, other.entropy)
}

// Unlike `from + (to - from) * share`, this is exact at both ends, so a table's rows come back as
// they were written. It's exact between equal ends too, or rounding could move a table's edge.
pub fn blend(from: F64, to: F64, share: F64) -> F64 {
  claim if is_moderate(from) and is_moderate(to) and 0.0 <= share <= 1.0 {
    is_between(from, result, to)
  }

  if from == to { from } else { from * (1.0 - share) + to * share }
}

pub fn Point.toward(self, other: Point, share: F64) -> Point {
  Point {
    temperature: blend(@temperature, other.temperature, share),
    enthalpy: blend(@enthalpy, other.enthalpy, share),
    entropy: blend(@entropy, other.entropy, share),
  }
}

// How far `value` is along the way from `from` to `to`, where 0 is the start and 1 is the end.
pub fn share_of(from: F64, to: F64, value: F64) -> F64 {
  claim if is_moderate(from) and is_moderate(to) and from <= value <= to { 0.0 <= result <= 1.0 }
  claim if value == from { not (result > 0.0) }

  if from == to { 0.0 } else { (value - from) / (to - from) }
}

// The same, for pressures. Properties are much closer to linear in their logarithm.
pub fn log_share_of(from: F64, to: F64, pressure: F64) -> F64 {
  share_of(from.ln(), to.ln(), pressure.ln())
}

// Returns the positions of two neighboring keys that have `value` between them, or the same
// position twice if that key is the value.
pub fn bracket(keys: [F64], value: F64) -> (Size, Size)? {
  // Nothing is extrapolated, and nothing between the first key and the last is refused.
  claim (result is not none) == (keys.size > 0 and keys[0] <= value <= keys[keys.size - 1])
  claim if result is some((low, high)) { low <= high <= low + 1 and high < keys.size }
  claim if result is some((low, high)) and keys.all(key => not key.is_nan()) {
    keys[low] <= value <= keys[high]
  }

  if keys.is_empty() or not (keys[0] <= value <= keys[keys.size - 1]) { return none }
  high = keys.partition_point(key => key < value)
  if keys[high] == value { (high, high) } else { (high - 1, high) }
}

// Whether `value` is from that of the curve's first point to that of its last.
pub spec fn spans(points: [Point], property: Property, value: F64) -> Bool {
  points.size > 0 and points[0].get(property) <= value <= points[points.size - 1].get(property)
}

// Finds the point of a curve at which `property` has this value, or none if it's off either end.
pub fn find(points: [Point], property: Property, value: F64) -> Point? {
  claim (result is not none) == spans(points, property, value)
  claim if result is some(found) { identical(found.get(property), value) }

  // All that's found lies between two neighboring points.
  claim if result is some(found) and every point in points { point.is_moderate() } {
    any at, point in points {
      found.is_between(point, point) or (at > 0 and found.is_between(points[at - 1], point))
    }
  }

  keys = points.map(point => point.get(property))
  (low, high) = try bracket(keys, value)
  point = points[low].toward(points[high], share_of(keys[low], keys[high], value))

  prove if every each_point in points { each_point.is_moderate() } {
    point.replacing(property, value).is_between(points[low], points[high])
  }

  // The blend may have rounded the value that was asked for.
  point.replacing(property, value)
}
