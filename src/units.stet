// Inside the program, pressures are in kPa and temperatures are in degrees Celsius.

pub table PressureUnit | symbol: Str | power_of_ten: i8 {
  kilopascal           | "kPa"       | 0
  bar                  | "bar"       | 2
  megapascal           | "MPa"       | 3
}

// Returns none unless the result is finite and above zero. It moves the decimal point instead of
// multiplying, so that 1.1 bar, 0.11 MPa and 110 kPa are exactly the same pressure.
pub fn PressureUnit.to_kilopascals(self, amount: F64) -> F64? {
  (digits, exponent) = try amount.decimal_digits()
  pressure = F64.from_decimal(digits, exponent + Int(@power_of_ten))
  if pressure > 0.0 and pressure.is_finite() { pressure } else { none }
}

// A pressure is shown with all its digits, so that it can be put back in a plant file unchanged.
pub fn kilopascals(pressure: F64) -> Text { pressure.without_exponent() }

// A temperature that the student wrote is shown with all its digits, and at least one decimal
// place.
pub fn written_degrees(temperature: F64) -> Text {
  digits = temperature.without_exponent()
  if digits.has('.') { digits } else { "{digits}.0" }
}

pub fn percent(share: F64, places: u8) -> Text { (100.0 * share).to_fixed(places) }

// Beyond this, a percentage's digits are only rounding.
const max_places = 15

// The same as `percent`, with two places, or as many as it takes to tell `share` from `other`.
pub fn percent_apart_from(share: F64, other: F64) -> Text {
  var places: u8 = 2
  while places < max_places
      and percent(share, places).to_float() == percent(other, places).to_float() {
    places += 1
  }

  percent(share, places)
}

test "a pressure is the same in every unit" {
  expect PressureUnit.bar.to_kilopascals(1.1) == 110.0
  expect PressureUnit.megapascal.to_kilopascals(0.11) == 110.0
  expect PressureUnit.megapascal.to_kilopascals(each(0.0, -1.0, 1e308)) is none
}
