// Three ways to round a pressure to significant digits. They differ only at a half, or just beside
// one, but a last digit there can change a report, so none can stand in for another.
// - `nearest` is for the search's trials. Those are no one's decimals, so a half needs no care.
// - `as_by_hand` is for a pressure across a loss. Its sum is often an exact half on paper, which
//   the arithmetic leaves just short.
// - `as_printed` is for `--digits`. The student has seen the pressure, so its digits alone decide.

pub type Count = Int where 1 <= it <= 6

// Arithmetic can leave an exact half just short, by far less than this much of the last digit.
const half_slack = 1e-7

// Returns none for a pressure that isn't above zero, or is far beyond any table. The search calls
// this all the time, and inlining folds in each caller's digits and slack.
inline fn by_division(pressure: F64, digits: Count, slack: F64) -> F64? {
  exponent = (try pressure.log10().floor().to_int(-300, 300)) - (digits - 1)
  whole = try (pressure / F64.from_decimal(1, exponent) + slack).round().to_int()
  F64.from_decimal(whole, exponent)
}

// A half goes whichever way the arithmetic leaves it.
pub fn nearest(pressure: F64, digits: Count) -> F64? { by_division(pressure, digits, 0.0) }

// A half goes up, and so does what's just short of one.
pub fn as_by_hand(pressure: F64, digits: Count) -> F64? {
  by_division(pressure, digits, half_slack)
}

// A half goes up if it's printed as one, as 8.35 is although its F64 is just short.
pub fn as_printed(pressure: F64, digits: Count) -> F64 {
  (whole, exponent) = pressure.decimal_digits() else panic("a solved pressure is finite")
  var dropped = 0, unit = 1
  while whole / unit >= 10.pow(digits) {
    dropped += 1
    unit *= 10
  }

  F64.from_decimal((whole + unit / 2) / unit, exponent + dropped)
}
