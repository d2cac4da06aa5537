import ./helpers { as_described, plant_of }
import ./samples { tables }

// The textbook plant with its taps at these pressures. They lie on either side of 700 kPa.
fn textbook(upper: Str, lower: Str) -> Plant {
  text = samples.textbook.replace("=2MPa", "={upper}").replace("=0.3MPa", "={lower}")
  plant_of(text)
}

// What's made of a search that ended with its taps at these pressures.
fn rounded_from(plant: Plant, upper: F64, lower: F64, digits: Digits) -> List<F64> {
  best = balance.solve(plant, tables, [8000.0, upper, 700.0, lower, 8.0])
  round(plant, tables, as_described(plant), best, digits).pressures
}

test "only the free pressures are rounded" {
  expect rounded_from(textbook("2MPa", "0.3MPa"), 1230.0, 178.1, 2)
    == [8000.0, 1200.0, 700.0, 180.0, 8.0]
  expect rounded_from(textbook("1234.5kPa fixed", "0.3MPa"), 1234.5, 178.1, 1)
    == [8000.0, 1234.5, 700.0, 200.0, 8.0]
}

test "round pressures that break a rule are refused" {
  expect rounded_from(textbook("2MPa", "0.3MPa"), 740.0, 178.1, 1) fails :rejected(
    :not_falling(_, _)
  )
}

test "round pressures may be just as efficient as the described ones, but no less" {
  expect rounded_from(textbook("1000kPa", "200kPa"), 1230.0, 178.1, 1)
    == [8000.0, 1000.0, 700.0, 200.0, 8.0]
  expect rounded_from(textbook("1200kPa", "180kPa"), 1230.0, 178.1, 1) fails :worse(_, _)
}
