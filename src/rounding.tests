import ./helpers { as_described, plant_of }
import ./samples { tables }

test "a pressure keeps just so many digits, and one that has no more stays as it is" {
  expect significant(2099.0, 2) == 2100.0
  expect significant(83.89, 1) == 80.0
  expect significant(83.89, 2) == 84.0
  expect significant(83.89, 3) == 83.9
  expect significant(500.0, 3) == 500.0
}

test "a half goes up, and anything short of it goes down" {
  expect significant(1250.0, 2) == 1300.0
  expect significant(8.35, 2) == 8.4
  expect significant(1.005, 3) == 1.01
  expect significant(999.5, 3) == 1000.0
  expect significant(1499.0, 1) == 1000.0
  expect significant(1249.9999999999998, 2) == 1200.0
}

// As it's done by hand: keep the first digits, and add one if the next is 5 or more.
test "every pressure of four digits is rounded by its next digit" {
  digits = each(1, 2, 3)
  exponent = each(-4..2)
  for whole in 1000..10_000 {
    written = "{whole}"
    kept = written[..digits].to_int() else panic("they're digits")
    by_hand = "{if written[digits] >= '5' { kept + 1 } else { kept }}e{exponent + 4 - digits}"
    expect significant(F64.from_decimal(whole, exponent), digits) == by_hand.to_float()
  }
}

// The textbook plant with its taps at these pressures. They lie on either side of 700 kPa.
fn textbook(upper: Str, lower: Str) -> Plant {
  text = samples.textbook.replace("=2MPa", "={upper}").replace("=0.3MPa", "={lower}")
  plant_of(text)
}

// What's made of a search that ended with its taps at these pressures.
fn rounded_from(plant: Plant, upper: F64, lower: F64, digits: Digits) -> List<F64> {
  best = balance.solve(plant, tables, [8000.0, upper, 700.0, lower, 8.0])
  round(plant, tables, as_described(plant), best, digits).pressures
}

test "only the free pressures are rounded" {
  expect rounded_from(textbook("2MPa", "0.3MPa"), 1230.0, 178.1, 2)
    == [8000.0, 1200.0, 700.0, 180.0, 8.0]
  expect rounded_from(textbook("1234.5kPa fixed", "0.3MPa"), 1234.5, 178.1, 1)
    == [8000.0, 1234.5, 700.0, 200.0, 8.0]
}

test "round pressures that break a rule are refused" {
  expect rounded_from(textbook("2MPa", "0.3MPa"), 740.0, 178.1, 1) fails :rejected(
    :not_falling(_, _)
  )
}

test "round pressures may be just as efficient as the described ones, but no less" {
  expect rounded_from(textbook("1000kPa", "200kPa"), 1230.0, 178.1, 1)
    == [8000.0, 1000.0, 700.0, 200.0, 8.0]
  expect rounded_from(textbook("1200kPa", "180kPa"), 1230.0, 178.1, 1) fails :worse(_, _)
}
