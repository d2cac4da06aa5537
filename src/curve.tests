const cool = Point { temperature: 200.0, enthalpy: 2800.0, entropy: 6.5 }
const warm = Point { temperature: 300.0, enthalpy: 3000.0, entropy: 7.0 }
const hot = Point { temperature: 400.0, enthalpy: 3300.0, entropy: 7.25 }

test "any property finds the same point between two rows" {
  halfway = Point { temperature: 350.0, enthalpy: 3150.0, entropy: 7.125 }
  property = each(Property.all)
  expect find([cool, warm, hot], property, halfway.get(property)) == halfway
}

test "a row comes back as it was written" {
  row = each(cool, warm, hot)
  expect find([cool, warm, hot], :entropy, row.entropy) == row
  expect find([row], :enthalpy, row.enthalpy) == row
}

test "nothing is found beyond the rows" {
  expect find([cool, warm, hot], :temperature, each(199.999, 400.001, F64.nan())) is none
  expect find([], :temperature, 300.0) is none
}

test "pressures are spaced by their ratios" {
  expect log_share_of(10.0, 1000.0, 100.0).is_near(0.5, 1e-12)
}
