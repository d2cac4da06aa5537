test "a pressure keeps just so many digits, and one that has no more stays as it is" {
  expect as_printed(2099.0, 2) == 2100.0
  expect as_printed(83.89, 1) == 80.0
  expect as_printed(83.89, 2) == 84.0
  expect as_printed(83.89, 3) == 83.9
  expect as_printed(500.0, 3) == 500.0
}

test "a half goes up, and anything short of it goes down" {
  expect as_printed(1250.0, 2) == 1300.0
  expect as_printed(8.35, 2) == 8.4
  expect as_printed(1.005, 3) == 1.01
  expect as_printed(999.5, 3) == 1000.0
  expect as_printed(1499.0, 1) == 1000.0
  expect as_printed(1249.9999999999998, 2) == 1200.0
}

// As it's done by hand: keep the first digits, and add one if the next is 5 or more.
test "every pressure of four digits is rounded by its next digit" {
  digits = each(1, 2, 3)
  exponent = each(-4..2)
  for whole in 1000..10_000 {
    written = "{whole}"
    kept = written[..digits].to_int() else panic("they're digits")
    by_hand = "{if written[digits] >= '5' { kept + 1 } else { kept }}e{exponent + 4 - digits}"
    expect as_printed(F64.from_decimal(whole, exponent), digits) == by_hand.to_float()
  }
}

test "the three ways differ at a half, and just short of one" {
  expect (nearest(1.005, 3), as_by_hand(1.005, 3), as_printed(1.005, 3)) == (1.0, 1.01, 1.01)

  short = 1249.9999999999998
  expect (nearest(short, 2), as_by_hand(short, 2), as_printed(short, 2)) == (1200.0, 1300.0, 1200.0)
}
