test "a share is of the pressure going in, whichever side is known" {
  expect Loss.share(0.1).after(700.0) == 630.0
  expect Loss.share(0.1).before(630.0) == 700.0
  expect Loss.share(0.07).before(15_000.0) == 16_129.0
}

test "an amount can take all the pressure, or more" {
  expect Loss.amount(300.0).after(300.1) == 0.1
  expect Loss.amount(300.0).after(300.0) == 0.0
  expect Loss.amount(400.0).after(300.0) < 0.0
}

test "with no loss, nothing is rounded" {
  expect Loss.zero.after(1234.56789) == 1234.56789
  expect Loss.zero.before(1234.56789) == 1234.56789
}

test "rounding never turns a tiny loss into a rise" {
  expect Loss.amount(0.0001).after(2000.006) == 2000.006
  expect Loss.amount(0.0001).before(2000.004) == 2000.004
}

// A fraction to six significant digits, by long division in whole numbers.
fn by_hand(numerator: Int, denominator: Int) -> F64 {
  var above = numerator, below = denominator, exponent = 0
  while above / below >= 1_000_000 {
    below *= 10
    exponent += 1
  }

  while above / below < 100_000 {
    above *= 10
    exponent -= 1
  }

  F64.from_decimal((2 * above + below) / (2 * below), exponent)
}

// Many of these end in an exact half, as 221.1 kPa less 2.5% does.
test "each pressure is what long division gives" {
  thousandths = each(1, 25, 35, 70, 125, 500, 875, 999)
  share = Loss.share(F64(thousandths) / 10.0 / 100.0)
  amount = Loss.amount(F64.from_decimal(thousandths, -3))
  for tenths in 10..300_000 by 31 {
    pressure = F64.from_decimal(tenths, -1)
    expect share.after(pressure) == by_hand(tenths * (1000 - thousandths), 10_000)
    expect share.before(pressure) == by_hand(tenths * 100, 1000 - thousandths)
    expect amount.after(pressure) == by_hand(tenths * 100 - thousandths, 1000)
    expect amount.before(pressure) == by_hand(tenths * 100 + thousandths, 1000)
  }
}

test "no loss raises any pressure" (loss: Loss, pressure: F64) {
  expect not (loss.after(pressure) > pressure) and not (loss.before(pressure) < pressure)
}
