fn percentages_in(reason: Rejection) -> List<F64> {
  message = reason.message()
  message.words().filter_map(word => word.cut('%').0.to_float())
}

test "the numbers in a rejection show that the rule is broken, however narrowly" (
  thousandths: u16,
) {
  limit = F64(thousandths) / 100_000.0
  excess = 0.3.powi(each(1..25))

  [wetness, allowed] = percentages_in(:too_wet("lp", limit + excess, limit))
    else panic("it gives the wetness and the limit")
  expect wetness > allowed
  expect wetness.is_near(100.0 * (limit + excess), 0.0051)
    and allowed.is_near(100.0 * limit, 0.0051)

  [flow] = percentages_in(:negative_flow("tap", -excess)) else panic("it gives the flow")
  expect flow < 0.0 and flow.is_near(-100.0 * excess, 0.0051)
}
