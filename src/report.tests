test "a row with no acceptable design says so, and the next has no gain to show" {
  rows = worth_table(0.3, [("a", 0.4), ("b", none), ("c", 0.45)])
    .lines()[2..]
    .map(line => line.words().list().join(" "))
  expect rows == ["0 30.000", "1 a 40.000 10.000 25.00", "2 b rejected", "3 c 45.000"]
}
