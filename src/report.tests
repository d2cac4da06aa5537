import ./rejection { Place }
import ./trains

test "a row with no acceptable design says so, and the next has no gain to show" {
  rows = worth_table([("", 0.3), ("a", 0.4), ("b", none), ("c", 0.45)])
    .lines()[2..]
    .map(line => line.words().list().join(" "))
  expect rows == ["0 30.000", "1 a 40.000 10.000 25.00", "2 b rejected", "3 c 45.000"]
}

test points_lost {
  0.4, 0.40123   => "0.123"
  0.4, 0.39877   => "-0.123"
  0.4, 0.3999999 => "0.000"
  0.4, none      => "rejected"
}

test "a reason with no tap is shown once" {
  outcomes = [("a", 1.0), ("b", 2.0), ("c", 1.0)].map(((compared, pressure)) => {
    place = Place { name: "here", pressure }
    (copy compared, Outcome { cycle: none, edges: [:no_design(:no_saturation(place))] })
  })

  expect edge_lines(trains.plant_with([:open]), outcomes).lines() == [
    "  a, outside the saturation table: here at 1 kPa",
    "  b, outside the saturation table: here at 2 kPa",
  ]
}
