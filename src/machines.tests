// The expected values are those of worked examples in thermodynamics textbooks.
import ./samples { tables }

fn at(pressure: F64) -> Place { Place { name: "here", pressure } }

fn steam_at(temperature: F64?) -> State {
  boil(tables, "boiler", Boiler { pressure: 8000.0, temperature, efficiency: 1.0 }, at(8000.0))
}

fn reason(work: fn() -> State fails Rejection) -> Text {
  _ = work() catch e { return e.message() }
  "none"
}

test "a stage delivers its efficiency's share of the ideal drop" {
  expect expand(tables, steam_at(none), 1.0, at(8.0)).point.enthalpy.is_near(1794.8, 1.0)
  expect expand(tables, steam_at(none), 0.85, at(8.0)).point.enthalpy.is_near(1939.3, 1.0)
  expect expand(tables, steam_at(480.0), 0.85, at(700.0)).point.enthalpy.is_near(2832.8, 1.0)
}

test "a pump's work is v dp over its efficiency" {
  condensate = condense(tables, at(8.0))
  pumped = pump(tables, "pump", condensate, 0.85, at(8000.0))
  expect (pumped.point.enthalpy - condensate.point.enthalpy).is_near(9.48, 0.01)
  expect pumped.phase is :subcooled and pumped.point.entropy > condensate.point.entropy
  expect reason(() => pump(tables, "pump", pumped, 0.85, at(100.0)))
    == "pump would have to pump down from 8000 to 100 kPa"
}

// The temperatures that leave a heater whose steam condenses at 212.38 C, and whose feedwater
// comes in at 133.53 C.
fn closed_outlets(drain_approach: F64?, line_pressure: F64) -> Text {
  heater = ClosedHeater { terminal_difference: 3.0, drain_approach }
  (feedwater, drain) =
    heat_closed(tables, condense(tables, at(300.0)), heater, at(line_pressure), at(2000.0))
  "{feedwater.point.temperature.to_fixed(2)} {drain.point.temperature.to_fixed(2)}"
}

test "a closed heater keeps its temperature differences, and a drain cooler never heats" {
  expect closed_outlets(none, 8000.0) == "209.38 212.38"
  expect closed_outlets(5.0, 8000.0) == "209.38 138.53"
  expect closed_outlets(100.0, 8000.0) == "209.38 212.38"
  expect closed_outlets(none, 1000.0) fails :boils(_)
}

test "a boiler has to make steam, and a reheater has to heat it" {
  expect steam_at(290.0) fails :not_steam("boiler")
  expect reheat(tables, "reheater", steam_at(480.0), 470.0, at(8000.0)) fails :reheater_cools(_, _)
}

test "a state outside the tables is named" {
  expect reason(() => steam_at(701.0)) == "outside the tables: here at 8000 kPa and T = 701.0 C"
  expect reason(() => condense(tables, at(0.9))) == "outside the saturation table: here at 0.9 kPa"
}
