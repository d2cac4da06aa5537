import ./helpers { mistake_in }
import ./plant_file
import ./samples

// What's wrong with the textbook plant after this edit.
fn complaint(before: Str, after: Str) -> Text {
  mistake_in(() => Wiring(plant_file.read(samples.textbook.replace(before, after))))
}

const drain = "heater.drain -> deaerator.drains"

test "the textbook plant has no loose ends" { expect complaint(drain, drain) == "none" }

test "an outlet with no pipe or with two is refused" {
  expect complaint(drain, "") == "12: outlet heater.drain should connect to one inlet, and not 0"
  expect complaint(drain, "{drain}\n{drain}")
    == "12: outlet heater.drain should connect to one inlet, and not 2"
  expect complaint(drain, "{drain}\nhp -> condenser.drains")
    == "3: outlet hp should connect to one inlet, and not 2"
}

test "only drains share an inlet, and only they may be left empty" {
  expect complaint(drain, "heater.drain -> condenser")
    == "8: inlet condenser should be fed by one outlet, and not 2"
  expect complaint("heater.steam", "deaerator.drains")
    == "12: inlet heater.steam should be fed by one outlet, and not 0"
}

test "a pipe has to join an outlet and an inlet that exist" {
  expect complaint(drain, "heater.drain -> sump") == "20: there's no part named sump"
  expect complaint(drain, "heater.drain -> pump1.drains") == "20: there's no inlet pump1.drains"
  expect complaint(drain, "heater.drain -> hp-tap") == "20: there's no inlet hp-tap"
  expect complaint(drain, "{drain}\ndeaerator.drain -> condenser.drains")
    == "10: there's no outlet deaerator.drain for a pipe to leave"
  expect complaint("pump2", "pump1") == "11: there's already a part named pump1"
}
