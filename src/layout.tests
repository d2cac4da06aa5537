import ./helpers { mistake_in }
import ./plant_file
import ./samples

fn layout_of(text: Str) -> Layout { Layout(Wiring(plant_file.read(text))) }

test "the main loop is in the order of flow, and leaves out taps and drain pumps" {
  layout = layout_of(samples.text("pumped-drain.plant"))
  expect layout.around.map(part => part.name).join(" ")
    == "boiler hp reheater lp condenser pump1 deaerator pump2 heater mixer"
  expect layout.drain_pump(layout.wired.part("heater")) is some(pump) and pump.name == "pump3"
}

// What's wrong with an example after this edit.
fn complaint(name: Str, before: Str, after: Str) -> Text {
  mistake_in(() => layout_of(samples.text("{name}.plant").replace(before, after)))
}

test "parts out of order are refused" {
  expect complaint("reheat", "hp -> reheater -> lp", "hp -> lp -> reheater")
    == "16: reheater should lead to a stage, and not condenser"
  expect complaint("reheat", "pump2 -> heater -> boiler", "heater -> pump2 -> boiler")
    == "17: deaerator should lead to a pump, and not heater"
  expect complaint("reheat", "limit", "mixer stray\nstray -> stray\nlimit")
    == "14: stray isn't on the loop through the boiler"
  expect complaint("reheat", "reheater       reheater", "boiler reheater pressure=1bar")
    == "0: there should be exactly one boiler"
  expect complaint(
    "pumped-drain",
    "mixer -> boiler",
    "mixer -> condenser.drains\ntap t stage=lp pressure=1bar\nt -> boiler",
  ) == "20: mixer -> condenser.drains breaks the loop back to the boiler"
}

test "a tap belongs to a stage, and feeds a heater" {
  expect complaint("reheat", "stage=hp", "stage=reheater")
    == "4: there's no stage named reheater on the main loop"
  expect complaint("reheat", "limit", "tap t stage=lp pressure=1bar\nt -> condenser.drains\nlimit")
    == "15: t should lead to a heater's .steam"
}

test "a drain runs back, or is pumped forward" {
  expect complaint("reheat", "deaerator.drains", "condenser.drains") == "none"
  expect complaint("reheat", "deaerator.drains", "heater.drains")
    == "20: heater.drain should lead to a pump, or to the .drains of the condenser or an earlier heater"
  expect complaint("pumped-drain", "mixer.drains", "deaerator.drains")
    == "23: pump3 should lead to the .drains of a mixer or open heater after heater"
}
