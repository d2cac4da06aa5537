import ./helpers { plant_of }
import ./samples

fn bleeds_of(text: Str) -> List<F64> {
  plant = plant_of(text)
  streams = solve(plant, samples.tables, plant.described_pressures())
  plant.bleeds.map(bleed => streams.flows[bleed.link])
}

// These are the answers to a worked example in a textbook.
test "a closed heater that drains back into an open one" {
  bleeds = bleeds_of(samples.textbook)
  expect bleeds[0].is_near(0.1522, 0.0005) and bleeds[1].is_near(0.0941, 0.0005)
}

// Worked by hand. With this terminal difference the feedwater leaves with the drain's enthalpy,
// 1087.4. It enters with 640.1 + 0.001093 * (15000 - 500) = 655.9, and the steam brings 3154.0.
test "a closed heater whose drain is pumped forward" {
  bleeds = bleeds_of(samples.text("pumped-drain.plant").replace("ttd=0K", "ttd=2.9K"))
  expect bleeds[0].is_near((1087.4 - 655.9) / (3154.0 - 655.9), 0.0005)
  expect bleeds[1].is_near((1.0 - bleeds[0]) * (640.1 - 192.3) / (3013.6 - 192.3), 0.0005)
}

test "a drain that's pumped into an open heater does what it would in a mixer just before it" {
  moved = samples.text("station.plant")
    .replace("h2 -> mixer -> h3", "h2 -> h3")
    .replace("h4 -> deaerator", "h4 -> mixer -> deaerator")
  into_mixer = bleeds_of(moved)
  into_heater = bleeds_of(moved.replace("mixer.drains", "deaerator.drains"))
  for at, bleed in into_mixer { expect bleed > 0.0 and bleed.is_near(into_heater[at], 1e-9) }
}
