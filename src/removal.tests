import ./helpers { as_described, example, plant_of }
import ./plant_file
import ./samples
import ./trains { Heater }

// The connections from the condenser on, other than those from taps.
fn feed_side(plant: Plant) -> Text {
  plant.links
    .filter(link => not link.label.ends_with(".steam"))[5..]
    .map(link => link.label)
    .join(", ")
}

const station = samples.text("station.plant")

test "a drain runs on past heaters that are gone, and the later of two pumps is kept" {
  expect feed_side(with_only(plant_of(station), ["h3", "h7"]))
    == "condenser -> feed-pump, feed-pump -> h3, h3 -> h7, h7 -> boiler, "
      + "h7.drain -> h3.drains, h3.drain -> condenser.drains"
}

test "an open heater that's gone still lets in a pumped drain" {
  plant = plant_of(station.replace("mixer.drains", "deaerator.drains"))
  expect feed_side(with_only(plant, ["h2"]))
    == "condenser -> feed-pump, feed-pump -> h2, h2 -> deaerator, deaerator -> boiler, "
      + "h2.drain -> drain-pump, drain-pump -> deaerator.drains"
}

test "with no heaters, the textbook plant is the textbook's plain reheat cycle" {
  expect as_described(with_only(example("reheat"), [])).efficiency.is_near(0.403, 0.0005)
}

test "taking out the lowest heaters is the same as never describing them" {
  train = [each(Heater.all), each(Heater.all), each(Heater.all)]
  count = each(0..=3)
  shortened = with_only(trains.plant_with(train), List.filled_by(count, at => "h{at}"))
  expected = as_described(trains.plant_with(train[..count])).efficiency
  expect as_described(shortened).efficiency.is_near(expected, 1e-12)
}

test "any choice of the station's heaters makes a well-formed plant" {
  plant = plant_of(station)
  heaters = plant.bleeds.map(bleed => copy plant.heater_name(bleed))
  for choice in 0..128 {
    var kept = List<Text>()
    for at, heater in heaters {
      if ((choice >> at) & 1) == 1 { kept.push(heater) }
    }

    smaller = with_only(plant, kept)
    expect smaller.bleeds.map(bleed => copy smaller.heater_name(bleed)) == kept
  }
}

// Swapping where two pipes end leaves no loose ends, so it reaches the later checks.
test "a plant with two pipes crossed is refused, or else balances with any heater taken out" {
  set_time_limit(120s)
  original = plant_file.read(station)
  var accepted = 0
  for first, one in original.pipes {
    for second, other in original.pipes[..first] {
      var crossed = copy original
      crossed.pipes[first] = Pipe { ..one, to: other.to, inlet: other.inlet }
      crossed.pipes[second] = Pipe { ..other, to: one.to, inlet: one.inlet }
      plant = Plant(crossed) catch _ { continue }
      heaters = plant.bleeds.map(bleed => copy plant.heater_name(bleed))
      for gone in copy heaters + ["none"] {
        smaller = with_only(plant, heaters.filter(heater => heater != gone))
        solved = as_described(smaller) catch reason {
          expect reason is not :unbalanced(_)
          continue
        }

        energy = solved.energy
        expect (energy.heat_in + energy.pumps).is_near(energy.turbine + energy.heat_out, 1e-6)
        accepted += 1
      }
    }
  }

  expect accepted > 0
}
