// balance.tests has the rejections, as a student meets them.
import ./helpers { as_described, plant_of }
import ./samples

test "the check of the pressures notices a wrong one" {
  plant = plant_of(samples.textbook.replace("C\n", "C loss=5%\n"))
  var states = copy as_described(plant).streams.states
  expect are_kept(plant, states)

  states[each(0..states.size)].pressure *= each(0.999, 1.001)
  expect not are_kept(plant, states)
}
