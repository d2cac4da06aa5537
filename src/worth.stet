// What each additional heater is worth. Starting from none, it adds whichever heater gains the
// most, and optimizes the pressures again each time.
import ./balance { Balance }
import ./optimizer
import ./plant { Plant }
import ./removal
import ./steam { Tables }

// The efficiency with this heater and those before it, or none if no acceptable design was found.
pub data Addition { heater: Text, efficiency: F64? }

pub data Study { without_heaters: F64?, additions: List<Addition> }

// The best efficiency with only these heaters. An exhaust whose tap is gone stays free to move, or
// the gain from a better reheat pressure would be put down to that tap's heater.
fn best_with(plant: Plant, tables: Tables, best: Balance, kept: [Text]) -> F64? {
  smaller = removal.with_only(plant, kept)
  var pressures = List<F64>(), free = List<Size>()
  for at, level in smaller.levels {
    original = plant.levels.find_where(other => other.owner == level.owner)
      else panic("taking heaters out adds no level")
    pressures.push(best.pressures[original])
    if plant.levels[original].is_free { free.push(at) }
  }

  start = try optimizer.acceptable_near(smaller, tables, pressures, free)
  optimizer.optimize(smaller, tables, start, free).efficiency
}

// `best` is the whole plant, optimized.
pub fn study(plant: Plant, tables: Tables, best: Balance) -> Study {
  var waiting = plant.bleeds.map(bleed => copy plant.heater_name(bleed))
  var added = List<Text>(), additions = List<Addition>()
  while waiting.size > 1 {
    outcomes = waiting.map(heater => best_with(plant, tables, best, copy added + [heater]))

    // An acceptable design's efficiency is above zero, so any of them beats having none.
    choice = outcomes.find_max_by(outcome => outcome else 0.0) else panic("a heater is waiting")
    heater = waiting.remove(choice)
    added.push(heater)
    additions.push(Addition { heater, efficiency: outcomes[choice] })
  }

  for heater in waiting {
    additions.push(Addition { heater, efficiency: best.efficiency })
  }

  Study { without_heaters: best_with(plant, tables, best, []), additions }
}
