// Rounds the optimized pressures to ones that somebody would specify.
import ./balance { Balance }
import ./plant { Plant }
import ./rejection { Rejection }
import ./significant
import ./steam { Tables }
import ./units

pub type Digits = Int where 1 <= it <= 3, "should be 1, 2 or 3"

// Why the design at the round pressures can't be shown as the optimized one.
pub type Obstacle = rejected(Rejection) | worse(efficiency: F64, described: F64)

pub fn Obstacle.message(self) -> Text {
  match self {
    :rejected(reason) => reason.message()
    :worse(efficiency, described) => {
      found = units.percent_apart_from(efficiency, described)
      before = units.percent_apart_from(described, efficiency)
      "the efficiency would be {found}%, and as described it's {before}%"
    }
  }
}

// The design with each of the free pressures in `best` rounded. Like the search's own result, it
// has to be acceptable, and no worse than the described one.
pub fn round(
  plant: Plant,
  tables: Tables,
  described: Balance,
  best: Balance,
  digits: Digits,
) -> Balance {
  claim if succeeds {
    result.obeys_rules(plant) and result.efficiency >= described.efficiency
  }

  claim if succeeds {
    result.pressures.size == best.pressures.size and every at, pressure in best.pressures {
      is_free = plant.levels.get(at) is some(level) and level.is_free
      identical(
        result.pressures[at],
        if is_free { significant.as_printed(pressure, digits) } else { pressure },
      )
    }
  }

  var pressures = copy best.pressures
  for at, level in plant.levels {
    if level.is_free {
      pressures[at] = significant.as_printed(best.pressures[at], digits)
    }
  }

  solved = balance.solve(plant, tables, pressures) catch reason { fail Obstacle.rejected(reason) }
  if solved.efficiency < described.efficiency {
    fail Obstacle.worse(solved.efficiency, described.efficiency)
  }

  solved
}
