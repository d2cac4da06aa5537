// The steps that many tests take on their way to what they check.
import ./balance { Balance }
import ./mistake { Mistake }
import ./optimizer
import ./plant { Plant }
import ./plant_file
import ./samples
import ./steam { Tables }

pub fn plant_of(text: Str) -> Plant { Plant(plant_file.read(text)) }

// One of the plants in examples/.
pub fn example(name: Str) -> Plant { plant_of(samples.text("{name}.plant")) }

// Solves the plant at the pressures in its file.
pub fn as_described(plant: Plant, tables: Tables = samples.tables) -> Balance {
  balance.solve(plant, tables, plant.described_pressures())
}

pub fn best_of(plant: Plant, tables: Tables = samples.tables) -> Balance {
  optimizer.optimize(plant, tables, as_described(plant, tables), plant.free_levels())
}

// The line and the message of the mistake that `read` finds. The line is 0 if it has none.
pub fn mistake_in<T: Owned>(read: fn() -> T fails Mistake) -> Text {
  _ = read() catch e { return "{e.line else 0}: {e.message}" }
  "none"
}
