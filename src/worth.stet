// What each additional heater is worth, and what each loss costs. Both come from changing the
// plant, and optimizing its pressures again.
import ./balance { Balance }
import ./design { Design, Part }
import ./levels { Level }
import ./optimizer { Restraint }
import ./plant { Plant }
import ./rejection { Rejection }
import ./removal
import ./steam { Tables }

// The design behind a row of a table: a plant with fewer heaters or losses, at its best pressures.
pub data Cycle { plant: Plant, best: Balance }

// A state outside the tables that held a search back. It either stopped a pressure, whose level is
// the whole plant's, or it stopped the first solve of a search that found no design.
pub type Edge = restraint(Restraint) | no_design(Rejection)

// What a search found, which is none if no design was acceptable, and where the tables held it
// back.
pub data Outcome { cycle: Cycle?, edges: List<Edge> }

pub fn Outcome.efficiency(self) -> F64? { @cycle?.best.efficiency }

// The plant with only these heaters, which are in the order that they were added.
pub data WithHeaters { heaters: List<Text>, outcome: Outcome }

// The plant without this part's loss. `with_loss` is the whole plant's optimized efficiency.
pub data WithoutLoss { part: Part, with_loss: F64, outcome: Outcome }

// The first row has no heaters, and each of the others adds one. `held_back` has each set of
// heaters that met an edge, row by row, whether or not it was chosen.
pub data Study { rows: List<WithHeaters>, held_back: List<WithHeaters> }

// A row's design obeys the rules, with the student's own limit and the pressures that they fixed.
pub spec fn is_fair(row: Cycle?, described: Design) -> Bool {
  opaque

  if row is some(cycle) {
    cycle.best.obeys_rules(cycle.plant)
      and identical(cycle.plant.design().max_wetness, described.max_wetness)
      and cycle.best.keeps_to(cycle.plant, described)
  }
}

pub spec fn Study.obeys_rules(self, described: Design) -> Bool {
  every row in @rows { is_fair(row.outcome.cycle, described) }
}

// The position in the whole plant of a level of what's left of it.
fn original(plant: Plant, level: Level) -> Size {
  claim result < plant.levels.size and plant.levels[result].owner == level.owner

  plant.levels.find_where(other => other.owner == level.owner)
    else panic("taking heaters out adds no level")
}

// Of the whole plant's pressures, those that `smaller` has a level for.
fn carried_over(plant: Plant, smaller: Plant, pressures: [F64]) -> List<F64> {
  claim if plant.is_allowed_by(plant.design(), pressures) {
    smaller.is_allowed_by(plant.design(), result)
  }

  smaller.levels.map(level => pressures[original(plant, level)])
}

// An exhaust whose tap is gone stays free to move, or the gain from a better reheat pressure would
// be put down to that tap's heater.
fn still_free(plant: Plant, smaller: Plant) -> List<Size> {
  claim every at in result {
    at < smaller.levels.size and plant.design().frees(smaller.levels[at].owner)
  }

  var free = List<Size>()
  for at, level in smaller.levels {
    if plant.levels[original(plant, level)].is_free { free.push(at) }
  }

  free
}

// Whether what's left of the plant is acceptable at the pressures that the student wrote.
spec fn runs_as_written(plant: Plant, tables: Tables, smaller: Plant) -> Bool {
  written = carried_over(plant, smaller, plant.described_pressures())
  optimizer.attempt(smaller, tables, written) is not none
}

// The states outside the tables that hold back the pressures of `optimized`, which is a design for
// `smaller`.
fn edges_around(plant: Plant, tables: Tables, smaller: Plant, optimized: Balance) -> List<Edge> {
  optimizer.restraints(smaller, tables, optimized, still_free(plant, smaller))
    .filter(held => held.reason.is_outside_tables())
    .map(held => Edge.restraint(Restraint {
      ..held,
      level: original(plant, smaller.levels[held.level]),
    }))
}

// The best design for what's left of the plant. The search starts near the whole plant's optimized
// pressures, or failing that, at the written ones.
fn optimized_again(plant: Plant, tables: Tables, best: Balance, smaller: Plant) -> Outcome {
  proved require plant.is_allowed_by(plant.design(), best.pressures)
  proved require identical(smaller.design().max_wetness, plant.design().max_wetness)
  claim is_fair(result.cycle, plant.design())
  claim if runs_as_written(plant, tables, smaller) { result.cycle is not none }

  free = still_free(plant, smaller)
  pressures = carried_over(plant, smaller, best.pressures)
  written = carried_over(plant, smaller, plant.described_pressures())
  start = optimizer.acceptable_near(smaller, tables, pressures, free) catch reason {
    optimizer.attempt(smaller, tables, written) else return Outcome {
      cycle: none,
      edges: if reason.is_outside_tables() { [:no_design(reason)] } else { [] },
    }
  }

  optimized = optimizer.optimize(smaller, tables, start, free)
  edges = edges_around(plant, tables, smaller, optimized)

  // The rule about the levels gives the one about the connections.
  prove smaller.is_allowed_by(plant.design(), optimized.pressures)
  Outcome { cycle: Cycle { plant: smaller, best: optimized }, edges }
}

// The best design with only these heaters.
fn best_with(plant: Plant, tables: Tables, best: Balance, heaters: [Text]) -> WithHeaters {
  proved require plant.is_allowed_by(plant.design(), best.pressures)
  claim is_fair(result.outcome.cycle, plant.design())
  claim if runs_as_written(plant, tables, removal.with_only(plant, heaters)) {
    result.outcome.cycle is not none
  }

  outcome = optimized_again(plant, tables, best, removal.with_only(plant, heaters))
  WithHeaters { heaters, outcome }
}

fn WithHeaters.is_held_back(self) -> Bool { not @outcome.edges.is_empty() }

// Starting from no heaters, this adds whichever gains the most. `best` is the whole plant,
// optimized.
pub fn study(plant: Plant, tables: Tables, best: Balance) -> Study {
  proved require best.obeys_rules(plant) and plant.is_allowed_by(plant.design(), best.pressures)
  claim result.obeys_rules(plant.design())

  var rows: List<WithHeaters> = [best_with(plant, tables, best, [])]
  var held_back = rows.filter(row => row.is_held_back())
  var waiting = plant.bleeds.map(bleed => copy plant.heater_name(bleed)), added = List<Text>()
  while waiting.size > 1 {
    tried = waiting.map(heater => best_with(plant, tables, best, copy added + [heater]))
    held_back.append(tried.filter(row => row.is_held_back()))

    // An acceptable design's efficiency is above zero, so any of them beats having none.
    choice =
      tried.find_max_by(row => row.outcome.efficiency() else 0.0) else panic("a heater is waiting")
    added.push(waiting.remove(choice))
    rows.push(tried[choice])
  }

  // The last heater makes the whole plant, whose edges are among its own notes.
  whole = Outcome { cycle: Cycle { plant, best }, edges: [] }
  prove is_fair(whole.cycle, plant.design())
  if not waiting.is_empty() {
    rows.push(WithHeaters { heaters: added + waiting, outcome: whole })
  }

  Study { rows, held_back }
}

// For each loss, in the order of the plant file, the best design without just that one.
pub fn without_each_loss(plant: Plant, tables: Tables, best: Balance) -> List<WithoutLoss> {
  proved require plant.is_allowed_by(plant.design(), best.pressures)
  claim every row in result { is_fair(row.outcome.cycle, plant.design()) }
  claim every at, part in plant.design().parts_with_losses() {
    if runs_as_written(plant, tables, removal.without_loss(plant, part.name)) {
      result[at].outcome.cycle is not none
    }
  }

  plant.design().parts_with_losses().map(part => WithoutLoss {
    part,
    with_loss: best.efficiency,
    outcome: optimized_again(plant, tables, best, removal.without_loss(plant, part.name)),
  })
}
