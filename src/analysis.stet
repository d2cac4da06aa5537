// Solves and optimizes a plant, and puts the report's sections together.
import ./balance { Balance }
import ./optimizer
import ./plant { Plant }
import ./report
import ./rounding { Digits }
import ./steam { Tables }
import ./worth

// A section or a line that the report leaves out is none.
fn joined(pieces: [Text?], separator: Str = "") -> Text {
  pieces.filter_map(piece => piece).join(separator)
}

fn described_report(plant: Plant, described: Balance) -> List<Text?> {
  proved require described.obeys_rules(plant)
  proved require plant.is_as_described(described.pressures)

  [
    report.states("as described", plant, described),
    report.losses(plant, described),
    report.energy(described),
    report.efficiency("as described", described),
  ]
}

fn optimized_report(
  plant: Plant,
  tables: Tables,
  described: Balance,
  digits: Digits?,
) -> List<Text?> {
  proved require described.obeys_rules(plant)
  proved require plant.is_as_described(described.pressures)

  free = plant.free_levels()
  best = optimizer.optimize(plant, tables, described, free)
  var shown = copy best, not_rounded: Text? = none, before_rounding: Text? = none
  if digits is some(count) {
    before_rounding = report.efficiency("before rounding", best)
    shown = rounding.round(plant, tables, described, best, count) catch obstacle {
      not_rounded = report.obstacle_line(count, obstacle)
      best
    }
  }

  restraints = optimizer.restraints(plant, tables, shown, free)

  // Points lost and the table of worth compare unrounded designs, so they go by `best`.
  [
    joined([report.pressures(plant, described, shown, restraints), not_rounded]),
    report.states("optimized", plant, shown),
    report.losses_with_costs(plant, shown, worth.without_each_loss(plant, tables, best)),
    report.energy(shown),
    joined([
      report.efficiency("as described", described),
      report.efficiency("optimized", shown),
      before_rounding,
    ]),
    report.heater_worth(plant, worth.study(plant, tables, best)),
  ]
}

// All that the command prints. It fails with a Rejection if the described design isn't acceptable.
pub fn report_on(
  plant: Plant,
  tables: Tables,
  as_described: Bool = false,
  digits: Digits? = none,
) -> Text {
  described = balance.solve(plant, tables, plant.described_pressures())
  sections = if as_described or plant.bleeds.is_empty() {
    described_report(plant, described)
  } else {
    optimized_report(plant, tables, described, digits)
  }

  joined(sections, "\n")
}
