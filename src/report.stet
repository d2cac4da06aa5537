// The sections of what the command prints.
import unicode { Align }
import ./balance { Balance }
import ./design { Part }
import ./optimizer { Restraint }
import ./plant { Plant }
import ./rounding { Digits, Obstacle }
import ./steam { Phase }
import ./units
import ./worth { Outcome, Study, WithoutLoss }

fn section(title: Str, rows: [List<Text>], alignments: [Align]) -> Text {
  lines = unicode.format_table(rows, alignments).lines().map(line => "  {line}".trim_end() + "\n")
  "{title}\n{lines.join("")}"
}

fn phase_name(phase: Phase) -> Text {
  match phase {
    :subcooled => "liquid"
    :saturated(quality) if quality == 0.0 => "saturated liquid"
    :saturated(quality) if quality == 1.0 => "saturated vapor"
    :saturated(quality) => "wet, x = {quality.to_fixed(4)}"
    :superheated => "superheated"
  }
}

fn blocked_move(plant: Plant, restraint: Restraint) -> Text {
  tap = plant.levels[restraint.level].tap else panic("only a tap makes a level free")
  direction = if restraint.is_upward { "higher" } else { "lower" }
  "{tap} can't go {direction}"
}

fn restraint_note(plant: Plant, restraint: Restraint) -> Text {
  "{blocked_move(plant, restraint)}: {restraint.reason.message()}"
}

// Each outcome comes with the words for its design. Only the first edge is shown for each tap and
// direction, and for each reason that has no tap.
fn edge_lines(plant: Plant, outcomes: [(Text, Outcome)]) -> Text {
  var lines = "", shown = Set<Text>()
  for (compared, outcome) in outcomes {
    for edge in outcome.edges {
      (subject, note) = match edge {
        :restraint(held) => (blocked_move(plant, held), restraint_note(plant, held))
        :no_design(reason) => (reason.message(), reason.message())
      }

      if shown.add(subject) { lines.add("  {compared}, {note}\n") }
    }
  }

  lines
}

pub fn obstacle_line(digits: Digits, obstacle: Obstacle) -> Text {
  "  the pressures can't be rounded to {digits.with_noun("digit", "digits")}: {obstacle.message()}\n"
}

pub fn pressures(plant: Plant, described: Balance, best: Balance, restraints: [Restraint]) -> Text {
  proved require described.obeys_rules(plant) and best.obeys_rules(plant)
  proved require best.keeps_to(plant, plant.design())
  proved require best.efficiency >= described.efficiency

  var rows: List<List<Text>> = [
    ["tap", "heater", "described kPa", "bleed %", "optimized kPa", "bleed %"],
  ]
  for bleed in plant.bleeds {
    rows.push([
      bleed.tap,
      plant.heater_name(bleed),
      units.kilopascals(described.pressures[bleed.level]),
      units.percent(described.streams.flows[bleed.link], 2),
      units.kilopascals(best.pressures[bleed.level]),
      units.percent(best.streams.flows[bleed.link], 2),
      if plant.levels[bleed.level].is_free { "" } else { "fixed" },
    ])
  }

  section("Bleed pressures", rows, [:left, :left, :right, :right, :right, :right])
    + restraints.map(restraint => "  {restraint_note(plant, restraint)}\n").join("")
}

pub fn states(title: Str, plant: Plant, solved: Balance) -> Text {
  proved require solved.obeys_rules(plant)
  proved require solved.keeps_to(plant, plant.design())

  var rows: List<List<Text>> = [
    ["connection", "flow %", "p kPa", "T C", "h kJ/kg", "s kJ/kg.K", "phase"],
  ]
  for unit in plant.units {
    for link in unit.side_outlets + [unit.outlet] {
      state = solved.streams.states[link]
      rows.push([
        plant.links[link].label,
        units.percent(solved.streams.flows[link], 2),
        units.kilopascals(state.pressure),
        state.point.temperature.to_fixed(1),
        state.point.enthalpy.to_fixed(1),
        state.point.entropy.to_fixed(4),
        phase_name(state.phase),
      ])
    }
  }

  section("State at each connection, {title}", rows, [
    :left,
    :right,
    :right,
    :right,
    :right,
    :right,
  ])
}

fn loss_row(plant: Plant, solved: Balance, part: Part) -> List<Text> {
  wired = plant.layout.wired
  leaving = wired.leaving(part.name, :main)
  link = if part.kind is :tap(_) { leaving } else { wired.entering(part.name, :main) }
  inlet = solved.streams.states[link].pressure

  // No connection shows the far side of a stage's valves or a bleed line.
  outlet = if part.kind is :stage(_) | :tap(_) {
    part.loss.after(inlet)
  } else {
    solved.streams.states[leaving].pressure
  }

  [part.name, units.kilopascals(inlet), units.kilopascals(outlet)]
}

// It's rounded first, so that a loss that costs next to nothing isn't shown as -0.000.
fn points_lost(with_loss: F64, without_loss: F64?) -> Text {
  efficiency = without_loss else return "rejected"
  (100.0 * (efficiency - with_loss)).round_to(3).to_fixed(3)
}

// Returns none if there are no rows, since a plant with no losses has no such section.
fn loss_table(more_headings: [Text], rows: [List<Text>]) -> Text? {
  if rows.is_empty() { return none }
  heading: List<Text> = ["part", "in kPa", "out kPa"]
  section("Pressure losses", [heading + more_headings] + rows, [:left, :right, :right, :right])
}

pub fn losses(plant: Plant, solved: Balance) -> Text? {
  proved require solved.obeys_rules(plant)

  loss_table([], plant.design().parts_with_losses().map(part => loss_row(plant, solved, part)))
}

// The same section, with the points that each loss costs.
pub fn losses_with_costs(plant: Plant, solved: Balance, costs: [WithoutLoss]) -> Text? {
  proved require solved.obeys_rules(plant)
  proved require every cost in costs { worth.is_fair(cost.outcome.cycle, plant.design()) }

  rows = costs.map(cost => {
    loss_row(plant, solved, cost.part) + [points_lost(cost.with_loss, cost.outcome.efficiency())]
  })

  outcomes = costs.map(cost => ("without the loss in {cost.part.name}", cost.outcome))
  (try loss_table(["points lost"], rows)) + edge_lines(plant, outcomes)
}

pub fn energy(solved: Balance) -> Text {
  totals = solved.energy
  rows: List<List<Text>> = [
    ["fuel burned", totals.fuel.to_fixed(1)],
    ["heat into the steam", totals.heat_in.to_fixed(1)],
    ["heat out at the condenser", totals.heat_out.to_fixed(1)],
    ["turbine work", totals.turbine.to_fixed(1)],
    ["generator output", totals.generator.to_fixed(1)],
    ["pump work", totals.pumps.to_fixed(1)],
    ["net electricity", totals.electricity.to_fixed(1)],
  ]
  section("Energy, in kJ for each kg from the boiler", rows, [:left, :right])
}

pub fn efficiency(title: Str, solved: Balance) -> Text {
  heat_rate = (3600.0 / solved.efficiency).to_fixed(0)
  "Overall efficiency, {title}: {units.percent(solved.efficiency, 3)}% (heat rate {heat_rate} kJ/kWh)\n"
}

fn worth_row(count: Int, heater: Str, before: F64?, after: F64?) -> List<Text> {
  now = after else return ["{count}", heater, "rejected"]
  row: List<Text> = ["{count}", heater, units.percent(now, 3)]
  earlier = before else return row
  row + [units.percent(now - earlier, 3), units.percent(1.0 - earlier / now, 2)]
}

// Each row has the heater that it adds, and its efficiency if it has a design.
fn worth_table(additions: [(Text, F64?)]) -> Text {
  var rows: List<List<Text>> = [
    ["heaters", "added", "efficiency %", "points gained", "fuel saved %"],
  ]
  var before: F64? = none
  for count, (heater, after) in additions {
    rows.push(worth_row(count, heater, before, after))
    before = after
  }

  title = "What each additional heater is worth, with the pressures optimized again for each"
  section(title, rows, [:right, :left, :right, :right, :right])
}

// The heaters are named in the order of the table of bleeds.
fn with_heaters(plant: Plant, kept: [Text]) -> Text {
  if kept.is_empty() { return "with no heaters" }
  names = plant.bleeds.map(bleed => copy plant.heater_name(bleed)).filter(name => kept.has(name))
  "with only {names.join(" and ")}"
}

pub fn heater_worth(plant: Plant, study: Study) -> Text {
  proved require study.obeys_rules(plant.design())

  additions = study.rows.map(row => (copy (row.heaters.last() else ""), row.outcome.efficiency()))
  outcomes = study.held_back.map(row => (with_heaters(plant, row.heaters), row.outcome))
  worth_table(additions) + edge_lines(plant, outcomes)
}
