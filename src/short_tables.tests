// The lines that name a state when the tables hold a comparison back.
import server/scenarios { run_command }
import ./analysis
import ./audit
import ./main { expect_report, with_files }
import ./rejection { Rejection }
import ./samples { TableFiles, coarse_tables, example_tables, plant_text }
import ./steam { Tables }
import ./trains { Station }

test "the states that hold the table of worth back are named under it" with scenarios {
  tables = example_tables.isobars_where(pressure => pressure >= 1000.0)
  expect_report("", plant_text("short-tables"), tables, "short-tables")
}

test "the state that leaves a loss with no figure is named under the losses" with scenarios {
  tables = coarse_tables.with_short_isobar(2000.0, 550.0)
  expect_report("", plant_text("short-isobar"), tables, "short-isobar")
}

// Returns whether the whole plant isn't held back by these tables, and yet a column of this section
// would change with all the example's rows. The section then has to name a state.
fn check_held_back(station: Station, short: Tables, title: Str, column: Int) -> Bool {
  if station.bleeds.is_empty() { return false }
  report = analysis.report_on(station.plant(), short) catch Rejection(_) { return false }
  if audit.section_of(report, "Bleed pressures").contains("outside the") { return false }
  fuller = analysis.report_on(station.plant(), samples.tables)
  if audit.has_same_figures(report, fuller, title, column) { return false }
  expect audit.section_of(report, title).contains("outside the tables: ")
  true
}

// These two have fixed seeds, since a rare station has a second peak that only one run finds.
test "a table of worth that would change with fuller tables names a state" {
  set_time_limit(120s)
  var held_back = 0
  for lowest in [200.0, 500.0, 1000.0] {
    short = example_tables.isobars_where(pressure => pressure >= lowest).read()
    for seed in 0..1000 {
      if check_held_back(trains.draw(u64(seed), 2), short, "What each", 2) { held_back += 1 }
    }
  }

  expect held_back >= 5
}

test "points lost that would change with fuller tables name a state" {
  set_time_limit(120s)
  var held_back = 0
  for seed in 0..1000 {
    station = trains.draw_with_losses(u64(seed), 1)
    if station.stages[0].reheat_loss is :nothing { continue }
    short = example_tables.with_short_isobar(station.stages[0].exhaust, 425.0).read()
    if check_held_back(station, short, "Pressure losses", 3) { held_back += 1 }
  }

  expect held_back >= 10
}

// The lines under the table of this section.
fn notes_under(title: Str, report: Str) -> List<Text> {
  section = audit.section_of(report, title)
  section.lines().filter(line => line.contains(": ")).map(line => copy line.trim())
}

test "each table has the first line for each tap and direction, row by row, rounded or not"
    with scenarios {
  tables = TableFiles {
    ..example_tables.isobars_where(pressure => pressure >= 1000.0),
    saturated: example_tables.saturated.cut_text("\n1800,").0,
  }

  too_high = "t3 can't go higher: outside the saturation table: h3.drain -> h2.drains at 1603 kPa"
  too_low = "at 998 kPa and s = 6.7264 kJ/kg.K"
  with_files(plant_text("three-heaters"), tables, () => {
    report = run_command("{each("", "--digits 2 ")}plant sat sup").stdout
    expect notes_under("Pressure losses", report) == [
      "without the loss in h2, {too_high}",
      "without the loss in h2, t2 can't go lower: outside the tables: t2 -> h2.steam {too_low}",
    ]
    expect notes_under("What each", report) == [
      "with only h3, t3 can't go lower: outside the tables: t3 -> h3.steam {too_low}",
      "with only h2, t2 can't go lower: outside the tables: t2 -> h2.steam {too_low}",
      "with only h1, t1 can't go higher: outside the tables: t1 -> h1.steam at 273.2 kPa and h = 2720.7 kJ/kg",
      "with only h3 and h2, {too_high}",
    ]
  })
}

test "an exhaust that's held back once its tap is gone still goes by the tap's name"
    with scenarios {
  with_files(plant_text("exhaust-tap"), example_tables.with_short_isobar(3000.0, 425.0), () => {
    expect notes_under("What each", run_command("plant sat sup").stdout) == [
      "with no heaters, t can't go higher: outside the tables: r -> lp at 3006 kPa and T = 550.0 C",
    ]
  })
}

test "the line about a held-back exhaust comes directly under the table of worth" with scenarios {
  isobars = [10.0, 50.0, 100.0, 200.0, 500.0, 1e3, 2e3, 3e3, 4e3, 8e3, 12e3, 15e3]
  tables = TableFiles { ..example_tables, saturated: coarse_tables.saturated }
    .isobars_where(pressure => isobars.has(pressure))
    .with_short_isobar(3000.0, 425.0)
  expect_report("", plant_text("exhaust-tap"), tables, "exhaust-tap")
}
