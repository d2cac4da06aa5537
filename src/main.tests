// These tests run the real main on a simulated machine.
import server/scenarios { CommandResult, run_command, start_command, write_file }
import ./audit
import ./balance
import ./rounding { Obstacle }
import ./samples { TableFiles, coarse_tables, example_tables, plant_text, report_text }
import ./trains { Station }

const textbook = samples.text("reheat.plant")

// Runs a test's commands on a machine that has these files, named plant, sat and sup.
fn with_files(plant: Str, tables: TableFiles, scene: fn()) {
  files: List<(Str, [u8])> = [
    ("plant", plant.bytes),
    ("sat", tables.saturated.bytes),
    ("sup", tables.superheated.bytes),
  ]
  scenarios.run(main, autostart: false, files: files, scene)
}

// The same, with the example tables.
fn with_plant(plant: Str, scene: fn()) { with_files(plant, example_tables, scene) }

// Expects the command to print just what's in this file of test/reports.
fn expect_report(options: Str, plant: Str, tables: TableFiles, name: Str) {
  with_files(plant, tables, () => {
    expect run_command("{options} plant sat sup") == CommandResult { stdout: report_text(name) }
  })
}

fn expect_rejection(options: Str, plant: Str, tables: TableFiles, reason: Str) {
  with_files(plant, tables, () => {
    expect run_command("{options} plant sat sup")
      == CommandResult { exit_code: 1, stderr: "bleed: design rejected: {reason}\n" }
  })
}

test "the textbook plant's whole report" with scenarios {
  (options, name) = each(("--as-described", "reheat-as-described"), ("", "reheat"))
  expect_report(options, textbook, example_tables, name)
}

test "any station's printed report obeys the rules, and its pressures can be put back" (seed: u64)
    with scenarios {
  set_time_limit(120s)
  station = trains.draw_either(seed, 3)
  with_plant(station.text(), () => {
    before = run_command("--as-described plant sat sup")
    full = run_command("plant sat sup")
    if before.exit_code != 0 {
      expect before.exit_code == 1 and before.stdout == "" and full == before
      return
    }

    audit.check_design(station, before.stdout, "as described")
    if station.bleeds.is_empty() {
      expect full == before
      return
    }

    optimized = audit.optimized_station(station, full.stdout)
    audit.check_design(optimized, full.stdout, "optimized")
    write_file("plant", optimized.text())
    after = run_command("--as-described plant sat sup")
    audit.check_comparison(full.stdout, before.stdout, after.stdout)
  })
}

test "a rejected design exits with 1, and prints no report" with scenarios {
  (before, after, reason) = each(
    ("12%", "5%", "the exhaust of lp would be 6.14% wet, and the limit is 5.00%"),
    ("440C", "750C", "outside the tables: reheater -> lp at 700 kPa and T = 750.0 C"),
    ("480C", "700.01C", "outside the tables: boiler -> hp at 8000 kPa and T = 700.01 C"),
  )
  expect_rejection("", textbook.replace(before, after), example_tables, reason)
}

test "a mistake in a file exits with 2, and says where it is" with scenarios {
  (arguments, message) = each(
    ("plant sat sup", "plant:12: outlet heater.drain should connect to one inlet, and not 0"),
    ("gone sat sup", "gone: no such file or folder"),
  )
  with_plant(textbook.replace("heater.drain", "#"), () => {
    expect run_command(arguments) == CommandResult { exit_code: 2, stderr: "bleed: {message}\n" }
  })
}

test "tables in the wrong order are refused" with scenarios {
  with_plant(textbook, () => {
    expect run_command("plant sup sat")
      == CommandResult { exit_code: 2, stderr: "bleed: sup: there's no column hf\n" }
  })
}

test "a reader that goes away ends the tool with 141" with scenarios {
  with_plant(textbook, () => {
    process = start_command("plant sat sup")
    process.close_output()
    expect process.wait_for_exit(1m) == 141
  })
}

const coarse_from_200 = coarse_tables.isobars_where(pressure => pressure >= 200.0)

test "the owner's plants with losses have the owner's reports" with scenarios {
  (options, plant, name) = each(
    ("--as-described", "reheat-with-losses", "reheat-with-losses-as-described"),
    ("--as-described", "zero-losses", "zero-losses-as-described"),
    ("", "no-heaters", "no-heaters"),
    ("", "pumped-drain-with-losses", "pumped-drain-with-losses"),
  )
  expect_report(options, plant_text(plant), coarse_from_200, name)
}

test "the owner's faulty losses are rejected" with scenarios {
  (name, reason) = each(
    (
      "tap-at-inlet",
      "pressures must fall strictly along the turbine, but lp-tap at 617.4 kPa follows lp inlet after losses at 617.4 kPa",
    ),
    ("uphill-drain", "h2.drain -> h1.drains can't drain from 494 up to 500 kPa"),
    ("no-pressure-left", "the loss in lp-tap would leave no pressure, from the 300 kPa going in"),
  )
  expect_rejection(each("", "--as-described"), plant_text(name), coarse_from_200, reason)
}

test "a loss of 100% is a mistake in the file" with scenarios {
  message = "loss should be from 0% to below 100%, or a pressure of zero or more, such as 0.5bar"
  with_files(plant_text("total-loss"), coarse_from_200, () => {
    expect run_command("plant sat sup")
      == CommandResult { exit_code: 2, stderr: "bleed: plant:4: {message}\n" }
  })
}

test "losses of zero leave the optimized report as it was" with scenarios {
  expect_report("", plant_text("zero-losses"), example_tables, "reheat")
}

test "the owner's plants have the owner's reports with round pressures" with scenarios {
  (digits, plant, name) = each(
    (2, textbook, "reheat-2-digits"),
    (1, plant_text("reheat-with-losses"), "reheat-with-losses-1-digit"),
    (2, plant_text("free-exhaust"), "free-exhaust-2-digits"),
    (3, plant_text("one-heater"), "one-heater-3-digits"),
    (1, plant_text("all-fixed"), "all-fixed-1-digit"),
    (2, plant_text("no-heaters"), "no-heaters"),
  )
  expect_report("--digits {digits}", plant, coarse_tables, name)
}

test "any other number of digits, or any with --as-described, is a mistake" with scenarios {
  options = each("4", "0", "-1", "2.5", "two", "2 --as-described")
  with_files(textbook, coarse_tables, () => {
    refused = run_command("--digits {options} plant sat sup")
    expect refused.exit_code == 2 and refused.stdout == ""
    expect refused.stderr.lines()[0].contains("digits")
  })
}

test "--digits without its number is named as the mistake" with scenarios {
  with_plant(textbook, () => {
    refused = run_command("--digits plant sat sup")
    expect refused.exit_code == 2 and refused.stdout == ""
    expect refused.stderr.lines()[0].contains("digits")
  })
}

test "wherever --digits stands, the mistake that's named is whichever was left out" with scenarios {
  at = each(0..3)
  (option, files, named) = each(
    ("--digits", 3, "--digits"),
    ("--digits", 2, "--digits"),
    ("--digits 2", 2, "too few arguments"),
    ("--digits=2", 2, "too few arguments"),
  )
  var words: List<Text> = ["plant", "sat", "sup"]
  words.truncate(files)
  words.insert(files - at, option)
  with_plant(textbook, () => {
    refused = run_command(words.join(" "))
    expect refused.exit_code == 2 and refused.stdout == ""
    expect refused.stderr.starts_with("bleed: {named}")
  })
}

// The report without the option, with a note on why nothing was rounded and the line that it adds.
fn with_obstacle(report: Str, note: Str) -> Text {
  line = report.lines().first_where(line => line.starts_with("Overall efficiency, optimized"))
    else panic("it's printed")
  report
    .replace("\n\nState at", "\n  the pressures can't be rounded to {note}\n\nState at")
    .replace(line, "{line}\n{line.replace("optimized", "before rounding")}")
}

test "round pressures that would break a rule give way to the unrounded ones, with a note"
    with scenarios {
  (text, digits, note) = each(
    (
      samples.text("pumped-drain.plant").replace("=4MPa", "=2MPa").replace("12%", "8%"),
      2,
      "2 digits: the exhaust of lp would be 8.08% wet, and the limit is 8.00%",
    ),
    (
      textbook.replace("=0.7MPa", "=1MPa"),
      1,
      "1 digit: pressures must fall strictly along the turbine, but hp exhaust at 1000 kPa follows hp-tap at 1000 kPa",
    ),
    (
      textbook.replace("=2MPa", "=1239kPa").replace("=0.3MPa", "=180.5kPa"),
      2,
      "2 digits: the efficiency would be 43.159%, and as described it's 43.160%",
    ),
  )
  with_plant(text, () => {
    expect run_command("--digits {digits} plant sat sup")
      == CommandResult { stdout: with_obstacle(run_command("plant sat sup").stdout, note) }
  })
}

test "a note under the table of bleeds is about the rounded pressure" with scenarios {
  (digits, is_at_limit) = each((2, false), (3, true))
  with_plant(samples.text("station.plant"), () => {
    rounded = run_command("--digits {digits} plant sat sup").stdout
    expect rounded.contains("t7 can't go higher") == is_at_limit
  })
}

// Why this station can't be shown in place of the described one, if it can't.
fn obstacle_to(station: Station, described: Station) -> Obstacle? {
  (plant, original) = (station.plant(), described.plant())
  before = balance.solve(original, samples.tables, original.described_pressures())
  after = balance.solve(plant, samples.tables, plant.described_pressures()) catch reason {
    return :rejected(reason)
  }

  if after.efficiency >= before.efficiency {
    none
  } else {
    :worse(after.efficiency, before.efficiency)
  }
}

test "any station's report with --digits is the one that rounding by hand gives" (
  seed: u64,
  digits: Digits,
) with scenarios {
  set_time_limit(120s)
  station = trains.draw_either(seed, 3)
  with_plant(station.text(), () => {
    unrounded = run_command("plant sat sup")
    rounded = run_command("--digits {digits} plant sat sup")
    if unrounded.exit_code != 0 or station.bleeds.is_empty() {
      expect rounded == unrounded
      return
    }

    by_hand = audit.rounded_station(station, unrounded.stdout, digits)
    if obstacle_to(by_hand, station) is some(obstacle) {
      note = "{digits.with_noun("digit", "digits")}: {obstacle.message()}"
      expect rounded == CommandResult { stdout: with_obstacle(unrounded.stdout, note) }
      return
    }

    expect rounded.exit_code == 0 and not rounded.stdout.contains("can't be rounded")
    audit.check_design(by_hand, rounded.stdout, "optimized")
    audit.check_unrounded_figures(rounded.stdout, unrounded.stdout)
    before = run_command("--as-described plant sat sup")
    write_file("plant", by_hand.text())
    after = run_command("--as-described plant sat sup")
    audit.check_comparison(rounded.stdout, before.stdout, after.stdout)
  })
}

test "a saturation table that runs on to the critical point doesn't dry the exhaust"
    with scenarios {
  tables = TableFiles {
    ..example_tables,
    saturated: example_tables.saturated + samples.near_critical_rows,
  }

  plant = plant_text("near-critical")
  expect_report("", plant, tables, "near-critical")

  reason = "the exhaust of t would be 18.11% wet, and the limit is 18.00%"
  expect_rejection("", plant.replace("19%", "18%"), tables, reason)
}

test "steam between isobars that are far apart is as it's found by hand" with scenarios {
  tables = example_tables.isobars_where(pressure => not (10_000.0 < pressure < 16_500.0))
  expect_report("--as-described", plant_text("wide-gap"), tables, "wide-gap-as-described")
}

test "a plant that runs as it's written without a loss has a figure of points lost" with scenarios {
  expect_report("", plant_text("runs-as-written"), example_tables, "runs-as-written")
}

test "the states that hold the table of worth back are named under it" with scenarios {
  tables = example_tables.isobars_where(pressure => pressure >= 1000.0)
  expect_report("", plant_text("short-tables"), tables, "short-tables")
}

test "the state that leaves a loss with no figure is named under the losses" with scenarios {
  tables = coarse_tables.with_short_isobar(2000.0, 550.0)
  expect_report("", plant_text("short-isobar"), tables, "short-isobar")
}

// Returns whether the whole plant isn't held back by these tables, and yet a column of this section
// would change with all the example's rows. The section then has to name a state.
fn check_held_back(station: Station, short: Tables, title: Str, column: Int) -> Bool {
  if station.bleeds.is_empty() { return false }
  report = analysis.report_on(station.plant(), short) catch _ { return false }
  if audit.section_of(report, "Bleed pressures").contains("outside the") { return false }
  fuller = analysis.report_on(station.plant(), samples.tables)
  if audit.has_same_figures(report, fuller, title, column) { return false }
  expect audit.section_of(report, title).contains("outside the tables: ")
  true
}

// These two have fixed seeds, since a rare station has a second peak that only one run finds.
test "a table of worth that would change with fuller tables names a state" {
  set_time_limit(120s)
  var held_back = 0
  for lowest in [200.0, 500.0, 1000.0] {
    short = example_tables.isobars_where(pressure => pressure >= lowest).read()
    for seed in 0..1000 {
      if check_held_back(trains.draw(u64(seed), 2), short, "What each", 2) { held_back += 1 }
    }
  }

  expect held_back >= 5
}

test "so do points lost that would" {
  set_time_limit(120s)
  var held_back = 0
  for seed in 0..1000 {
    station = trains.draw_with_losses(u64(seed), 1)
    if station.stages[0].reheat_loss is :nothing { continue }
    short = example_tables.with_short_isobar(station.stages[0].exhaust, 425.0).read()
    if check_held_back(station, short, "Pressure losses", 3) { held_back += 1 }
  }

  expect held_back >= 10
}

// The lines under the table of this section.
fn notes_under(title: Str, report: Str) -> List<Text> {
  section = audit.section_of(report, title)
  section.lines().filter(line => line.contains(": ")).map(line => copy line.trim())
}

test "each table has the first line for each tap and direction, row by row, rounded or not"
    with scenarios {
  tables = TableFiles {
    ..example_tables.isobars_where(pressure => pressure >= 1000.0),
    saturated: example_tables.saturated.cut_text("\n1800,").0,
  }

  too_high = "t3 can't go higher: outside the saturation table: h3.drain -> h2.drains at 1603 kPa"
  too_low = "at 998 kPa and s = 6.7264 kJ/kg.K"
  with_files(plant_text("three-heaters"), tables, () => {
    report = run_command("{each("", "--digits 2 ")}plant sat sup").stdout
    expect notes_under("Pressure losses", report) == [
      "without the loss in h2, {too_high}",
      "without the loss in h2, t2 can't go lower: outside the tables: t2 -> h2.steam {too_low}",
    ]
    expect notes_under("What each", report) == [
      "with only h3, t3 can't go lower: outside the tables: t3 -> h3.steam {too_low}",
      "with only h2, t2 can't go lower: outside the tables: t2 -> h2.steam {too_low}",
      "with only h1, t1 can't go higher: outside the tables: t1 -> h1.steam at 273.2 kPa and h = 2720.7 kJ/kg",
      "with only h3 and h2, {too_high}",
    ]
  })
}

test "an exhaust that's held back once its tap is gone still goes by the tap's name"
    with scenarios {
  with_files(plant_text("exhaust-tap"), example_tables.with_short_isobar(3000.0, 425.0), () => {
    expect notes_under("What each", run_command("plant sat sup").stdout) == [
      "with no heaters, t can't go higher: outside the tables: r -> lp at 3006 kPa and T = 550.0 C",
    ]
  })
}

test "the whole report of a plant whose exhaust is held back has that line under the table of worth"
    with scenarios {
  isobars = [10.0, 50.0, 100.0, 200.0, 500.0, 1e3, 2e3, 3e3, 4e3, 8e3, 12e3, 15e3]
  tables = TableFiles { ..example_tables, saturated: coarse_tables.saturated }
    .isobars_where(pressure => isobars.has(pressure))
    .with_short_isobar(3000.0, 425.0)
  expect_report("", plant_text("exhaust-tap"), tables, "exhaust-tap")
}

test "pressures that can't be rounded leave the unrounded report, with a note" with scenarios {
  name = each("rounds-onto-exhaust", "rounds-to-worse")
  expect_report("--digits 1", plant_text(name), coarse_tables, "{name}-1-digit")
}

test "tables in bar and MPa solve a plant whose drain is pumped to an open heater" with scenarios {
  tables = TableFiles {
    saturated: samples.table_text("bar-saturated"),
    superheated: samples.table_text("megapascal-superheated"),
  }

  expect_report("", plant_text("drain-into-open-heater"), tables, "drain-into-open-heater")
}

test "a rejection has all the digits of a written temperature, and rounds what's worked out"
    with scenarios {
  (before, after, reason) = each(
    ("=4K", "=90K", "negative bleed: t2 -> h2.steam would carry -2.36% of the boiler's flow"),
    ("=440C", "=650.250C", "outside the tables: r -> lp at 1000 kPa and T = 650.25 C"),
    ("=4K", "=190.123K", "outside the tables: h2 -> b at 8000 kPa and T = 22.3 C"),
  )
  expect_rejection("", plant_text("two-heaters").replace(before, after), coarse_tables, reason)
}

test "an outlet with two pipes is a mistake on its part's line" with scenarios {
  message = "plant:11: outlet h2.drain should connect to one inlet, and not 2"
  with_files(plant_text("two-heaters") + "h2.drain -> c.drains\n", coarse_tables, () => {
    expect run_command("plant sat sup")
      == CommandResult { exit_code: 2, stderr: "bleed: {message}\n" }
  })
}
