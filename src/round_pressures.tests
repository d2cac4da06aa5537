// What `--digits` does to the report. significant.tests has the rounding itself.
import server/scenarios { CommandResult, run_command, write_file }
import ./audit
import ./helpers { as_described }
import ./main { expect_report, with_plant }
import ./rejection { Rejection }
import ./rounding { Digits, Obstacle }
import ./samples { coarse_tables, plant_text, textbook }
import ./trains { Station }

test "the report is of the design with each free pressure rounded, and no other" with scenarios {
  (digits, plant, name) = each(
    (2, textbook, "reheat-2-digits"),
    (1, plant_text("reheat-with-losses"), "reheat-with-losses-1-digit"),
    (2, plant_text("free-exhaust"), "free-exhaust-2-digits"),
    (3, samples.text("one-heater.plant"), "one-heater-3-digits"),
    (1, plant_text("all-fixed"), "all-fixed-1-digit"),
    (2, plant_text("no-heaters"), "no-heaters"),
  )
  expect_report("--digits {digits}", plant, coarse_tables, name)
}

test "pressures that can't be rounded leave the unrounded report, with a note" with scenarios {
  name = each("rounds-onto-exhaust", "rounds-to-worse")
  expect_report("--digits 1", plant_text(name), coarse_tables, "{name}-1-digit")
}

// The report without the option, with a note on why nothing was rounded and the line that it adds.
fn with_obstacle(report: Str, note: Str) -> Text {
  line = report.lines().first_where(line => line.starts_with("Overall efficiency, optimized"))
    else panic("it's printed")
  report
    .replace("\n\nState at", "\n  the pressures can't be rounded to {note}\n\nState at")
    .replace(line, "{line}\n{line.replace("optimized", "before rounding")}")
}

test "round pressures that would break a rule give way to the unrounded ones, with a note"
    with scenarios {
  (text, digits, note) = each(
    (
      samples.text("pumped-drain.plant").replace("=4MPa", "=2MPa").replace("12%", "8%"),
      2,
      "2 digits: the exhaust of lp would be 8.08% wet, and the limit is 8.00%",
    ),
    (
      textbook.replace("=0.7MPa", "=1MPa"),
      1,
      "1 digit: pressures must fall strictly along the turbine, but hp exhaust at 1000 kPa follows hp-tap at 1000 kPa",
    ),
    (
      textbook.replace("=2MPa", "=1239kPa").replace("=0.3MPa", "=180.5kPa"),
      2,
      "2 digits: the efficiency would be 43.159%, and as described it's 43.160%",
    ),
  )
  with_plant(text, () => {
    expect run_command("--digits {digits} plant sat sup")
      == CommandResult { stdout: with_obstacle(run_command("plant sat sup").stdout, note) }
  })
}

test "a note under the table of bleeds is about the rounded pressure" with scenarios {
  (digits, is_at_limit) = each((2, false), (3, true))
  with_plant(samples.text("station.plant"), () => {
    rounded = run_command("--digits {digits} plant sat sup").stdout
    expect rounded.contains("t7 can't go higher") == is_at_limit
  })
}

// Why this station can't be shown in place of the described one, if it can't.
fn obstacle_to(station: Station, described: Station) -> Obstacle? {
  before = as_described(described.plant())
  after = as_described(station.plant()) catch Rejection(reason) { return :rejected(reason) }
  if after.efficiency >= before.efficiency {
    none
  } else {
    :worse(after.efficiency, before.efficiency)
  }
}

test "any station's report with --digits is the one that rounding by hand gives" (
  seed: u64,
  digits: Digits,
) with scenarios {
  set_time_limit(120s)
  station = trains.draw_either(seed, 3)
  with_plant(station.text(), () => {
    unrounded = run_command("plant sat sup")
    rounded = run_command("--digits {digits} plant sat sup")
    if unrounded.exit_code != 0 or station.bleeds.is_empty() {
      expect rounded == unrounded
      return
    }

    by_hand = audit.rounded_station(station, unrounded.stdout, digits)
    if obstacle_to(by_hand, station) is some(obstacle) {
      note = "{digits.with_noun("digit", "digits")}: {obstacle.message()}"
      expect rounded == CommandResult { stdout: with_obstacle(unrounded.stdout, note) }
      return
    }

    expect rounded.exit_code == 0 and not rounded.stdout.contains("can't be rounded")
    audit.check_design(by_hand, rounded.stdout, "optimized")
    audit.check_unrounded_figures(rounded.stdout, unrounded.stdout)
    before = run_command("--as-described plant sat sup")
    write_file("plant", by_hand.text())
    after = run_command("--as-described plant sat sup")
    audit.check_comparison(rounded.stdout, before.stdout, after.stdout)
  })
}
