// The command line and the exit codes. These tests run the real main on a simulated machine, and
// other files' tests use the helpers here to do the same.
import server/scenarios { CommandResult, run_command, start_command }
import ./samples {
  TableFiles, coarse_from_200, coarse_tables, example_tables, plant_text, textbook,
}

// Runs a test's commands on a machine that has these files, named plant, sat and sup.
pub fn with_files(plant: Str, tables: TableFiles, scene: fn()) {
  files: List<(Str, [u8])> = [
    ("plant", plant.bytes),
    ("sat", tables.saturated.bytes),
    ("sup", tables.superheated.bytes),
  ]
  scenarios.run(main, autostart: false, files: files, scene)
}

// The same, with the example tables.
pub fn with_plant(plant: Str, scene: fn()) { with_files(plant, example_tables, scene) }

// Expects the command to print just what's in this file of test/reports.
pub fn expect_report(options: Str, plant: Str, tables: TableFiles, name: Str) {
  with_files(plant, tables, () => {
    expect run_command("{options} plant sat sup")
      == CommandResult { stdout: samples.report_text(name) }
  })
}

pub fn expect_rejection(options: Str, plant: Str, tables: TableFiles, reason: Str) {
  with_files(plant, tables, () => {
    expect run_command("{options} plant sat sup")
      == CommandResult { exit_code: 1, stderr: "bleed: design rejected: {reason}\n" }
  })
}

test "a rejected design exits with 1, and prints no report" with scenarios {
  (before, after, reason) = each(
    ("12%", "5%", "the exhaust of lp would be 6.14% wet, and the limit is 5.00%"),
    ("440C", "750C", "outside the tables: reheater -> lp at 700 kPa and T = 750.0 C"),
    ("480C", "700.01C", "outside the tables: boiler -> hp at 8000 kPa and T = 700.01 C"),
  )
  expect_rejection("", textbook.replace(before, after), example_tables, reason)
}

test "losses that put the pressures out of order, or leave none, are rejected" with scenarios {
  (name, reason) = each(
    (
      "tap-at-inlet",
      "pressures must fall strictly along the turbine, but lp-tap at 617.4 kPa follows lp inlet after losses at 617.4 kPa",
    ),
    ("uphill-drain", "h2.drain -> h1.drains can't drain from 494 up to 500 kPa"),
    ("no-pressure-left", "the loss in lp-tap would leave no pressure, from the 300 kPa going in"),
  )
  expect_rejection(each("", "--as-described"), plant_text(name), coarse_from_200, reason)
}

test "a rejection has all the digits of a written temperature, and rounds what's worked out"
    with scenarios {
  (before, after, reason) = each(
    ("=4K", "=90K", "negative bleed: t2 -> h2.steam would carry -2.36% of the boiler's flow"),
    ("=440C", "=650.250C", "outside the tables: r -> lp at 1000 kPa and T = 650.25 C"),
    ("=4K", "=190.123K", "outside the tables: h2 -> b at 8000 kPa and T = 22.3 C"),
  )
  expect_rejection("", plant_text("two-heaters").replace(before, after), coarse_tables, reason)
}

test "a mistake in a file exits with 2, and says where it is" with scenarios {
  (arguments, message) = each(
    ("plant sat sup", "plant:12: outlet heater.drain should connect to one inlet, and not 0"),
    ("gone sat sup", "gone: no such file or folder"),
  )
  with_plant(textbook.replace("heater.drain", "#"), () => {
    expect run_command(arguments) == CommandResult { exit_code: 2, stderr: "bleed: {message}\n" }
  })
}

test "an outlet with two pipes is a mistake on its part's line" with scenarios {
  message = "plant:11: outlet h2.drain should connect to one inlet, and not 2"
  with_files(plant_text("two-heaters") + "h2.drain -> c.drains\n", coarse_tables, () => {
    expect run_command("plant sat sup")
      == CommandResult { exit_code: 2, stderr: "bleed: {message}\n" }
  })
}

test "a loss of 100% is a mistake in the file" with scenarios {
  message = "loss should be from 0% to below 100%, or a pressure of zero or more, such as 0.5bar"
  with_files(plant_text("total-loss"), coarse_from_200, () => {
    expect run_command("plant sat sup")
      == CommandResult { exit_code: 2, stderr: "bleed: plant:4: {message}\n" }
  })
}

test "tables in the wrong order are refused" with scenarios {
  with_plant(textbook, () => {
    expect run_command("plant sup sat")
      == CommandResult { exit_code: 2, stderr: "bleed: sup: there's no column hf\n" }
  })
}

test "any other number of digits, or any with --as-described, is a mistake" with scenarios {
  options = each("4", "0", "-1", "2.5", "two", "2 --as-described")
  with_files(textbook, coarse_tables, () => {
    refused = run_command("--digits {options} plant sat sup")
    expect refused.exit_code == 2 and refused.stdout == ""
    expect refused.stderr.lines()[0].contains("digits")
  })
}

test "--digits without its number is named as the mistake" with scenarios {
  with_plant(textbook, () => {
    refused = run_command("--digits plant sat sup")
    expect refused.exit_code == 2 and refused.stdout == ""
    expect refused.stderr.lines()[0].contains("digits")
  })
}

test "wherever --digits stands, the mistake that's named is whichever was left out" with scenarios {
  at = each(0..3)
  (option, files, named) = each(
    ("--digits", 3, "--digits"),
    ("--digits", 2, "--digits"),
    ("--digits 2", 2, "too few arguments"),
    ("--digits=2", 2, "too few arguments"),
  )
  var words: List<Text> = ["plant", "sat", "sup"]
  words.truncate(files)
  words.insert(files - at, option)
  with_plant(textbook, () => {
    refused = run_command(words.join(" "))
    expect refused.exit_code == 2 and refused.stdout == ""
    expect refused.stderr.starts_with("bleed: {named}")
  })
}

test "a reader that goes away ends the tool with 141" with scenarios {
  with_plant(textbook, () => {
    process = start_command("plant sat sup")
    process.close_output()
    expect process.wait_for_exit(1m) == 141
  })
}
