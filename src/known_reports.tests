// Whole reports, compared with those in test/reports and README.md.
import server/scenarios { run_command }
import ./main { expect_rejection, expect_report, with_plant }
import ./samples {
  TableFiles, coarse_from_200, coarse_tables, example_tables, plant_text, textbook,
}

test "the textbook plant's report has its states and efficiency, as described and optimized"
    with scenarios {
  (options, name) = each(("--as-described", "reheat-as-described"), ("", "reheat"))
  expect_report(options, textbook, example_tables, name)
}

test "a report has a row for each loss above zero, with points lost if there are heaters to optimize"
    with scenarios {
  (options, plant, name) = each(
    ("--as-described", "reheat-with-losses", "reheat-with-losses-as-described"),
    ("--as-described", "zero-losses", "zero-losses-as-described"),
    ("", "no-heaters", "no-heaters"),
    ("", "pumped-drain-with-losses", "pumped-drain-with-losses"),
  )
  expect_report(options, plant_text(plant), coarse_from_200, name)
}

test "losses of zero give the same optimized report as no losses" with scenarios {
  expect_report("", plant_text("zero-losses"), example_tables, "reheat")
}

test "a plant that runs as it's written without a loss has a figure of points lost" with scenarios {
  expect_report("", plant_text("runs-as-written"), example_tables, "runs-as-written")
}

test "tables in bar and MPa solve a plant whose drain is pumped to an open heater" with scenarios {
  tables = TableFiles {
    saturated: samples.table_text("bar-saturated"),
    superheated: samples.table_text("megapascal-superheated"),
  }

  expect_report("", plant_text("drain-into-open-heater"), tables, "drain-into-open-heater")
}

test "a saturation table that runs on to the critical point doesn't dry the exhaust"
    with scenarios {
  tables = TableFiles {
    ..example_tables,
    saturated: example_tables.saturated + samples.near_critical_rows,
  }

  plant = plant_text("near-critical")
  expect_report("", plant, tables, "near-critical")

  reason = "the exhaust of t would be 18.11% wet, and the limit is 18.00%"
  expect_rejection("", plant.replace("19%", "18%"), tables, reason)
}

test "steam between isobars that are far apart is as it's found by hand" with scenarios {
  tables = example_tables.isobars_where(pressure => not (10_000.0 < pressure < 16_500.0))
  expect_report("--as-described", plant_text("wide-gap"), tables, "wide-gap-as-described")
}

const readme: Str = embed "../README.md"

// Whether README.md has just these lines, as an indented block.
fn readme_shows(text: Str) -> Bool {
  block = text.lines().map(line => "    {line}".trim_end() + "\n").join("")
  readme.contains("\n\n{block}\n")
}

test "README.md's first plant prints the report that's shown there" with scenarios {
  plant = samples.text("one-heater.plant")
  with_plant(plant, () => {
    expect readme_shows(plant) and readme_shows(run_command("plant sat sup").stdout)
  })
}
