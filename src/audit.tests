// Checks the rules in NOTES.md against a printed report and the plant file alone, as a student
// could. The proofs stop at the values that the report is made from.
import server/scenarios { run_command, write_file }
import ./main { with_plant }
import ./model
import ./trains { Drop, Station }

// A line of the table of states. `flow` is a share of the boiler's.
data Connection { outlet: Text, inlet: Text, flow: F64, pressure: F64, enthalpy: F64, wetness: F64 }

fn number(word: Str) -> F64 { word.to_float() else panic("the report has a number here") }

// The section whose title begins like this.
pub fn section_of(report: Str, title: Str) -> Text {
  report.split_text("\n\n").first_where(part => part.starts_with(title))
    else panic("the report has this section")
}

// The words of each row of that section, without the notes under it.
fn rows_of(report: Str, title: Str) -> List<List<Text>> {
  section = section_of(report, title)
  section.lines()[2..]
    .filter(line => not line.contains(": "))
    .map(line => line.words().map(word => copy word))
}

// Whether two reports agree on this column of a section, as closely as two searches would.
pub fn has_same_figures(report: Str, other: Str, title: Str, column: Int) -> Bool {
  theirs = rows_of(other, title)
  for at, row in rows_of(report, title) {
    // The row with no heaters has no name.
    cell = if row.size == 2 { 1 } else { column }
    if row[cell] == theirs[at][cell] { continue }
    if not (row[cell].to_float() is some(one)
        and theirs[at][cell].to_float() is some(two)
        and one.is_near(two, 0.02)) {
      return false
    }
  }

  true
}

fn connections_in(report: Str) -> List<Connection> {
  rows_of(report, "State at each").map(row => Connection {
    outlet: row[0],
    inlet: row[2],
    flow: number(row[3]) / 100.0,
    pressure: number(row[4]),
    enthalpy: number(row[6]),
    wetness: match row[8..].join(" ") {
      "superheated" | "saturated vapor" => 0.0
      "liquid" | "saturated liquid" => 1.0
      else => 1.0 - number(row[row.size - 1])
    },
  })
}

fn leaving(connections: [Connection], outlet: Str) -> read Connection {
  connections.first_where(connection => connection.outlet == outlet) else panic("it's printed")
}

// Each pipe in the plant file is printed once, and no other is.
fn check_pipes(station: Station, connections: [Connection]) {
  var pipes = List<Text>()
  file = station.text()
  for line in file.lines() {
    ends = line.split_text(" -> ").list()
    for at in 1..ends.size { pipes.push("{ends[at - 1]} {ends[at]}") }
  }

  expect connections.map(pipe => "{pipe.outlet} {pipe.inlet}").sorted() == pipes.sorted()
}

// `station` has the pressures that should be printed.
fn check_turbine(station: Station, connections: [Connection]) {
  expect leaving(connections, "boiler").pressure == station.pressure
  expect leaving(connections, "condenser").pressure == station.condenser_pressure()

  var inlet = station.pressure, last_tap = station.pressure
  for position, stage in station.stages {
    exhaust = leaving(connections, "s{position}")
    expect exhaust.pressure == stage.exhaust and exhaust.pressure < inlet
    expect exhaust.wetness <= station.max_wetness / 100.0 + 1e-12
    for at, bleed in station.bleeds {
      if bleed.stage != position { continue }
      tap = leaving(connections, "t{bleed.number}").pressure
      expect tap == station.tap_pressure(at) and tap < min(inlet, last_tap)
      expect if bleed.pressure is none { tap == exhaust.pressure } else { tap > exhaust.pressure }
      last_tap = tap
    }

    inlet = exhaust.pressure
  }
}

// The part that an outlet or an inlet belongs to. A tap's steam leaves its stage.
fn part_of(station: Station, end: Str) -> Text {
  bleed = station.bleeds.first_where(bleed => end == "t{bleed.number}") else return end.cut('.').0
  "s{bleed.stage}"
}

// The tolerances are what rounding each printed flow and enthalpy could add up to.
fn check_balances(station: Station, connections: [Connection]) {
  expect connections.all(connection => connection.flow >= 0.0)
  for part in connections.map(connection => part_of(station, connection.inlet)) {
    var mass = 0.0, energy = 0.0, mass_error = 1e-9, energy_error = 0.0
    for pipe in connections {
      for (end, sign) in [(pipe.inlet, 1.0), (pipe.outlet, -1.0)] {
        if part_of(station, end) != part { continue }
        mass += sign * pipe.flow
        energy += sign * pipe.flow * pipe.enthalpy
        mass_error += 0.00005
        energy_error += 0.00005 * pipe.enthalpy + 0.05 * pipe.flow
      }
    }

    expect mass.is_near(0.0, mass_error)
    if part.starts_with("h") or part.starts_with("m") { expect energy.is_near(0.0, energy_error) }
  }
}

// The parts that have a loss in the plant file, in its order.
fn written_losses(station: Station) -> List<(Text, Drop)> {
  file = station.text()
  file.lines().filter_map(line => {
    value = try line.cut_text("loss=").1
    name = copy (line.words().get(1) else panic("a part has a name"))
    if value.strip_suffix("%") is some(percent) { return (name, Drop.percent(number(percent))) }
    (name, Drop.kilopascals(number(value.trim_suffix("kPa"))))
  })
}

// The pressures into and out of each part in the section on losses, which has to be as written.
fn checked_losses(station: Station, report: Str) -> Map<Text, (F64, F64)> {
  var found = Map<Text, (F64, F64)>()
  written = written_losses(station)
  expect report.contains("Pressure losses") == not written.is_empty()
  if written.is_empty() { return found }

  rows = rows_of(report, "Pressure losses")
  expect rows.map(row => copy row[0]) == written.map(((name, _)) => copy name)
  for at, (name, drop) in written {
    (inlet, outlet) = (number(rows[at][1]), number(rows[at][2]))
    expect 0.0 < outlet <= inlet and outlet.is_near(drop.outlet(inlet), 5.001e-6 * inlet)
    found[name] = (inlet, outlet)
  }

  found
}

// Follows each connection into its part. Pressure rises only in a pump, and falls only in a stage,
// a trap or a loss.
fn check_pressures(station: Station, report: Str, connections: [Connection]) {
  losses = checked_losses(station, report)
  for pipe in connections {
    (part, inlet) = pipe.inlet.cut('.')
    has_drain = inlet is not none and connections.any(other => other.outlet == "{part}.drain")
    onward = leaving(connections, if has_drain { "{part}.drain" } else { copy part }).pressure
    if inlet == "drains" and not pipe.outlet.starts_with("p") {
      expect onward <= pipe.pressure
    } else if part.starts_with("p") {
      expect onward >= pipe.pressure
    } else {
      lossy = if inlet == "steam" { pipe.outlet[..] } else { part }
      (before, after) = losses.get(lossy) else (pipe.pressure, pipe.pressure)
      expect before == pipe.pressure
      expect if part.starts_with("s") { onward < after } else { onward == after }
    }

    // A tap is below its stage's throttled inlet too.
    if pipe.outlet.starts_with("t") and losses.get(part_of(station, pipe.outlet)) is some(valves) {
      expect pipe.pressure < valves.1
    }
  }
}

fn efficiency_in(report: Str, title: Str) -> F64 {
  (_, some(rest)) = report.cut_text("Overall efficiency, {title}: ") else panic("it's printed")
  number(rest.cut('%').0) / 100.0
}

// The station at the printed pressures of its free taps. All else is as it was described.
pub fn optimized_station(described: Station, report: Str) -> Station {
  connections = connections_in(report)
  described.with_free_pressures(name => leaving(connections, name).pressure)
}

// As it's done by hand: keep the first digits, and add one if the next is 5 or more.
fn round_by_hand(pressure: F64, digits: Int) -> F64 {
  written = pressure.to_fixed(6).replace(".", "")
  end = written.skip(0, "0") + digits
  kept = number(written[..end]) + if written[end] >= '5' { 1.0 } else { 0.0 }
  number("{kept}e{written.size - 6 - end}")
}

// The same, with those pressures rounded.
pub fn rounded_station(described: Station, report: Str, digits: Int) -> Station {
  connections = connections_in(report)
  described.with_free_pressures(name => round_by_hand(leaving(connections, name).pressure, digits))
}

// Checks what a report with `--digits` shares with the one without it.
pub fn check_unrounded_figures(report: Str, unrounded: Str) {
  expect efficiency_in(report, "before rounding") == efficiency_in(unrounded, "optimized")
  expect rows_of(report, "What each") == rows_of(unrounded, "What each")
  if unrounded.contains("Pressure losses") {
    expect rows_of(report, "Pressure losses").map(row => copy row[3])
      == rows_of(unrounded, "Pressure losses").map(row => copy row[3])
  }
}

// Checks the table of states, and the efficiency that has this title.
pub fn check_design(station: Station, report: Str, title: Str) {
  connections = connections_in(report)
  check_pipes(station, connections)
  check_turbine(station, connections)
  check_pressures(station, report, connections)
  check_balances(station, connections)
  by_hand = model.by_hand(station).efficiency
  expect efficiency_in(report, title).is_near(by_hand, model.usual.efficiency)
}

// Checks the rest of the full report against the reports that `--as-described` prints, for the
// plant as it was described and at its optimized pressures.
pub fn check_comparison(report: Str, before: Str, after: Str) {
  expect rows_of(report, "State at each") == rows_of(after, "State at each")
  expect rows_of(report, "Energy") == rows_of(after, "Energy")
  if after.contains("Pressure losses") {
    rows = rows_of(report, "Pressure losses")
    expect rows.all(row => row.size == 4)
    expect rows.map(row => copy row[..3]) == rows_of(after, "Pressure losses")
  }

  optimized = efficiency_in(report, "optimized")
  expect optimized == efficiency_in(after, "as described")
  expect optimized >= efficiency_in(report, "as described")
  expect efficiency_in(report, "as described") == efficiency_in(before, "as described")
  worth = rows_of(report, "What each")
  unrounded = if report.contains("before rounding") { "before rounding" } else { "optimized" }
  expect number(worth[worth.size - 1][2]) / 100.0 == efficiency_in(report, unrounded)

  for row in rows_of(report, "Bleed pressures") {
    for (column, states) in [(2, connections_in(before)), (4, connections_in(after))] {
      tap = leaving(states, row[0])
      expect tap.inlet == "{row[1]}.steam"
      expect (number(row[column]), number(row[column + 1]) / 100.0) == (tap.pressure, tap.flow)
    }
  }
}

test "any station's printed report obeys the rules, and its pressures can be put back" (seed: u64)
    with scenarios {
  set_time_limit(120s)
  station = trains.draw_either(seed, 3)
  with_plant(station.text(), () => {
    before = run_command("--as-described plant sat sup")
    full = run_command("plant sat sup")
    if before.exit_code != 0 {
      expect before.exit_code == 1 and before.stdout == "" and full == before
      return
    }

    check_design(station, before.stdout, "as described")
    if station.bleeds.is_empty() {
      expect full == before
      return
    }

    optimized = optimized_station(station, full.stdout)
    check_design(optimized, full.stdout, "optimized")
    write_file("plant", optimized.text())
    after = run_command("--as-described plant sat sup")
    check_comparison(full.stdout, before.stdout, after.stdout)
  })
}
