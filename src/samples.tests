// The files in examples/ and test/, for other tests to use.
import ./curve { Point }
import ./if97
import ./saturation
import ./sheet
import ./steam { Tables }
import ./superheated

const example_files = embed "../examples/"
const test_files = embed "../test/"

fn find(files: [(Str, [u8])], path: Str) -> Text {
  (_, bytes) = files.first_where(((file, _)) => file == path) else panic("no such file")
  bytes.utf8_lossy()
}

// A file in examples/.
pub fn text(name: Str) -> Text { find(example_files, name) }

pub fn plant_text(name: Str) -> Text { find(test_files, "plants/{name}.plant") }

pub fn table_text(name: Str) -> Text { find(test_files, "tables/{name}.csv") }

pub fn report_text(name: Str) -> Text { find(test_files, "reports/{name}.txt") }

pub const textbook = text("reheat.plant")

// The text of the two tables.
pub data TableFiles { saturated: Text, superheated: Text }

pub const example_tables = TableFiles {
  saturated: text("saturated.csv"),
  superheated: text("superheated.csv"),
}

pub const coarse_tables = TableFiles {
  saturated: table_text("coarse-saturated"),
  superheated: table_text("coarse-superheated"),
}

pub const coarse_from_200 = coarse_tables.isobars_where(pressure => pressure >= 200.0)

// Keeps only the superheated rows whose pressure and temperature pass this test.
fn TableFiles.rows_where(self, is_kept: fn(F64, F64) -> Bool) -> TableFiles {
  kept = @superheated.lines().filter(line => {
    [pressure, temperature, ..] =
      line.split(',').filter_map(cell => cell.to_float()) else return true
    is_kept(pressure, temperature)
  })

  TableFiles { ..self, superheated: kept.join("\n") }
}

// Keeps only the isobars whose pressures pass this test.
pub fn TableFiles.isobars_where(self, is_kept: fn(F64) -> Bool) -> TableFiles {
  @rows_where((pressure, _) => is_kept(pressure))
}

// Leaves nothing hotter than `hottest` on the first isobar above this pressure.
pub fn TableFiles.with_short_isobar(self, above: F64, hottest: F64) -> TableFiles {
  pressures = @superheated.lines().filter_map(line => line.cut(',').0.to_float())
  short = pressures.first_where(pressure => pressure > above)
  @rows_where((pressure, temperature) => pressure != short or temperature <= hottest)
}

pub fn TableFiles.read(self) -> Tables {
  boiling = saturation.read(@saturated)
  Tables { saturation: boiling, superheated: superheated.read(@superheated, boiling) }
}

// A textbook's rows, which take the saturation table on to the critical point.
pub const near_critical_rows = """
  20000,365.75,0.002038,1826.6,2412.1,4.0146,4.9310
  21000,369.83,0.002207,1888.0,2338.4,4.1071,4.8076
  22000,373.71,0.002703,2011.1,2172.6,4.2942,4.5439
  """

pub const tables: Tables = example_tables.read() catch _ { panic("the example tables are valid") }

fn is_rounded(row: sheet.Row, enthalpy: Str, entropy: Str, exact: Point) -> Bool {
  row.text(enthalpy) == exact.enthalpy.to_fixed(2)
    and row.text(entropy) == exact.entropy.to_fixed(4)
}

test "every row of the example tables is IF97, rounded" {
  for row in sheet.read(text("saturated.csv")) {
    boiling = if97.boiling_point(row.pressure)
    expect row.text("T_C") == boiling.to_fixed(2)
    expect row.text("vf") == if97.liquid_volume(row.pressure, boiling).to_fixed(6)
    expect is_rounded(row, "hf", "sf", if97.liquid(row.pressure, boiling))
    expect is_rounded(row, "hg", "sg", if97.vapor(row.pressure, boiling))
  }

  for row in sheet.read(text("superheated.csv")) {
    expect is_rounded(row, "h", "s", if97.vapor(row.pressure, row.number("T_C")))
  }
}

// This is the lookup that a turbine stage makes. The steps are chosen to fall between the rows.
test "between the rows, enthalpy from entropy is within 1 kJ/kg of IF97" {
  for step in 0..64 {
    pressure = 2.1 * 1.15.powi(step)
    boiling = if97.boiling_point(pressure)
    for share in [0.0001, 0.01, 0.03, 0.1, 0.3, 0.6, 0.99] {
      exact = if97.vapor(pressure, boiling + share * (700.0 - boiling))
      found = tables.state(pressure, :entropy, exact.entropy) else panic("it's in the tables")
      expect found.point.enthalpy.is_near(exact.enthalpy, 1.0)
    }
  }
}

// This is the lookup that a boiler makes, here up to supercritical pressures.
test "between the rows, enthalpy from temperature is within 0.1% of IF97" {
  for step in 0..22 {
    pressure = 550.0 * 1.2.powi(step)
    for temperature in [487.0, 538.0, 566.0, 612.0] {
      exact = if97.vapor(pressure, temperature).enthalpy
      found = tables.state(pressure, :temperature, temperature) else panic("it's in the tables")
      expect found.point.enthalpy.is_near(exact, exact / 1000.0)
    }
  }
}

test "the example tables have steam from boiling to 700 C at every pressure that boils" {
  for step in 0..900 {
    pressure = 2.0 * 1.01.powi(step)
    boiling = tables.saturation.at(pressure) else panic("it's in the tables")
    for temperature in [boiling.vapor.temperature + 0.001, 700.0] {
      expect tables.state(pressure, :temperature, temperature)?.phase == :superheated
    }
  }
}
