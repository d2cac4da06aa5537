// The saturation table, which gives wet steam and liquid water.
import ./curve { Point }
import ./mistake
import ./sheet

// Water and steam at their boiling point. The volume is in m3/kg.
pub data Saturation { pressure: F64, liquid: Point, vapor: Point, liquid_volume: F64 }

pub type SaturationTable { rows: List<Saturation> }

fn read_row(row: sheet.Row) -> Saturation {
  temperature = row.temperature()
  liquid = Point { temperature, enthalpy: row.number("hf"), entropy: row.number("sf") }
  vapor = Point { temperature, enthalpy: row.number("hg"), entropy: row.number("sg") }
  if vapor.enthalpy < liquid.enthalpy or vapor.entropy < liquid.entropy {
    fail mistake.on_line(row.line, "hg and sg shouldn't be below hf and sf")
  }

  // Many books print this column multiplied by 1000, which would spoil every pump's work.
  liquid_volume = row.number("vf")
  if not (0.0 < liquid_volume < 0.1) {
    fail mistake.on_line(row.line, "vf should be in m3/kg, which makes it about 0.001")
  }

  Saturation { pressure: row.pressure, liquid, vapor, liquid_volume }
}

pub fn read(text: Str) -> SaturationTable {
  var rows = List<Saturation>()
  for row in sheet.read(text).sorted_by(row => row.pressure) {
    next = read_row(row)
    if rows.last() is some(last) {
      if last.pressure == next.pressure {
        fail mistake.on_line(row.line, "there's already a row for {row.pressure} kPa")
      }

      if not last.liquid.is_below(next.liquid) {
        fail mistake.on_line(
          row.line,
          "T_C, hf and sf should be above those at {last.pressure} kPa",
        )
      }
    }

    rows.push(next)
  }

  SaturationTable { rows }
}

pub fn SaturationTable.at(self, pressure: F64) -> Saturation? {
  claim if result is some(boiling) { identical(boiling.pressure, pressure) }

  (low, high) = try curve.bracket(@rows.map(row => row.pressure), pressure)
  below = @rows[low]
  above = @rows[high]
  share = curve.log_share_of(below.pressure, above.pressure, pressure)
  Saturation {
    pressure,
    liquid: below.liquid.toward(above.liquid, share),
    vapor: below.vapor.toward(above.vapor, share),
    liquid_volume: curve.blend(below.liquid_volume, above.liquid_volume, share),
  }
}

pub fn SaturationTable.liquid_volume(self, temperature: F64) -> F64? {
  temperatures = @rows.map(row => row.liquid.temperature)
  (low, high) = try curve.bracket(temperatures, temperature)
  share = curve.share_of(temperatures[low], temperatures[high], temperature)
  curve.blend(@rows[low].liquid_volume, @rows[high].liquid_volume, share)
}

// Liquid water is taken to be incompressible, so squeezing it only adds v dp to its enthalpy.
fn Saturation.compressed_to(self, pressure: F64) -> Point {
  Point { ..@liquid, enthalpy: @liquid.enthalpy + @liquid_volume * (pressure - @pressure) }
}

// Liquid water at this pressure, from the table's coldest row up to boiling or its hottest row.
pub fn SaturationTable.liquid_curve(self, pressure: F64) -> List<Point> {
  colder = @rows[..@rows.partition_point(row => row.pressure < pressure)]
  var points = colder.map(row => row.compressed_to(pressure))
  if @at(pressure) is some(boiling) { points.push(boiling.liquid) }
  points
}
