// The saturation table, which gives wet steam and liquid water.
import ./curve { Point }
import ./mistake
import ./sheet

// Water and steam at their boiling point. The volume is in m3/kg.
pub data Saturation { pressure: F64, liquid: Point, vapor: Point, liquid_volume: F64 }

// Nearly every lookup searches the rows' pressures, and every pump their temperatures, so those are
// kept in lists of their own.
pub type SaturationTable { rows: List<Saturation>, pressures: List<F64>, temperatures: List<F64> }
  claim identical(@pressures, @rows.map(row => row.pressure))
  claim identical(@temperatures, @rows.map(row => row.liquid.temperature))

fn read_row(row: sheet.Row) -> Saturation {
  temperature = row.temperature()
  liquid = Point { temperature, enthalpy: row.number("hf"), entropy: row.number("sf") }
  vapor = Point { temperature, enthalpy: row.number("hg"), entropy: row.number("sg") }
  if vapor.enthalpy < liquid.enthalpy or vapor.entropy < liquid.entropy {
    fail mistake.on_line(row.line, "hg and sg shouldn't be below hf and sf")
  }

  // Many books print this column multiplied by 1000, which would spoil every pump's work.
  liquid_volume = row.number("vf")
  if not (0.0 < liquid_volume < 0.1) {
    fail mistake.on_line(row.line, "vf should be in m3/kg, which makes it about 0.001")
  }

  Saturation { pressure: row.pressure, liquid, vapor, liquid_volume }
}

pub fn read(text: Str) -> SaturationTable {
  var rows = List<Saturation>()
  for row in sheet.read(text).sorted_by(row => row.pressure) {
    next = read_row(row)
    if rows.last() is some(last) {
      if last.pressure == next.pressure {
        fail mistake.on_line(row.line, "there's already a row for {row.pressure} kPa")
      }

      if not last.liquid.is_below(next.liquid) {
        fail mistake.on_line(
          row.line,
          "T_C, hf and sf should be above those at {last.pressure} kPa",
        )
      }
    }

    rows.push(next)
  }

  pressures = rows.map(row => row.pressure)
  temperatures = rows.map(row => row.liquid.temperature)
  SaturationTable { rows, pressures, temperatures }
}

// Whether this pressure is from that of the table's first row to that of its last.
pub spec fn SaturationTable.covers(self, pressure: F64) -> Bool {
  @rows.size > 0 and @rows[0].pressure <= pressure <= @rows[@rows.size - 1].pressure
}

pub fn SaturationTable.at(self, pressure: F64) -> Saturation? {
  claim (result is not none) == @covers(pressure)
  claim if result is some(boiling) { identical(boiling.pressure, pressure) }

  (low, high) = try curve.bracket(@pressures, pressure)
  below = @rows[low]
  above = @rows[high]
  share = curve.log_share_of(below.pressure, above.pressure, pressure)
  Saturation {
    pressure,
    liquid: below.liquid.toward(above.liquid, share),
    vapor: below.vapor.toward(above.vapor, share),
    liquid_volume: curve.blend(below.liquid_volume, above.liquid_volume, share),
  }
}

pub fn SaturationTable.liquid_volume(self, temperature: F64) -> F64? {
  claim (result is not none)
    == (@rows.size > 0
      and @rows[0].liquid.temperature <= temperature <= @rows[@rows.size - 1].liquid.temperature)

  (low, high) = try curve.bracket(@temperatures, temperature)
  share = curve.share_of(@temperatures[low], @temperatures[high], temperature)
  curve.blend(@rows[low].liquid_volume, @rows[high].liquid_volume, share)
}

// Liquid water is taken to be incompressible, so squeezing it only adds v dp to its enthalpy.
fn Saturation.compressed_to(self, pressure: F64) -> Point {
  Point { ..@liquid, enthalpy: @liquid.enthalpy + @liquid_volume * (pressure - @pressure) }
}

// Whether the table has a row at or below this pressure.
pub spec fn SaturationTable.starts_by(self, pressure: F64) -> Bool {
  any row in @rows { row.pressure <= pressure }
}

// Whether a row or the boiling point at this pressure is at least this cold, and one is at least
// this hot.
pub spec fn SaturationTable.has_water(self, pressure: F64, temperature: F64) -> Bool {
  boiling = @at(pressure)
  ((any row in @rows { row.liquid.temperature <= temperature })
      or (boiling is some(point) and point.liquid.temperature <= temperature))
    and ((any row in @rows { temperature <= row.liquid.temperature })
      or (boiling is some(point) and temperature <= point.liquid.temperature))
}

// Liquid water at this pressure, from the table's coldest row up to boiling or its hottest row.
pub fn SaturationTable.liquid_curve(self, pressure: F64) -> List<Point> {
  claim result.is_empty() or @starts_by(pressure)

  // Each is at the temperature of a row, or else is the boiling point.
  claim every point in result {
    (any row in @rows { identical(point.temperature, row.liquid.temperature) })
      or (@at(pressure) is some(boiling) and identical(point, boiling.liquid))
  }

  colder = @rows[..@rows.partition_point(row => row.pressure < pressure)]
  var points = colder.map(row => row.compressed_to(pressure))
  if @at(pressure) is some(boiling) { points.push(boiling.liquid) }
  points
}
