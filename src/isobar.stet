// One pressure of the superheated table, read from its rows.
import ./curve { Point }
import ./mistake
import ./saturation { SaturationTable }
import ./sheet
import ./units

// The saturation table says where an isobar begins. A row within this many degrees of that is taken
// for the same point, rounded differently, and is left out.
const saturation_margin = 1.0

// The points are from the coldest to the hottest. If it `starts_saturated`, the first is the
// saturation table's dry steam, and not a row.
pub data Isobar { pressure: F64, points: List<Point>, starts_saturated: Bool }

fn is_marked_saturated(row: sheet.Row) -> Bool { row.text("T_C").lower_ascii().starts_with("sat") }

fn read_point(row: sheet.Row) -> Point {
  Point { temperature: row.temperature(), enthalpy: row.number("h"), entropy: row.number("s") }
}

pub fn read(rows: [sheet.Row], saturated: SaturationTable) -> Isobar {
  pressure = rows[0].pressure
  boiling = saturated.at(pressure)
  var points = List<Point>()
  if boiling is some(start) { points.push(start.vapor) }

  listed = rows.filter(row => not is_marked_saturated(row)).map(row => (row.line, read_point(row)))
  for (line, point) in listed.sorted_by(((_, point)) => point.temperature) {
    if boiling is some(start) {
      superheat = point.temperature - start.vapor.temperature
      if superheat.abs() <= saturation_margin { continue }
      if superheat < 0.0 {
        fail mistake.on_line(line, "this row is below the boiling point, so it isn't superheated")
      }
    }

    if points.last() is some(last) and not last.is_below(point) {
      is_row = boiling is none or points.size > 1
      colder = if is_row {
        units.written_degrees(last.temperature)
      } else {
        last.temperature.to_fixed(1)
      }

      fail mistake.on_line(line, "T_C, h and s should be above those at {colder} C")
    }

    points.push(point)
  }

  if points.is_empty() or (boiling is not none and points.size == 1) {
    fail mistake.on_line(rows[0].line, "there's no superheated row for {pressure} kPa")
  }

  Isobar { pressure, points, starts_saturated: boiling is not none }
}

pub fn Isobar.coldest(self) -> F64 { @points[0].temperature }

pub fn Isobar.hottest(self) -> F64 { @points[@points.size - 1].temperature }

// The temperature of its first row above boiling.
pub fn Isobar.first_row(self) -> F64 {
  @points[if @starts_saturated { 1 } else { 0 }].temperature
}

pub fn Isobar.reaches(self, temperature: F64) -> Bool {
  @points.last() is some(last) and temperature <= last.temperature
}

pub fn Isobar.temperatures_between(self, bottom: F64, top: F64) -> List<F64> {
  @points.map(point => point.temperature).filter(temperature => bottom < temperature < top)
}

pub fn Isobar.at_temperature(self, temperature: F64) -> Point {
  curve.find(@points, :temperature, temperature) else panic("a blend stays within its isobars")
}
