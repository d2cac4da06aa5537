// The superheated table, which lists steam at several temperatures along each of its isobars.
import ./curve { Point }
import ./mistake
import ./saturation { SaturationTable }
import ./sheet
import ./units

// The saturation table says where an isobar begins. A row within this many degrees of that is taken
// for the same point, rounded differently, and is left out.
const saturation_margin = 1.0

// Far above the rounding in an enthalpy or an entropy, and far below any table's last digit.
const rounding = 1e-9

data Isobar { pressure: F64, points: List<Point>, starts_saturated: Bool }

// A point on each of two neighboring isobars, between which it's safe to interpolate. `height` goes
// from 0 for the coldest pair to 1 where the rungs stop tilting, and stays there.
data Rung { height: F64, lower: Point, upper: Point }

// `ladders[i]` joins `isobars[i]` to the next isobar.
pub type SuperheatedTable { isobars: List<Isobar>, ladders: List<List<Rung>> }
  claim are_joined(@isobars, @ladders)

spec fn are_joined(isobars: [Isobar], ladders: [List<Rung>]) -> Bool {
  ladders.size == max(isobars.size - 1, 0)
    and every at, rungs in ladders { joins(rungs, isobars[at], isobars[at + 1]) }
}

// Both ends of each rung are within the rows of their own isobars, and the top rung is level.
spec fn joins(rungs: [Rung], lower: Isobar, upper: Isobar) -> Bool {
  (every rung in rungs {
    curve.spans(lower.points, :temperature, rung.lower.temperature)
      and curve.spans(upper.points, :temperature, rung.upper.temperature)
  })
    and if rungs.last() is some(top) {
      rungs.size > 1 and top.height == 1.0 and top.lower.temperature == top.upper.temperature
    }
}

fn is_marked_saturated(row: sheet.Row) -> Bool { row.text("T_C").lower_ascii().starts_with("sat") }

fn read_point(row: sheet.Row) -> Point {
  Point { temperature: row.temperature(), enthalpy: row.number("h"), entropy: row.number("s") }
}

fn read_isobar(rows: [sheet.Row], saturated: SaturationTable) -> Isobar {
  pressure = rows[0].pressure
  boiling = saturated.at(pressure)
  var points = List<Point>()
  if boiling is some(start) { points.push(start.vapor) }

  listed = rows.filter(row => not is_marked_saturated(row)).map(row => (row.line, read_point(row)))
  for (line, point) in listed.sorted_by(((_, point)) => point.temperature) {
    if boiling is some(start) {
      superheat = point.temperature - start.vapor.temperature
      if superheat.abs() <= saturation_margin { continue }
      if superheat < 0.0 {
        fail mistake.on_line(line, "this row is below the boiling point, so it isn't superheated")
      }
    }

    if points.last() is some(last) and not last.is_below(point) {
      is_row = boiling is none or points.size > 1
      colder = if is_row {
        units.written_degrees(last.temperature)
      } else {
        last.temperature.to_fixed(1)
      }

      fail mistake.on_line(line, "T_C, h and s should be above those at {colder} C")
    }

    points.push(point)
  }

  if points.is_empty() or (boiling is not none and points.size == 1) {
    fail mistake.on_line(rows[0].line, "there's no superheated row for {pressure} kPa")
  }

  Isobar { pressure, points, starts_saturated: boiling is not none }
}

fn Isobar.coldest(self) -> F64 { @points[0].temperature }

fn Isobar.hottest(self) -> F64 { @points[@points.size - 1].temperature }

// The temperature of its first row above boiling.
fn Isobar.first_row(self) -> F64 {
  @points[if @starts_saturated { 1 } else { 0 }].temperature
}

// From this temperature up, steam between two isobars owes nothing to the saturation table.
fn rows_begin(lower: Isobar, upper: Isobar) -> F64 { max(lower.first_row(), upper.first_row()) }

fn Isobar.temperatures_between(self, bottom: F64, top: F64) -> List<F64> {
  @points.map(point => point.temperature).filter(temperature => bottom < temperature < top)
}

// Where this isobar's rows lie on the way from one temperature to another.
fn Isobar.heights(self, bottom: F64, top: F64) -> List<F64> {
  @temperatures_between(bottom, top).map(temperature => curve.share_of(bottom, top, temperature))
}

fn Isobar.at_temperature(self, temperature: F64) -> Point {
  curve.find(@points, :temperature, temperature) else panic("a ladder stays within its isobars")
}

fn Isobar.at_height(self, bottom: F64, top: F64, height: F64) -> Point {
  claim curve.spans(@points, :temperature, result.temperature)

  // The clamp only undoes rounding, as the height is from 0 to 1.
  @at_temperature(curve.blend(bottom, top, height).clamp(bottom, top))
}

fn level_rung(lower: Isobar, upper: Isobar, temperature: F64) -> Rung {
  Rung {
    height: 1.0,
    lower: lower.at_temperature(temperature),
    upper: upper.at_temperature(temperature),
  }
}

// Pairs up the points of two isobars, over the temperatures that both reach. Steam that's barely
// superheated on the lower isobar would be liquid on the upper one, so where both start at
// saturation the first rung follows the saturation line, and the rungs tilt until both have rows.
fn ladder(lower: Isobar, upper: Isobar) -> List<Rung> {
  claim joins(result, lower, upper)

  top = min(lower.hottest(), upper.hottest())
  shared_bottom = max(lower.coldest(), upper.coldest())
  if shared_bottom > top { return [] }

  (lower_bottom, upper_bottom) = if lower.starts_saturated and upper.starts_saturated {
    (lower.coldest(), upper.coldest())
  } else {
    (shared_bottom, shared_bottom)
  }

  tilt_end = min(rows_begin(lower, upper), top)
  heights = [0.0] + lower.heights(lower_bottom, tilt_end) + upper.heights(upper_bottom, tilt_end)
  var rungs = heights.sorted_by(height => height).map(height => Rung {
    height,
    lower: lower.at_height(lower_bottom, tilt_end, height),
    upper: upper.at_height(upper_bottom, tilt_end, height),
  })

  var hotter = [tilt_end]
    + lower.temperatures_between(tilt_end, top)
    + upper.temperatures_between(tilt_end, top)
  hotter.sort_by(temperature => temperature)
  hotter.dedup()
  for temperature in hotter { rungs.push(level_rung(lower, upper, temperature)) }
  rungs.push(level_rung(lower, upper, top))
  rungs
}

pub fn read(text: Str, saturated: SaturationTable) -> SuperheatedTable {
  rows = sheet.read(text).sorted_by(row => row.pressure)
  var isobars = List<Isobar>(), ladders = List<List<Rung>>()
  for group in rows.chunks_by(row => row.pressure.bits()) {
    isobar = read_isobar(group, saturated)
    if isobars.last() is some(last) { ladders.push(ladder(last, isobar)) }
    isobars.push(isobar)
  }

  SuperheatedTable { isobars, ladders }
}

// Bends a curve so that it starts exactly at `start`, and leaves it alone from a height of 1.
fn pin_start(edit points: List<Point>, rungs: [Rung], start: Point) {
  proved require points.size == rungs.size
  claim points.size == rungs.size
  claim if rungs.size > 1 and rungs[rungs.size - 1].height == 1.0 {
    hottest = points[points.size - 1].temperature
    hottest.is_nan() or hottest == (old points)[points.size - 1].temperature
  }

  first = points.first() else return
  for at, rung in rungs {
    pull = 1.0 - rung.height
    points[at].temperature += pull * (start.temperature - first.temperature)
    points[at].enthalpy += pull * (start.enthalpy - first.enthalpy)
    points[at].entropy += pull * (start.entropy - first.entropy)
  }

  points[0] = start
}

// Between isobars that are very far apart, that bend can make hotter steam hold less heat, and then
// the bent part is no use. Two rungs at nearly the same height may differ by rounding alone.
fn turns_back(points: [Point]) -> Bool {
  for at in 1..points.size {
    if points[at].enthalpy < points[at - 1].enthalpy - rounding { return true }
    if points[at].entropy < points[at - 1].entropy - rounding { return true }
  }

  false
}

fn Isobar.reaches(self, temperature: F64) -> Bool {
  @points.last() is some(last) and temperature <= last.temperature
}

// Whether this pressure is from that of the table's first isobar to that of its last.
pub spec fn SuperheatedTable.covers(self, pressure: F64) -> Bool {
  @isobars.size > 0 and @isobars[0].pressure <= pressure <= @isobars[@isobars.size - 1].pressure
}

// Whether the isobars on both sides of this pressure have a row that's at least this hot.
pub spec fn SuperheatedTable.reaches(self, pressure: F64, temperature: F64) -> Bool {
  curve.bracket(@isobars.map(isobar => isobar.pressure), pressure) is some((low, high))
    and @isobars[low].reaches(temperature)
    and @isobars[high].reaches(temperature)
}

// Steam at this pressure, as far as the table has it. `saturated_vapor` is the saturation table's
// answer for the same pressure, which the curve has to meet or there would be a gap between them.
pub fn SuperheatedTable.vapor_curve(self, pressure: F64, saturated_vapor: Point?) -> List<Point> {
  claim result.is_empty() or @covers(pressure)
  claim if result.last() is some(last) {
    last.temperature.is_nan() or @reaches(pressure, last.temperature)
  }

  (low, high) = curve.bracket(@isobars.map(isobar => isobar.pressure), pressure) else return []
  lower = @isobars[low]
  upper = @isobars[high]
  if low == high { return lower.points }

  share = curve.log_share_of(lower.pressure, upper.pressure, pressure)
  var points = @ladders[low].map(rung => rung.lower.toward(rung.upper, share))
  if lower.starts_saturated and upper.starts_saturated and saturated_vapor is some(start) {
    pin_start(edit points, @ladders[low], start)
    if turns_back(points) {
      unbent = points.partition_point(point => point.temperature < rows_begin(lower, upper))
      return points[unbent..]
    }
  }

  points
}
