// The superheated table, which lists steam at several temperatures along each of its isobars.
import ./blending { Blend }
import ./curve { Point }
import ./isobar { Isobar }
import ./saturation { SaturationTable }
import ./sheet

// `blends[i]` joins `isobars[i]` to the next isobar. Every lookup of steam searches the isobars'
// pressures, so those are kept in a list of their own.
pub type SuperheatedTable { isobars: List<Isobar>, pressures: List<F64>, blends: List<Blend> }
  claim identical(@pressures, @isobars.map(line => line.pressure))
  claim are_joined(@isobars, @blends)

spec fn are_joined(isobars: [Isobar], blends: [Blend]) -> Bool {
  blends.size == max(isobars.size - 1, 0)
    and every at, blend in blends { blend.joins(isobars[at], isobars[at + 1]) }
}

pub fn read(text: Str, saturated: SaturationTable) -> SuperheatedTable {
  rows = sheet.read(text).sorted_by(row => row.pressure)
  var isobars = List<Isobar>(), blends = List<Blend>()
  for group in rows.chunks_by(row => row.pressure.bits()) {
    next = isobar.read(group, saturated)
    if isobars.last() is some(last) { blends.push(Blend(last, next)) }
    isobars.push(next)
  }

  pressures = isobars.map(line => line.pressure)
  SuperheatedTable { isobars, pressures, blends }
}

// Whether this pressure is from that of the table's first isobar to that of its last.
pub spec fn SuperheatedTable.covers(self, pressure: F64) -> Bool {
  @isobars.size > 0 and @isobars[0].pressure <= pressure <= @isobars[@isobars.size - 1].pressure
}

// Whether the isobars on both sides of this pressure have a row that's at least this hot.
pub spec fn SuperheatedTable.reaches(self, pressure: F64, temperature: F64) -> Bool {
  curve.bracket(@isobars.map(line => line.pressure), pressure) is some((low, high))
    and @isobars[low].reaches(temperature)
    and @isobars[high].reaches(temperature)
}

// Steam at this pressure, as far as the table has it. `saturated_vapor` is the saturation table's
// answer for the same pressure.
pub fn SuperheatedTable.vapor_curve(self, pressure: F64, saturated_vapor: Point?) -> List<Point> {
  claim result.is_empty() or @covers(pressure)
  claim if result.last() is some(last) {
    last.temperature.is_nan() or @reaches(pressure, last.temperature)
  }

  (low, high) = curve.bracket(@pressures, pressure) else return []
  lower = @isobars[low]
  upper = @isobars[high]
  if low == high { return lower.points }

  share = curve.log_share_of(lower.pressure, upper.pressure, pressure)
  @blends[low].curve_at(share, saturated_vapor)
}
