// Steam at a pressure between two neighboring isobars, as README.md describes it.
//
// Where both isobars have rows, their points at the same temperature are blended. Colder steam may
// be liquid on the upper one, so there the blend is of points that are the same share of the way up
// from boiling, and it's bent to begin at the saturation table's dry steam.
import ./curve { Point }
import ./isobar { Isobar }

// Far above the rounding in an enthalpy or an entropy, and far below any table's last digit.
const turn_tolerance = 1e-9

// A point on each isobar, between which it's safe to interpolate.
data Pair { lower: Point, upper: Point }

// The pairs go from cold to hot, and the first `bends.size` of them are bent. Each takes that much
// of the bend, which is 1 at boiling and fades toward 0. None is bent unless both isobars start at
// boiling. `has_shared_rows` is false if one isobar stops short of the other's first row.
pub type Blend { pairs: List<Pair>, bends: List<F64>, has_shared_rows: Bool }
  // The hottest pair is never bent.
  claim @bends.is_empty() or @bends.size < @pairs.size

// Each pair is within the rows of both isobars. The last is at the same temperature on both.
pub spec fn Blend.joins(self, lower: Isobar, upper: Isobar) -> Bool {
  (every pair in @pairs {
    curve.spans(lower.points, :temperature, pair.lower.temperature)
      and curve.spans(upper.points, :temperature, pair.upper.temperature)
  }) and if @pairs.last() is some(top) { top.lower.temperature == top.upper.temperature }
}

// The share of the way from one temperature to another at which each of this isobar's rows lies.
fn row_shares(line: Isobar, from: F64, to: F64) -> List<F64> {
  line.temperatures_between(from, to).map(temperature => curve.share_of(from, to, temperature))
}

fn at_share(line: Isobar, from: F64, to: F64, share: F64) -> Point {
  claim curve.spans(line.points, :temperature, result.temperature)

  // The clamp only undoes rounding, as the share is from 0 to 1.
  line.at_temperature(curve.blend(from, to, share).clamp(from, to))
}

fn pair_at(lower: Isobar, upper: Isobar, temperature: F64) -> Pair {
  Pair { lower: lower.at_temperature(temperature), upper: upper.at_temperature(temperature) }
}

// A pair at the same temperature for `from`, and for each row of either isobar below `to`.
fn pairs_below(lower: Isobar, upper: Isobar, from: F64, to: F64) -> List<Pair> {
  if from == to { return [] }
  var temperatures =
    [from] + lower.temperatures_between(from, to) + upper.temperatures_between(from, to)
  temperatures.sort_by(temperature => temperature)
  temperatures.dedup()
  temperatures.map(temperature => pair_at(lower, upper, temperature))
}

// Pairs up the points of two isobars, over the temperatures that both reach.
pub fn Blend.new(lower: Isobar, upper: Isobar) -> Blend {
  claim result.joins(lower, upper)

  coldest = max(lower.coldest(), upper.coldest())
  hottest = min(lower.hottest(), upper.hottest())
  if coldest > hottest {
    return Blend { pairs: [], bends: [], has_shared_rows: false }
  }

  // From this temperature up, the steam owes nothing to the saturation table.
  first_rows = max(lower.first_row(), upper.first_row())
  bend_end = min(first_rows, hottest)

  is_bent = lower.starts_saturated and upper.starts_saturated
  (lower_start, upper_start) = if is_bent {
    (lower.coldest(), upper.coldest())
  } else {
    (coldest, coldest)
  }

  var shares =
    [0.0] + row_shares(lower, lower_start, bend_end) + row_shares(upper, upper_start, bend_end)
  shares.sort_by(share => share)
  cold = shares.map(share => Pair {
    lower: at_share(lower, lower_start, bend_end, share),
    upper: at_share(upper, upper_start, bend_end, share),
  })

  Blend {
    pairs: cold + pairs_below(lower, upper, bend_end, hottest) + [pair_at(lower, upper, hottest)],
    bends: if is_bent { shares.map(share => 1.0 - share) } else { [] },
    has_shared_rows: first_rows <= hottest,
  }
}

// Moves the first point to `start`, and each of the next few by its share of that move.
fn bend(edit points: List<Point>, bends: [F64], start: Point) {
  proved require 0 < bends.size < points.size
  claim points.size == old points.size
  claim identical(points[points.size - 1], (old points)[points.size - 1])

  first = points[0]
  for at, share in bends {
    points[at].temperature += share * (start.temperature - first.temperature)
    points[at].enthalpy += share * (start.enthalpy - first.enthalpy)
    points[at].entropy += share * (start.entropy - first.entropy)
  }

  points[0] = start
}

// Between isobars that are very far apart, the bend can make hotter steam hold less heat, and then
// the bent part is no use. Two pairs at nearly the same share may differ by rounding alone.
fn turns_back(points: [Point]) -> Bool {
  for at in 1..points.size {
    if points[at].enthalpy < points[at - 1].enthalpy - turn_tolerance { return true }
    if points[at].entropy < points[at - 1].entropy - turn_tolerance { return true }
  }

  false
}

// The steam that's this share of the way from the lower isobar to the upper. `dry` is the
// saturation table's steam at its pressure, which the curve has to meet or there would be a gap
// between them.
pub fn Blend.curve_at(self, share: F64, dry: Point?) -> List<Point> {
  var points = @pairs.map(pair => pair.lower.toward(pair.upper, share))
  if not @bends.is_empty() and dry is some(start) {
    bend(edit points, @bends, start)
    if turns_back(points) {
      return if @has_shared_rows { points[@bends.size..] } else { [] }
    }
  }

  points
}
