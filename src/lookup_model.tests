// Looks a state up in a generated book as README.md and NOTES.md say to, by scanning its rows. It
// shares no code with the program.
import random
import ./books { BoilingRow, Book, Column }
import ./curve { Point, Property }
import ./mistake { Mistake }
import ./steam { Tables }

// The point that's this share of the way from `a` to `b`.
fn between(a: Point, b: Point, share: F64) -> Point {
  Point {
    temperature: a.temperature + share * (b.temperature - a.temperature),
    enthalpy: a.enthalpy + share * (b.enthalpy - a.enthalpy),
    entropy: a.entropy + share * (b.entropy - a.entropy),
  }
}

fn pressure_share(low: F64, high: F64, pressure: F64) -> F64 {
  if low == high { 0.0 } else { (pressure / low).ln() / (high / low).ln() }
}

fn boiling_at(book: Book, pressure: F64) -> BoilingRow? {
  low = try book.boiling.last_where(row => row.pressure <= pressure)
  high = try book.boiling.first_where(row => row.pressure >= pressure)
  share = pressure_share(low.pressure, high.pressure, pressure)
  BoilingRow {
    pressure,
    liquid: between(low.liquid, high.liquid, share),
    vapor: between(low.vapor, high.vapor, share),
    volume: 0.0,
  }
}

fn at_temperature(points: [Point], temperature: F64) -> Point {
  low = points.last_where(point => point.temperature <= temperature) else return points[0]
  high = points.first_where(point => point.temperature > temperature) else return low
  between(low, high, (temperature - low.temperature) / (high.temperature - low.temperature))
}

// A column's points, from the saturation table's dry steam if that table has its pressure.
fn isobar(book: Book, column: Column) -> List<Point> {
  dry = boiling_at(book, column.pressure)?.vapor else return column.rows
  [dry] + column.rows.filter(row => (row.temperature - dry.temperature).abs() > 1.0)
}

fn is_hotter(point: Point, other: Point) -> Bool {
  point.temperature > other.temperature
    and point.enthalpy > other.enthalpy
    and point.entropy > other.entropy
}

// A coarse saturation table can put the boiling point above a column's first row.
fn is_consistent(book: Book) -> Bool {
  book.columns.all(column => {
    points = isobar(book, column)
    boiling_at(book, column.pressure) is none
      or (points.size > 1 and is_hotter(points[1], points[0]))
  })
}

fn temperatures_of(points: [Point]) -> List<F64> { points.map(point => point.temperature) }

// Goes the same share of the way up from boiling on both isobars, and fades out the difference
// between their dry steam and the saturation table's.
fn tilted(low: [Point], high: [Point], share: F64, dry: Point, hottest: F64) -> List<Point> {
  (from, to) = (low[0].temperature, high[0].temperature)
  heights = temperatures_of(low).map(temperature => (temperature - from) / (hottest - from))
    + temperatures_of(high).map(temperature => (temperature - to) / (hottest - to))
  start = between(low[0], high[0], share)
  (heights.filter(height => height < 1.0).sorted_by(height => height) + [1.0]).map(height => {
    point = between(
      at_temperature(low, from + height * (hottest - from)),
      at_temperature(high, to + height * (hottest - to)),
      share,
    )
    Point {
      temperature: hottest - (1.0 - height) * (hottest - dry.temperature),
      enthalpy: point.enthalpy + (1.0 - height) * (dry.enthalpy - start.enthalpy),
      entropy: point.entropy + (1.0 - height) * (dry.entropy - start.entropy),
    }
  })
}

// The two isobars' blends at the same temperature, from `coldest` to `hottest`.
fn level(low: [Point], high: [Point], share: F64, coldest: F64, hottest: F64) -> List<Point> {
  (temperatures_of(low) + temperatures_of(high))
    .filter(temperature => coldest <= temperature <= hottest)
    .sorted_by(temperature => temperature)
    .map(
      temperature => between(
        at_temperature(low, temperature),
        at_temperature(high, temperature),
        share,
      )
    )
}

// From the coldest steam that the book has at this pressure to the hottest.
fn steam_at(book: Book, pressure: F64) -> List<Point> {
  lower = book.columns.last_where(column => column.pressure <= pressure) else return []
  upper = book.columns.first_where(column => column.pressure >= pressure) else return []
  (low, high) = (isobar(book, lower), isobar(book, upper))
  share = pressure_share(lower.pressure, upper.pressure, pressure)
  coldest = max(low[0].temperature, high[0].temperature)
  hottest = min(low[low.size - 1].temperature, high[high.size - 1].temperature)
  if coldest > hottest { return [] }

  if boiling_at(book, lower.pressure) is not none
      and boiling_at(book, upper.pressure) is not none
      and boiling_at(book, pressure) is some(boiling) {
    first_rows = max(low[1].temperature, high[1].temperature)
    hot = level(low, high, share, first_rows, hottest)
    cold = tilted(low, high, share, boiling.vapor, min(first_rows, hottest))
    for at, point in cold {
      if cold[at..].any(later => {
        later.enthalpy < point.enthalpy - 1e-9 or later.entropy < point.entropy - 1e-9
      }) {
        return hot
      }
    }

    return cold + hot
  }

  level(low, high, share, coldest, hottest)
}

fn ends(points: [Point]) -> (Point, Point)? { (try points.first(), try points.last()) }

// From the coldest water that the book has at this pressure to the hottest.
fn water_at(book: Book, pressure: F64) -> List<Point> {
  var points = book.boiling.filter(row => row.pressure < pressure).map(row => {
    Point { ..row.liquid, enthalpy: row.liquid.enthalpy + row.volume * (pressure - row.pressure) }
  })

  if boiling_at(book, pressure) is some(boiling) { points.push(boiling.liquid) }
  points
}

fn within(points: [Point], temperature: F64) -> Point? {
  (first, last) = try ends(points)
  if not (first.temperature <= temperature <= last.temperature) { return none }
  at_temperature(points, temperature)
}

fn point_at(book: Book, pressure: F64, temperature: F64) -> Point? {
  if within(water_at(book, pressure), temperature) is some(water) { return water }
  point = try within(steam_at(book, pressure), temperature)
  dry = boiling_at(book, pressure)?.vapor else return point
  if is_hotter(point, dry) { point } else { none }
}

fn is_same(found: Point?, expected: Point?) -> Bool {
  point = found else return expected is none
  other = expected else return false
  point.temperature.is_near(other.temperature, 1e-6)
    and point.enthalpy.is_near(other.enthalpy, 1e-6)
    and point.entropy.is_near(other.entropy, 1e-8)
}

// Every pressure that the book lists, those just to either side, and some in between.
fn pressures_to_try(book: Book, seed: u64) -> List<F64> {
  listed = book.boiling.map(row => row.pressure) + book.columns.map(column => column.pressure)
  var rng = random.new(seed), pressures = List<F64>()
  for pressure in listed {
    pressures.extend([
      pressure * 0.9999,
      pressure,
      pressure * 1.0001,
      pressure * (1.0 + rng.float()),
    ])
  }

  pressures
}

// The ends of the water and the steam, those just to either side, and some in between.
fn temperatures_to_try(book: Book, pressure: F64) -> List<F64> {
  var temperatures = List.filled_by(9, at => 3.3 + 99.0 * F64(at))
  limits = [book.boiling[0], book.boiling[book.boiling.size - 1]].map(row => row.liquid.temperature)
  for end in limits { temperatures.extend([end - 0.001, end, end + 0.001]) }
  if ends(steam_at(book, pressure)) is some((first, last)) {
    (coldest, hottest) = (first.temperature, last.temperature)
    temperatures.extend([coldest - 0.001, coldest + 0.001, (coldest + hottest) / 2.0])
    temperatures.extend([hottest - 0.001, hottest, hottest + 0.001])

    // The coldest is only exact if it's a row, and not an interpolated boiling point.
    is_row = book.columns.any(column => column.rows[0].temperature == coldest)
    if is_row { temperatures.push(coldest) }
  }

  temperatures
}

// Returns none for a book that's refused, which only one whose tables disagree may be.
fn tables_of(book: Book) -> Tables? {
  tables: Tables? = book.tables() catch Mistake(_) { none }
  expect (tables is not none) == is_consistent(book)
  tables
}

test "any book gives the model's state at a temperature, or none if its rows don't reach it" (
  seed: u64,
) {
  book = books.draw(seed)
  tables = tables_of(book) else return
  for pressure in pressures_to_try(book, seed) {
    for temperature in temperatures_to_try(book, pressure) {
      found = tables.state(pressure, :temperature, temperature)?.point
      expect is_same(found, point_at(book, pressure, temperature))
    }
  }
}

test "enthalpy and entropy find the same state as temperature does, in any book" (seed: u64) {
  book = books.draw(seed)
  tables = tables_of(book) else return
  for pressure in pressures_to_try(book, seed) {
    (first, last) = ends(steam_at(book, pressure)) else continue
    for share in [0.001, 0.1, 0.5, 0.9, 0.999] {
      point = tables.state(pressure, :temperature, between(first, last, share).temperature)?.point
        else continue
      for property in [Property.enthalpy, :entropy] {
        found = tables.state(pressure, property, point.get(property))?.point
        expect is_same(found, point)
      }
    }
  }
}

test "no enthalpy or entropy is found past the ends of a book's water or steam" (seed: u64) {
  book = books.draw(seed)
  tables = tables_of(book) else return
  for pressure in pressures_to_try(book, seed) {
    // What the book has at this pressure: its water, its wet steam and its superheated steam.
    var stretches =
      [water_at(book, pressure), steam_at(book, pressure)].filter_map(points => ends(points))
    if boiling_at(book, pressure) is some(row) { stretches.push((row.liquid, row.vapor)) }

    for property in [Property.enthalpy, :entropy] {
      ranges = stretches.map(((first, last)) => (first.get(property), last.get(property)))
      for value in ranges.flat_map(((low, high)) => [low - 1e-6, high + 1e-6]) + [5.0, 2500.0] {
        if ranges.any(((low, high)) => low <= value <= high) { continue }
        expect tables.state(pressure, property, value) is none
      }
    }
  }
}

// The same book, with a saturation table whose dry steam is well off its true line.
fn with_odd_dry_steam(take drawn: Book, seed: u64) -> Book {
  var rng = random.new(seed), book = drawn
  for edit row in book.boiling {
    row.vapor.enthalpy -= 300.0 * rng.float()
    row.vapor.entropy -= 0.5 * rng.float()
  }

  book
}

// A column's rows, without one that gives way to the saturation table.
fn rows_above_boiling(book: Book, column: Column) -> List<Point> {
  dry = boiling_at(book, column.pressure)?.vapor else return column.rows
  column.rows.filter(row => row.temperature > dry.temperature + 1.0)
}

fn is_within(one: F64, value: F64, other: F64) -> Bool {
  min(one, other) - 1e-6 <= value <= max(one, other) + 1e-6
}

// This goes by the two columns' own rows, and not by the model's curve.
test "steam that both isobars have rows for lies between them, whatever the saturation table says" (
  seed: u64,
) {
  book = if each(false, true) {
    with_odd_dry_steam(books.draw(seed), seed)
  } else {
    books.draw(seed)
  }

  tables = tables_of(book) else return
  for pressure in pressures_to_try(book, seed) {
    lower = book.columns.last_where(column => column.pressure < pressure) else continue
    upper = book.columns.first_where(column => column.pressure >= pressure) else continue
    (low, high) = (rows_above_boiling(book, lower), rows_above_boiling(book, upper))
    coldest = max(low[0].temperature, high[0].temperature)
    for step in 0..50 {
      temperature = coldest + 12.5 * F64(step)
      one = within(low, temperature) else break
      other = within(high, temperature) else break
      by_hand = between(one, other, pressure_share(lower.pressure, upper.pressure, pressure))

      // What's no hotter than dry steam isn't superheated.
      if boiling_at(book, pressure) is some(row) and not is_hotter(by_hand, row.vapor) { continue }
      found = tables.state(pressure, :temperature, temperature)?.point
      expect found is some(point)
        and is_within(one.enthalpy, point.enthalpy, other.enthalpy)
        and is_within(one.entropy, point.entropy, other.entropy)
      expect is_same(found, by_hand)
    }
  }
}

test "most generated books are accepted" {
  expect List.filled_by(50, seed => books.draw(u64(seed))).count(is_consistent) >= 40
}
