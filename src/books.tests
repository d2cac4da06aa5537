// Generated steam tables, such as a textbook's: rounded IF97, with coarse rows, and isobars that
// begin and end at different temperatures. Either table may reach pressures that the other doesn't.
import random { Rng }
import ./curve { Point }
import ./if97
import ./samples { TableFiles }
import ./steam { Tables }

pub data BoilingRow { pressure: F64, liquid: Point, vapor: Point, volume: F64 }

// Its rows are from the coldest to the hottest.
pub data Column { pressure: F64, rows: List<Point>, has_sat_row: Bool }

// Both lists are from the lowest pressure to the highest.
pub data Book { boiling: List<BoilingRow>, columns: List<Column> }

const pressures: List<F64> = [
  2.0, 4.0, 6.0, 10.0, 20.0, 35.0, 50.0, 70.0, 100.0, 150.0, 200.0, 300.0, 500.0, 700.0, 1000.0,
  1500.0, 2000.0, 3000.0, 4000.0, 6000.0, 8000.0, 10_000.0, 12_000.0, 14_000.0, 16_000.0,
  20_000.0, 25_000.0, 30_000.0,
]

// Above this, the boiling point is beyond the parts of IF97 that if97.tests has.
const highest_boiling = 16_000.0

fn rounded(value: F64, places: u8) -> F64 {
  value.to_fixed(places).to_float() else panic("it's a number")
}

fn as_printed(point: Point) -> Point {
  Point {
    temperature: rounded(point.temperature, 2),
    enthalpy: rounded(point.enthalpy, 1),
    entropy: rounded(point.entropy, 4),
  }
}

// Some of the pressures, in order, with gaps of up to `widest` places.
fn draw_pressures(edit rng: Rng, widest: Int) -> List<F64> {
  var drawn = List<F64>(), at = rng.below(8)
  end = pressures.size - if rng.chance(0.5) { 0 } else { rng.below(12) }
  while at < end {
    drawn.push(pressures[at])
    at += rng.between(1, widest)
  }

  drawn
}

fn boiling_row(pressure: F64) -> BoilingRow {
  temperature = if97.boiling_point(pressure)
  BoilingRow {
    pressure,
    liquid: as_printed(if97.liquid(pressure, temperature)),
    vapor: as_printed(if97.vapor(pressure, temperature)),
    volume: rounded(if97.liquid_volume(pressure, temperature), 6),
  }
}

fn draw_column(edit rng: Rng, pressure: F64) -> Column {
  step = [10.0, 20.0, 40.0, 50.0, 100.0][rng.below(5)]
  coldest = if pressure > highest_boiling { 425.0 } else { if97.boiling_point(pressure) }
  first = (coldest / step).floor() + F64(rng.between(1, 2))
  temperatures = List.filled_by(rng.between(1, 9), at => (first + F64(at)) * step)
  rows = temperatures
    .filter(temperature => temperature <= 800.0)
    .map(temperature => as_printed(if97.vapor(pressure, temperature)))
  Column { pressure, rows, has_sat_row: rng.chance(0.5) }
}

pub fn draw(seed: u64) -> Book {
  var rng = random.new(seed), columns = List<Column>()
  boiling = draw_pressures(edit rng, 3).filter(pressure => pressure <= highest_boiling)
  widest = rng.between(1, 14)
  for pressure in draw_pressures(edit rng, widest) { columns.push(draw_column(edit rng, pressure)) }
  Book { boiling: boiling.map(boiling_row), columns }
}

// Writes the book out as two files, with their rows backward, and reads them as the command does.
pub fn Book.tables(self) -> Tables {
  var saturated = "p_kPa,T_C,vf,hf,hg,sf,sg\n", vapor = "p_kPa,T_C,h,s\n"
  for row in @boiling.reversed() {
    saturated.add("{row.pressure},{row.liquid.temperature},{row.volume},{row.liquid.enthalpy},")
    saturated.add("{row.vapor.enthalpy},{row.liquid.entropy},{row.vapor.entropy}\n")
  }

  for column in @columns.reversed() {
    for row in column.rows.reversed() {
      vapor.add("{column.pressure},{row.temperature},{row.enthalpy},{row.entropy}\n")
    }

    if column.has_sat_row { vapor.add("{column.pressure},Sat.,0,0\n") }
  }

  TableFiles { saturated, superheated: vapor }.read()
}

// Rows that are so close together that interpolation hardly matters.
pub fn fine() -> Book {
  boiling = List.filled_by(220, at => boiling_row(rounded(2.0 * 1.042.powi(at), 3)))
  columns = List.filled_by(103, at => {
    pressure = rounded(2.0 * 1.1.powi(at), 2)
    coldest = if pressure > highest_boiling { 425.0 } else { if97.boiling_point(pressure) + 2.0 }
    temperatures = List.filled_by(71, step => 10.0 * F64(step)).filter(degrees => degrees > coldest)
    rows = temperatures.map(temperature => as_printed(if97.vapor(pressure, temperature)))
    Column { pressure, rows, has_sat_row: false }
  })

  Book { boiling, columns }
}
