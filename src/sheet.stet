// Reads a steam table's CSV file. Columns are found by name, and any others are ignored.
import csv
import ./mistake
import ./units { PressureUnit }

pub type Row { pub readonly line: Size, pub readonly pressure: F64, cells: Map<Text, Text> }

pub fn Row.text(self, column: Str) -> Str {
  @cells.get(column) else fail mistake.in_file("there's no column {column}")
}

pub fn Row.number(self, column: Str) -> F64 {
  cell = @text(column)
  cell.to_float() else fail mistake.on_line(@line, "{column} should be a number, but is '{cell}'")
}

pub fn Row.temperature(self) -> F64 {
  temperature = @number("T_C")
  if temperature < -273.15 { fail mistake.on_line(@line, "T_C is below absolute zero") }
  temperature
}

fn pressure_column(unit: PressureUnit) -> Text { "p_{unit.symbol}" }

fn pressure_unit(columns: [Text]) -> PressureUnit {
  [unit] = PressureUnit.all.filter(unit => columns.has(pressure_column(unit)))
    else fail mistake.in_file("there should be one column of pressures: p_kPa, p_bar or p_MPa")

  unit
}

fn read_rows(text: Str) -> List<Row> {
  var reader = csv.named_reader(text, ','), rows = List<Row>()
  reader.rename_columns(name => name.trim())
  unit = pressure_unit(reader.names)
  while reader.next() {
    var cells = Map<Text, Text>()
    for at, column in reader.names { cells[column] = reader.row[at].trim() }
    row = Row { line: reader.line, pressure: 0.0, cells }
    pressure = unit.to_kilopascals(row.number(pressure_column(unit)))
      else fail mistake.on_line(row.line, "the pressure should be above zero")
    rows.push(Row { ..row, pressure })
  }

  if rows.is_empty() { fail mistake.in_file("the table has no rows") }
  rows
}

pub fn read(text: Str) -> List<Row> {
  read_rows(text) catch csv.ParseError(e) { fail mistake.on_line(e.line, "{e.kind.message()}") }
}
