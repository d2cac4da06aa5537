// The settings on one line of a plant file, such as `pressure=8MPa efficiency=88% fixed`.
import ./loss { Loss }
import ./mistake { Mistake }
import ./units { PressureUnit }

// Each setting is removed as it's read, so that a misspelled one is left over and can be reported.
pub type Fields { line: Size, unread: Map<Text, Text> }

pub fn read(line: Size, words: [Str]) -> Fields {
  var unread = Map<Text, Text>()
  for word in words {
    (key, value) = word.cut('=')
    if unread.has(key) { fail mistake.on_line(line, "{key} is given twice") }
    unread[key] = value else ""
  }

  Fields { line, unread }
}

pub fn Fields.has(self, key: Str) -> Bool { @unread.has(key) }

pub fn Fields.finish(self) {
  for key, _ in @unread { fail mistake.on_line(@line, "'{key}' isn't a setting here") }
}

fn Fields.expected(self, key: Str, what: Str) -> Mistake {
  mistake.on_line(@line, "{key} should be {what}")
}

pub fn Fields.text(edit self, key: Str) -> Text {
  @unread.swap_remove(key) else fail mistake.on_line(@line, "{key}= is missing")
}

// Reads the setting if it has exactly this value, and otherwise leaves it for another reader.
pub fn Fields.accept(edit self, key: Str, word: Str) -> Bool {
  if @unread.get(key) is some(value) and value == word {
    _ = @unread.swap_remove(key)
    return true
  }

  false
}

pub fn Fields.flag(edit self, key: Str) -> Bool {
  value = @unread.swap_remove(key) else return false
  if not value.is_empty() { fail @expected(key, "written without a value") }
  true
}

fn amount(text: Str, unit: Str) -> F64? { (try text.strip_suffix(unit)).to_float() }

pub fn Fields.pressure(edit self, key: Str) -> F64 {
  text = @text(key)
  for unit in PressureUnit.all {
    number = amount(text, unit.symbol) else continue
    if unit.to_kilopascals(number) is some(pressure) { return pressure }
  }

  fail @expected(key, "a pressure above zero, such as 8kPa, 7bar or 16MPa")
}

// A loss of zero is the same as none, in any unit.
pub fn Fields.loss(edit self) -> Loss {
  text = @unread.swap_remove("loss") else return :zero
  if amount(text, "%") is some(percent) and 0.0 <= percent < 100.0 {
    return if percent == 0.0 { :zero } else { :share(percent / 100.0) }
  }

  for unit in PressureUnit.all {
    number = amount(text, unit.symbol) else continue
    if number == 0.0 { return :zero }
    if unit.to_kilopascals(number) is some(pressure) { return :amount(pressure) }
  }

  fail @expected("loss", "from 0% to below 100%, or a pressure of zero or more, such as 0.5bar")
}

pub fn Fields.temperature(edit self, key: Str) -> F64 {
  amount(@text(key), "C") else fail @expected(key, "a temperature, such as 540C")
}

pub fn Fields.temperature_difference(edit self, key: Str) -> F64 {
  if amount(@text(key), "K") is some(difference) and difference >= 0.0 { return difference }
  fail @expected(key, "a temperature difference of 0K or more")
}

pub fn Fields.efficiency(edit self) -> F64 {
  if amount(@text("efficiency"), "%") is some(percent) and 0.0 < percent <= 100.0 {
    return percent / 100.0
  }

  fail @expected("efficiency", "a percentage above 0% and up to 100%")
}

pub fn Fields.wetness(edit self) -> F64 {
  if amount(@text("wetness"), "%") is some(percent) and 0.0 <= percent < 100.0 {
    return percent / 100.0
  }

  fail @expected("wetness", "a percentage from 0% to below 100%")
}
