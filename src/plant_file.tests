import ./helpers { mistake_in }

fn kind_of(line: Str) -> Kind { read("{line}\nlimit wetness=12%").parts[0].kind }

test "each kind of part is read, in any unit" {
  expect kind_of("boiler b pressure=16MPa temperature=540C efficiency=50%")
    == :boiler(Boiler { pressure: 16_000.0, temperature: 540.0, efficiency: 0.5 })
  expect kind_of("boiler b temperature=saturated pressure=70bar # a comment")
    == :boiler(Boiler { pressure: 7000.0, temperature: none, efficiency: 1.0 })
  expect kind_of("stage s exhaust=700kPa efficiency=75%")
    == :stage(Stage { exhaust: 700.0, efficiency: 0.75 })
  expect kind_of("tap t stage=s pressure=2MPa")
    == :tap(Tap { stage: "s", pressure: 2000.0, is_fixed: false })
  expect kind_of("tap t stage=s pressure=exhaust fixed")
    == :tap(Tap { stage: "s", pressure: none, is_fixed: true })
  expect kind_of("reheater r temperature=500C") == :reheater(500.0)
  expect kind_of("condenser c pressure=0.08bar") == :condenser(8.0)
  expect kind_of("pump p efficiency=100%") == :pump(1.0)
  expect kind_of("open-heater h") == :open_heater
  expect kind_of("closed-heater h ttd=3K dca=5K")
    == :closed_heater(ClosedHeater { terminal_difference: 3.0, drain_approach: 5.0 })
  expect kind_of("mixer m") == :mixer
}

test "a chain is a pipe for each arrow" {
  plant =
    read("\u{feff}limit wetness=25%\r\n\r\ngenerator efficiency=50%\r\nh.drain->p -> m.drains")
  expect plant.pipes.map(pipe => pipe.label()) == ["h.drain -> p", "p -> m.drains"]
  expect plant.max_wetness == 0.25 and plant.generator_efficiency == 0.5
}

fn complaint(text: Str) -> Text { mistake_in(() => read(text)) }

test "a mistake is refused, with its line" {
  (text, message) = each(
    ("", "0: say how wet the exhaust may be, with a line such as: limit wetness=12%"),
    ("limit wetness=100%", "1: wetness should be a percentage from 0% to below 100%"),
    ("limit wetness=1%\nlimit wetness=2%", "2: there's already a limit line"),
    ("\nturbine t", "2: 'turbine' isn't a kind of part"),
    ("pump efficiency=80%", "1: 'pump' should be followed by a name of letters, digits, - and _"),
    ("pump p", "1: efficiency= is missing"),
    ("pump p efficiency=0.8", "1: efficiency should be a percentage above 0% and up to 100%"),
    ("pump p efficiency=101%", "1: efficiency should be a percentage above 0% and up to 100%"),
    ("pump p efficiency=1% efficiency=2%", "1: efficiency is given twice"),
    ("closed-heater h ttd=3K dac=5K", "1: 'dac' isn't a setting here"),
    ("closed-heater h ttd=-1K", "1: ttd should be a temperature difference of 0K or more"),
    ("reheater r temperature=800K", "1: temperature should be a temperature, such as 540C"),
    ("tap t stage=s pressure=1bar fixed=no", "1: fixed should be written without a value"),
    ("a -> -> b", "1: there should be one name on each side of ->"),
    ("a -> b.steam -> c", "1: b.steam isn't an outlet: write b or b.drain"),
    ("a -> b.drain", "1: b.drain isn't an inlet: write b, b.steam or b.drains"),
  )
  expect complaint(text) == message
}

test "a pressure needs a unit, and has to be above zero" {
  expect complaint("condenser c pressure={each("8", "0kPa", "-1bar", "1e308MPa", "nanbar")}")
    == "1: pressure should be a pressure above zero, such as 8kPa, 7bar or 16MPa"
}

fn loss_of(line: Str) -> Loss { read("{line}\nlimit wetness=12%").parts[0].loss }

test "a loss is a share or an amount, and one of zero is the same as none" {
  part = each(
    "boiler b pressure=16MPa temperature=540C",
    "stage s efficiency=75%",
    "tap t stage=s pressure=exhaust fixed",
    "reheater r temperature=500C",
    "closed-heater h ttd=3K",
  )
  expect loss_of("{part} loss=2.5%") == :share(0.025)
  expect loss_of("{part} loss={each("110kPa", "1.1bar", "0.11MPa")}") == :amount(110.0)
  expect loss_of("{part} {each("", "loss=0%", "loss=0kPa", "loss=0.0bar", "loss=-0MPa")}") == :zero
}

test "any other loss is a mistake" {
  value = each("", "=", "=0", "=5", "=100%", "=-1%", "=-1kPa", "=5K", "=5psi", "=nan%", "=1e308MPa")
  expect complaint("reheater r temperature=500C loss{value}")
    == "1: loss should be from 0% to below 100%, or a pressure of zero or more, such as 0.5bar"
}

test "a loss on another part is a mistake, even if it's zero" {
  line = each(
    "condenser c pressure=8kPa",
    "pump p efficiency=80%",
    "open-heater h",
    "mixer m",
    "generator efficiency=98%",
    "limit wetness=12%",
  )
  expect complaint("{line} loss={each("1%", "0kPa")}") == "1: 'loss' isn't a setting here"
}
