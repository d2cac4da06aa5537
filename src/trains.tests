// Generated plants: up to three turbine stages, with reheat, and any train of heaters.
import random { Rng }
import ./helpers { plant_of }
import ./plant { Plant }

pub type Heater = open | drains_back | drains_to_condenser | pumped_forward

// From the highest pressure to the lowest.
pub type Train = List<Heater> where it.size <= 5

// A pressure loss. The hand method's arithmetic is its own, and doesn't round.
pub type Drop = nothing | percent(F64) | kilopascals(F64)

pub fn Drop.outlet(self, inlet: F64) -> F64 {
  match self {
    :nothing => inlet
    :percent(percent) => inlet - inlet * percent / 100.0
    :kilopascals(amount) => inlet - amount
  }
}

pub fn Drop.inlet(self, outlet: F64) -> F64 {
  match self {
    :nothing => outlet
    :percent(percent) => outlet * 100.0 / (100.0 - percent)
    :kilopascals(amount) => outlet + amount
  }
}

fn Drop.setting(self) -> Text {
  match self {
    :nothing => ""
    :percent(percent) => "loss={percent}%"
    :kilopascals(amount) => "loss={amount}kPa"
  }
}

// The last stage's exhaust is the condenser's pressure. Efficiencies are percentages.
pub data Cylinder {
  exhaust: F64,
  efficiency: F64,
  reheat: F64? = none,
  valve_loss: Drop = :nothing,
  reheat_loss: Drop = :nothing,
}

// A tap and its heater, which are named t0 and h0 if `number` is 0. With no pressure, it bleeds its
// stage's exhaust. An open heater has a pump after it, and a pumped drain has one too.
pub data Extraction {
  number: Int,
  stage: Int,
  pressure: F64?,
  heater: Heater,
  is_fixed: Bool = false,
  ttd: F64 = 0.0,
  dca: F64? = none,
  pump_efficiency: F64 = 75.0,
  tap_loss: Drop = :nothing,
  feed_loss: Drop = :nothing,
}

// Both lists are from the highest pressure to the lowest. With no temperature, the steam is dry.
pub data Station {
  stages: List<Cylinder>,
  bleeds: List<Extraction>,
  pressure: F64 = 12_000.0,
  temperature: F64? = 550.0,
  boiler_efficiency: F64 = 100.0,
  generator_efficiency: F64 = 100.0,
  pump_efficiency: F64 = 75.0,
  max_wetness: F64 = 20.0,
  boiler_loss: Drop = :nothing,
}

pub fn Station.tap_pressure(self, at: Int) -> F64 {
  @bleeds[at].pressure else @stages[@bleeds[at].stage].exhaust
}

pub fn Station.condenser_pressure(self) -> F64 { @stages[@stages.size - 1].exhaust }

// Moves each free tap and exhaust to the pressure that's given for its name, and nothing else.
pub fn Station.with_free_pressures(self, pressure_after: fn(Str) -> F64) -> Station {
  var moved = copy self
  for edit bleed in moved.bleeds {
    if bleed.is_fixed { continue }
    if bleed.pressure is none {
      moved.stages[bleed.stage].exhaust = pressure_after("s{bleed.stage}")
    } else {
      bleed.pressure = pressure_after("t{bleed.number}")
    }
  }

  moved
}

// One stage, and heaters with no temperature differences.
pub fn plain(train: [Heater]) -> Station {
  bleeds = List.filled_by(train.size, at => {
    Extraction { number: at, stage: 0, pressure: 4096.0 / 3.0.powi(at), heater: train[at] }
  })

  Station { stages: [Cylinder { exhaust: 10.0, efficiency: 85.0 }], bleeds }
}

fn whole(edit rng: Rng, low: Int, high: Int) -> F64 { F64(rng.between(low, high)) }

fn draw_bleed(edit rng: Rng, number: Int, stage: Int, pressure: F64?) -> Extraction {
  Extraction {
    number,
    stage,
    pressure,
    heater: Heater.all[rng.below(4)],
    is_fixed: rng.chance(0.4),
    ttd: if rng.chance(0.2) { 0.0 } else { whole(edit rng, 1, 12) },
    dca: if rng.chance(0.4) { none } else { whole(edit rng, 0, 30) },
    pump_efficiency: whole(edit rng, 60, 100),
  }
}

// Its pressures fall and its states are in the example tables, but it may have a negative bleed or
// be too wet.
pub fn draw(seed: u64, max_heaters: Int) -> Station {
  var rng = random.new(seed), stages = List<Cylinder>(), bleeds = List<Extraction>()
  is_dry = rng.chance(0.15)
  pressure = 100.0 * whole(edit rng, 30, if is_dry { 120 } else { 280 })
  temperature = whole(edit rng, if pressure > 16_000.0 { 540 } else { 450 }, 620)
  condenser = whole(edit rng, 4, 20)

  // Each of these is a tap, the end of a stage or both.
  top = min(0.7 * pressure, 9000.0)
  drawn =
    List.filled_by(rng.below(max_heaters + 3), _ => top * (2.0 * condenser / top).pow(rng.float()))
  var levels = drawn.map(level => level.round()).sorted_by(level => -level)
  levels.dedup()
  for level in levels {
    ends_stage = stages.size < 2 and rng.chance(0.4)
    if bleeds.size < max_heaters and (not ends_stage or rng.chance(0.6)) {
      inside: F64? = if ends_stage { none } else { level }
      bleeds.push(draw_bleed(edit rng, bleeds.size, stages.size, inside))
    }

    if ends_stage {
      reheat: F64? = if rng.chance(0.6) { temperature + 10.0 * F64(stages.size) } else { none }
      stages.push(Cylinder { exhaust: level, efficiency: whole(edit rng, 75, 100), reheat })
    }
  }

  stages.push(Cylinder { exhaust: condenser, efficiency: whole(edit rng, 75, 100) })
  Station {
    stages,
    bleeds,
    pressure,
    temperature: if is_dry { none } else { temperature },
    boiler_efficiency: whole(edit rng, 80, 100),
    generator_efficiency: whole(edit rng, 95, 100),
    pump_efficiency: whole(edit rng, 60, 100),
    max_wetness: whole(edit rng, 10, 35),
  }
}

// Up to 12% of this pressure, written either way, or often nothing.
fn draw_drop(edit rng: Rng, pressure: F64) -> Drop {
  percent = whole(edit rng, 1, 120) / 10.0
  match rng.below(3) {
    0 => :nothing
    1 => :percent(percent)
    else => :kilopascals((pressure * percent).ceil() / 100.0)
  }
}

// The same station as `draw` gives, with losses. They may leave its pressures out of order.
pub fn draw_with_losses(seed: u64, max_heaters: Int) -> Station {
  var rng = random.new(~seed), station = draw(seed, max_heaters), inlet = station.pressure
  station.boiler_loss = draw_drop(edit rng, inlet)
  for edit stage in station.stages {
    stage.valve_loss = draw_drop(edit rng, inlet)
    inlet = stage.exhaust
    if stage.reheat is not none { stage.reheat_loss = draw_drop(edit rng, inlet) }
  }

  for at in 0..station.bleeds.size {
    pressure = station.tap_pressure(at)
    edit bleed = station.bleeds[at]
    bleed.tap_loss = draw_drop(edit rng, pressure)
    if bleed.heater is not :open { bleed.feed_loss = draw_drop(edit rng, 2.0 * pressure) }
  }

  station
}

// The same station, except that the part with this name loses nothing.
pub fn Station.without_loss(self, name: Str) -> Station {
  var station = copy self
  if name == "boiler" { station.boiler_loss = :nothing }
  for at, edit stage in station.stages {
    if name == "s{at}" { stage.valve_loss = :nothing }
    if name == "r{at}" { stage.reheat_loss = :nothing }
  }

  for edit bleed in station.bleeds {
    if name == "t{bleed.number}" { bleed.tap_loss = :nothing }
    if name == "h{bleed.number}" { bleed.feed_loss = :nothing }
  }

  station
}

// The test that calls this runs twice, without losses and with them.
pub fn draw_either(seed: u64, max_heaters: Int) -> Station {
  if each(false, true) { draw_with_losses(seed, max_heaters) } else { draw(seed, max_heaters) }
}

fn Station.turbine_lines(self) -> List<Text> {
  var lines = List<Text>(), steam_line = "boiler"
  for at, stage in @stages {
    exhaust = if at + 1 < @stages.size { "exhaust={stage.exhaust}kPa" } else { "" }
    lines.push("stage s{at} {exhaust} efficiency={stage.efficiency}% {stage.valve_loss.setting()}")
    steam_line.add(" -> s{at}")
    if stage.reheat is some(temperature) {
      lines.push("reheater r{at} temperature={temperature}C {stage.reheat_loss.setting()}")
      steam_line.add(" -> r{at}")
    }
  }

  lines.push("{steam_line} -> condenser")
  lines
}

fn Station.heater_lines(self) -> List<Text> {
  var lines = List<Text>(), feed_line = "boiler"
  for at, bleed in @bleeds {
    n = bleed.number
    pressure = if bleed.pressure is some(inside) { "{inside}kPa" } else { "exhaust" }
    fixed = if bleed.is_fixed { "fixed" } else { "" }
    tap = "tap t{n} stage=s{bleed.stage} pressure={pressure} {fixed} {bleed.tap_loss.setting()}"
    lines.push("{tap}\nt{n} -> h{n}.steam")

    dca = if bleed.dca is some(approach) { "dca={approach}K" } else { "" }
    closed = "closed-heater h{n} ttd={bleed.ttd}K {dca} {bleed.feed_loss.setting()}"
    lines.push(if bleed.heater is :open { "open-heater h{n}" } else { closed })

    pump = "pump p{n} efficiency={bleed.pump_efficiency}%"
    below = if @bleeds.get(at + 1) is some(next) { "h{next.number}" } else { "condenser" }
    (extra, after) = match bleed.heater {
      :open => (pump, "p{n} -> ")
      :drains_back => ("h{n}.drain -> {below}.drains", "")
      :drains_to_condenser => ("h{n}.drain -> condenser.drains", "")
      :pumped_forward => ("{pump}\nmixer m{n}\nh{n}.drain -> p{n} -> m{n}.drains", "m{n} -> ")
    }

    lines.push(extra)
    feed_line = "h{n} -> {after}{feed_line}"
  }

  lines.push("condenser -> pump -> {feed_line}")
  lines
}

// The plant file.
pub fn Station.text(self) -> Text {
  temperature = if @temperature is some(degrees) { "{degrees}C" } else { "saturated" }
  steam = "pressure={@pressure}kPa temperature={temperature}"
  lines: List<Text> = [
    "boiler boiler {steam} efficiency={@boiler_efficiency}% {@boiler_loss.setting()}",
    "condenser condenser pressure={@condenser_pressure()}kPa",
    "pump pump efficiency={@pump_efficiency}%",
    "generator efficiency={@generator_efficiency}%",
    "limit wetness={@max_wetness}%",
  ]
  (lines + @turbine_lines() + @heater_lines()).join("\n")
}

pub fn Station.plant(self) -> Plant { plant_of(@text()) }

pub fn plant_with(train: [Heater]) -> Plant { plain(train).plant() }
