// Generated plants: one turbine stage, and any train of heaters.
import ./plant { Plant }
import ./plant_file

pub type Heater = open | drains_back | drains_to_condenser | pumped_forward

// From the highest pressure to the lowest.
pub type Train = List<Heater> where it.size <= 5

pub const boiler_pressure = 12_000.0
pub const boiler_temperature = 550.0
pub const condenser_pressure = 10.0
pub const stage_efficiency = 0.85
pub const pump_efficiency = 0.75

pub fn tap_pressure(at: Int) -> F64 { 4096.0 / 3.0.powi(at) }

pub fn plant_with(train: [Heater]) -> Plant {
  pump = "efficiency={100.0 * pump_efficiency}%"
  var lines: List<Text> = [
    "boiler boiler pressure={boiler_pressure}kPa temperature={boiler_temperature}C",
    "stage turbine efficiency={100.0 * stage_efficiency}%",
    "condenser condenser pressure={condenser_pressure}kPa",
    "pump pump {pump}",
    "limit wetness=20%",
  ]
  var feed_line = "boiler"
  for at, heater in train {
    lines.push("tap t{at} stage=turbine pressure={tap_pressure(at)}kPa\nt{at} -> h{at}.steam")
    lines.push(if heater is :open { "open-heater h{at}" } else { "closed-heater h{at} ttd=0K" })
    below = if at + 1 < train.size { "h{at + 1}" } else { "condenser" }
    (extra, after) = match heater {
      :open => ("pump p{at} {pump}", "p{at} -> ")
      :drains_back => ("h{at}.drain -> {below}.drains", "")
      :drains_to_condenser => ("h{at}.drain -> condenser.drains", "")
      :pumped_forward =>
        ("pump p{at} {pump}\nmixer m{at}\nh{at}.drain -> p{at} -> m{at}.drains", "m{at} -> ")
    }

    lines.push(extra)
    feed_line = "h{at} -> {after}{feed_line}"
  }

  lines.push("boiler -> turbine -> condenser -> pump -> {feed_line}")
  Plant(plant_file.read(lines.join("\n")))
}
