// A checked design, with its names turned into positions so that it can be solved many times.
import ./design { Design, Kind, Part, Pipe }
import ./layout { Layout }
import ./levels { Level }
import ./loss { Loss }
import ./wiring { Wiring }

// A connection. For each kg from the boiler it carries `base_flow`, plus `shares[i]` times bleed i:
// 1 where that bleed runs through it, -1 where that bleed has gone around it, and otherwise 0.
// `crossings` are the losses on the way from its level to it.
pub data Link {
  label: Text,
  level: Size,
  crossings: List<Crossing>,
  base_flow: F64,
  shares: List<F64>,
}

// Steam's pressure is worked out along its flow, and feedwater's back from where it has to arrive.
pub type Crossing = with_flow(Loss) | against_flow(Loss)

pub fn Link.is_past_loss(self) -> Bool { not @crossings.is_empty() }

// `pressures` has one for each of the plant's levels.
pub fn Link.pressure(self, pressures: [F64]) -> F64 {
  claim @level < pressures.size
  claim if @crossings.is_empty() { identical(result, pressures[@level]) }

  var pressure = pressures[@level]
  for crossing in @crossings {
    pressure = match crossing {
      :with_flow(lost) => lost.after(pressure)
      :against_flow(lost) => lost.before(pressure)
    }
  }

  pressure
}

// A part and its links. A stage's side outlets are its taps, and a closed heater's is its drain. A
// heater's first side inlet is its steam, and all other side inlets are drains.
pub data Unit {
  name: Text,
  kind: Kind,
  loss: Loss,
  inlet: Size,
  outlet: Size,
  side_inlets: List<Size>,
  side_outlets: List<Size>,
}

// The link that has the pressure inside a heater, a mixer or the condenser.
pub fn Unit.shell(self) -> Size {
  if @kind is :closed_heater(_) { @side_outlets[0] } else { @outlet }
}

// The link by which steam first leaves a stage.
pub fn Unit.first_outlet(self) -> Size { @side_outlets.first() else @outlet }

// What a rejection calls the steam that a stage expands, which has no connection of its own.
pub fn Unit.throttled_inlet(self) -> Text { "{@name} inlet after losses" }

// `loss` is the bleed line's, and `heater` is a position in the plant's units.
pub data Bleed { tap: Text, loss: Loss, level: Size, link: Size, heater: Size }

// The links are in the order of the design's pipes, the bleeds are in order along the turbine, and
// the units are in order from the boiler, with each drain pump after its heater.
pub type Plant {
  pub readonly layout: Layout,
  pub readonly levels: List<Level>,
  pub readonly links: List<Link>,
  pub readonly units: List<Unit>,
  pub readonly bleeds: List<Bleed>,
}
  claim every level in @levels { level.follows(@layout.wired.design) }
  claim @links.size == @layout.wired.design.pipes.size
  claim every at, link in @links {
    is_level_of(
      @layout.wired.design,
      @layout.wired.design.pipes[at],
      @levels,
      link.level,
      link.crossings,
    )
  }
  claim runs_down_turbine(@links, @units, @bleeds)
  claim every unit in @units { @layout.wired.design.gives_loss(unit.name, unit.loss) }
  claim every bleed in @bleeds { @layout.wired.design.gives_loss(bleed.tap, bleed.loss) }
  claim every part in @layout.wired.design.parts {
    if part.kind is :stage(_) {
      any unit in @units { unit.is_stage(@layout.wired.design, part.name) }
    }
  }

// Whether this is the unit of the stage with this name, and its outlet is the pipe that leaves it.
pub spec fn Unit.is_stage(self, described: Design, name: Str) -> Bool {
  @kind is :stage(_) and described.pipes.get(@outlet) is some(pipe) and pipe.from == name
}

// A pipe from the boiler, a stage or a tap is at the level that its part's line describes.
spec fn is_level_of(
  described: Design,
  pipe: Pipe,
  pressures: [Level],
  level: Size,
  crossings: [Crossing],
) -> Bool {
  level < pressures.size and every part in described.parts {
    if part.name == pipe.from and part.pressure_owner() is some(owner) {
      pressures[level].owner == owner and crossings.is_empty()
    }
  }
}

// Whether the link `later` is on the turbine itself, and further down it than `earlier`.
fn is_past(links: [Link], later: Size, earlier: Size) -> Bool {
  later < links.size
    and earlier < links.size
    and links[later].level > links[earlier].level
    and not links[later].is_past_loss()
}

// Whether the levels that the links were given run the way that the steam does: from each stage's
// inlet to its taps and its exhaust, and from each tap to the next.
fn runs_down_turbine(links: [Link], units: [Unit], bleeds: [Bleed]) -> Bool {
  for unit in units {
    if unit.kind is not :stage(_) { continue }
    if not is_past(links, unit.outlet, unit.inlet) { return false }
    for tap in unit.side_outlets {
      if not is_past(links, tap, unit.inlet) or is_past(links, tap, unit.outlet) { return false }
    }
  }

  for at, bleed in bleeds {
    if links.get(bleed.link)?.level != bleed.level { return false }
    if links[bleed.link].is_past_loss() { return false }
    if at > 0 and not is_past(links, bleed.link, bleeds[at - 1].link) { return false }
  }

  taps = units.filter(unit => unit.kind is :stage(_)).flat_map(stage => stage.side_outlets)
  taps == bleeds.map(bleed => bleed.link)
}

pub fn Plant.design(self) -> read Design { @layout.wired.design }

// Whether these pressures leave the boiler, the condenser, each fixed tap and each untapped exhaust
// as they're written in `described`, which may have more heaters than this plant.
pub spec fn Plant.is_allowed_by(self, described: Design, pressures: [F64]) -> Bool {
  pressures.size == @levels.size
    and every at, level in @levels { described.allows(level.owner, pressures[at]) }
}

pub spec fn Plant.is_as_described(self, pressures: [F64]) -> Bool {
  pressures.size == @levels.size
    and every at, level in @levels { identical(pressures[at], level.described) }
}

pub fn Plant.described_pressures(self) -> List<F64> { @levels.map(level => level.described) }

// The positions of the levels that the optimizer may move.
pub fn Plant.free_levels(self) -> List<Size> {
  claim every at in result { at < @levels.size and @levels[at].is_free }
  claim every at, level in @levels {
    if level.is_free { result.has(at) }
  }

  var free = List<Size>()
  for at, level in @levels {
    if level.is_free { free.push(at) }
  }

  free
}

pub fn Plant.heater_name(self, bleed: Bleed) -> Str { @units[bleed.heater].name }

// The pipe that brings a heater its steam, and what's lost in it.
fn bleed_line(wired: Wiring, heater: Str) -> (Size, Crossing) {
  link = wired.entering(heater, :steam)
  (link, :with_flow(wired.part(wired.design.pipes[link].from).loss))
}

// The level that sets a pipe's pressure, and the losses on the way from there.
fn level_of(wired: Wiring, pressures: [Level], pipe: Pipe) -> (Size, List<Crossing>) {
  proved require every level in pressures { level.follows(wired.design) }
  claim is_level_of(wired.design, pipe, pressures, result.0, result.1)

  source = wired.part(pipe.from)
  target = wired.part(pipe.to)
  (nearer, crossing): (Size, Crossing) = match source.kind {
    :boiler(_) | :stage(_) | :tap(_) => {
      own = pressures.find_where(level => level.owner == source.name or level.tap == source.name)
        else panic("the boiler, each stage and each tap have a level")
      return (own, [])
    }
    :reheater(_) | :condenser(_) => (wired.entering(source.name, :main), :with_flow(source.loss))
    :open_heater => bleed_line(wired, source.name)
    :closed_heater(_) if pipe.outlet == :drain => bleed_line(wired, source.name)
    // The feed line has just enough pressure to get through to the next open heater or the boiler.
    :pump(_) | :closed_heater(_) | :mixer =>
      (wired.leaving(target.name, :main), :against_flow(target.loss))
  }

  (level, crossings) = level_of(wired, pressures, wired.design.pipes[nearer])
  is_lossless = crossing is :with_flow(:zero) | :against_flow(:zero)
  (level, if is_lossless { crossings } else { crossings + [crossing] })
}

fn unit_of(wired: Wiring, pressures: [Level], part: Part) -> Unit {
  claim if part.kind is :stage(_) { result.is_stage(wired.design, part.name) }
  claim if wired.design.has_part(part) { wired.design.gives_loss(result.name, result.loss) }

  var side_inlets = List<Size>(), side_outlets = List<Size>()
  if part.kind.is_heater() { side_inlets.push(wired.entering(part.name, :steam)) }
  for link, pipe in wired.design.pipes {
    if pipe.to == part.name and pipe.inlet == :drains { side_inlets.push(link) }
  }

  if part.kind.has_outlet(:drain) { side_outlets.push(wired.leaving(part.name, :drain)) }
  for name in pressures.filter_map(level => level.tap) {
    if stage_of(wired, name) == part.name { side_outlets.push(wired.leaving(name, :main)) }
  }

  Unit {
    name: part.name,
    kind: part.kind,
    loss: part.loss,
    inlet: wired.entering(part.name, :main),
    outlet: wired.leaving(part.name, :main),
    side_inlets,
    side_outlets,
  }
}

fn stage_of(wired: Wiring, tap_name: Str) -> Str {
  :tap(tap) = wired.part(tap_name).kind else panic("a level names a tap")
  tap.stage
}

// Follows a bleed through heaters and drains until it joins the main loop again, and returns its
// share of each link.
fn shares_of(layout: Layout, tap: Str) -> List<F64> {
  wired = layout.wired
  var shares = List.filled(wired.design.pipes.size, 0.0), link = wired.leaving(tap, :main)
  loop {
    shares[link] = 1.0
    target = wired.part(wired.design.pipes[link].to)
    match target.kind {
      :closed_heater(_) => link = wired.leaving(target.name, :drain)
      :pump(_) => link = wired.leaving(target.name, :main)
      else => break
    }
  }

  leaves = layout.position(stage_of(wired, tap)) else panic("a tap's stage is on the loop")
  joins = layout.position(wired.design.pipes[link].to) else panic("a drain ends on the loop")
  for part in layout.around[leaves..joins] { shares[wired.leaving(part.name, :main)] = -1.0 }
  shares
}

pub fn Plant.new(take described: Design) -> Plant {
  claim if succeeds { identical(result.design(), old described) }

  layout = Layout(Wiring(described))
  wired = layout.wired
  pressures = levels.along_turbine(layout)

  var units = List<Unit>()
  for at, part in layout.around {
    invariant every done in layout.around[..at] {
      if done.kind is :stage(_) {
        any unit in units { unit.is_stage(wired.design, done.name) }
      }
    }

    units.push(unit_of(wired, pressures, part))
    if layout.drain_pump(part) is some(pump) { units.push(unit_of(wired, pressures, pump)) }
  }

  var bleeds = List<Bleed>()
  for level, pressure in pressures {
    tap = pressure.tap else continue
    link = wired.leaving(tap, :main)
    heater = units.find_where(unit => unit.side_inlets.has(link)) else panic("a tap feeds a heater")
    bleeds.push(Bleed { tap, loss: wired.part(tap).loss, level, link, heater })
  }

  routes = bleeds.map(bleed => shares_of(layout, bleed.tap))
  var links = List<Link>()
  for link, pipe in wired.design.pipes {
    is_on_loop = pipe.outlet == :main and layout.position(pipe.from) is not none
    (level, crossings) = level_of(wired, pressures, pipe)
    links.push(Link {
      label: pipe.label(),
      level,
      crossings,
      base_flow: if is_on_loop { 1.0 } else { 0.0 },
      shares: routes.map(route => route[link]),
    })
  }

  if not runs_down_turbine(links, units, bleeds) { panic("the levels follow the turbine") }
  Plant { layout, levels: pressures, links, units, bleeds }
}
