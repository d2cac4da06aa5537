// Takes a loss or some heaters out of a plant, and joins up what's left.
import ./design { Design, Part, Pipe }
import ./layout { Layout }
import ./plant { Plant }

// Whether a heater that stays has its drain pumped into this part.
fn takes_pumped_drain(layout: Layout, kept: [Text], name: Str) -> Bool {
  layout.around.any(heater => {
    pump = layout.drain_pump(heater) else return false
    kept.has(heater.name) and layout.wired.pipe_from(pump.name, :main).to == name
  })
}

fn shortened_loop(layout: Layout, kept: [Text]) -> List<Part> {
  var around = List<Part>()
  for at, part in layout.around {
    if part.kind is :mixer or (part.kind.is_heater() and not kept.has(part.name)) {
      if takes_pumped_drain(layout, kept, part.name) { around.push(Part { ..part, kind: :mixer }) }
    } else if part.kind is :pump(_)
        and layout.around[at - 1].kind is :open_heater
        and not kept.has(layout.around[at - 1].name) {
      // With that open heater gone, one pump does the work of two. The later of them did most of
      // it, so it takes the earlier one's place.
      earlier = around.find_last_where(other => other.kind is :pump(_))
        else panic("a pump follows the condenser")
      around[earlier] = part
    } else {
      around.push(part)
    }
  }

  around
}

// A drain that ran into a heater that's gone runs on to the next one back, or to the condenser.
fn redirected(layout: Layout, kept: [Text], drain: Pipe) -> Pipe {
  position = layout.position(drain.to) else panic("a drain with no pump ends on the loop")
  target = layout.around[..position + 1].last_where(
    part => kept.has(part.name) or part.kind is :condenser(_)
  ) else panic("the condenser comes before every heater")
  Pipe { ..drain, to: target.name }
}

// The same plant with only the heaters in `kept`. The others' taps, pumps and mixers go with them.
pub fn with_only(plant: Plant, kept: [Text]) -> Plant {
  claim identical(result.design().max_wetness, plant.design().max_wetness)

  layout = plant.layout
  wired = layout.wired
  var parts = shortened_loop(layout, kept), pipes = List<Pipe>()
  for at, part in parts {
    next = parts[(at + 1) % parts.size]
    pipes.push(Pipe {
      from: part.name,
      outlet: :main,
      to: next.name,
      inlet: :main,
      line: part.line,
    })
  }

  for bleed in plant.bleeds {
    heater = wired.part(plant.heater_name(bleed))
    if not kept.has(heater.name) { continue }
    parts.push(wired.part(bleed.tap))
    pipes.push(wired.pipe_from(bleed.tap, :main))
    if layout.drain_pump(heater) is some(pump) {
      pipes.push(wired.pipe_from(heater.name, :drain))
      pipes.push(wired.pipe_from(pump.name, :main))
      parts.push(pump)
    } else if heater.kind.has_outlet(:drain) {
      pipes.push(redirected(layout, kept, wired.pipe_from(heater.name, :drain)))
    }
  }

  Plant(Design { ..plant.design(), parts, pipes }) catch _ {
    panic("taking heaters out leaves a well-formed plant")
  }
}

// The same plant, except that this part loses no pressure.
pub fn without_loss(plant: Plant, name: Str) -> Plant {
  claim identical(result.design().max_wetness, plant.design().max_wetness)

  parts = plant.design().parts.map(part => {
    if part.name == name { Part { ..part, loss: :zero } } else { part }
  })

  Plant(Design { ..plant.design(), parts }) catch _ {
    panic("taking a loss away leaves a well-formed plant")
  }
}
