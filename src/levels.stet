// The pressures along the turbine. Every connection in the plant is at one of them, or is
// parted from one by losses alone.
import ./design { Design, Part, Stage, Tap }
import ./layout { Layout }
import ./mistake

// `owner` is the boiler, tap or stage that sets this pressure, and `tap` is the one that bleeds at
// it.
pub data Level { owner: Text, label: Text, described: F64, tap: Text?, is_free: Bool }

// A level starts at the pressure that the student wrote, and is only free if they left it free.
pub spec fn Level.follows(self, design: Design) -> Bool {
  opaque

  design.gives(@owner, @described)
    and (if @is_free { design.frees(@owner) })
    and if @tap is some(name) {
      any part in design.parts { part.name == name and part.pressure_owner() == @owner }
    }
}

spec fn are_taps_of(design: Design, stage: Str, taps: [(Part, Tap)]) -> Bool {
  every (part, tap) in taps {
    design.has_part(part) and part.kind is :tap(own) and identical(own, tap) and tap.stage == stage
  }
}

fn taps_of(layout: Layout, stage: Str) -> List<(Part, Tap)> {
  claim are_taps_of(layout.wired.design, stage, result)

  layout.wired.design.parts.filter_map(part => {
    if part.kind is :tap(tap) and tap.stage == stage { (part, tap) } else { none }
  })
}

fn exhaust_level(part: Part, stage: Stage, next: Part, taps: [(Part, Tap)]) -> Level {
  claim if succeeds
      and part.kind is :stage(own)
      and identical(own, stage)
      and (every (_, tap) in taps { tap.pressure is none }) {
    every design: Design {
      if design.has_part(part) and design.has_part(next) and are_taps_of(design, part.name, taps) {
        result.follows(design)
      }
    }
  }

  if next.kind is :condenser(described) {
    if stage.exhaust is not none {
      fail mistake.on_line(
        part.line,
        "leave out exhaust=, since the condenser sets it for the last stage",
      )
    }

    if taps.first() is some((tap, _)) {
      fail mistake.on_line(tap.line, "the last stage's exhaust is too cold to heat the condensate")
    }

    return Level { owner: part.name, label: next.name, described, tap: none, is_free: false }
  }

  described = stage.exhaust else fail mistake.on_line(part.line, "exhaust= is missing")
  untapped = Level {
    owner: part.name,
    label: "{part.name} exhaust",
    described,
    tap: none,
    is_free: false,
  }

  match taps {
    [] => untapped
    [(only, tap)] => Level { ..untapped, tap: only.name, is_free: not tap.is_fixed }
    [_, (second, _), ..] =>
      fail mistake.on_line(second.line, "{part.name} already has a tap at its exhaust")
  }
}

// From the boiler to the condenser. The taps inside a stage are in the order that they're listed.
pub fn along_turbine(layout: Layout) -> List<Level> {
  claim if succeeds {
    every level in result { level.follows(layout.wired.design) }
  }

  var levels = List<Level>()
  for position, part in layout.around {
    if part.kind is :boiler(boiler) {
      levels.push(Level {
        owner: part.name,
        label: part.name,
        described: boiler.pressure,
        tap: none,
        is_free: false,
      })
    }

    :stage(stage) = part.kind else continue
    taps = taps_of(layout, part.name)
    for (inner, tap) in taps {
      described = tap.pressure else continue
      levels.push(Level {
        owner: inner.name,
        label: inner.name,
        described,
        tap: inner.name,
        is_free: not tap.is_fixed,
      })
    }

    at_exhaust = taps.filter(((_, tap)) => tap.pressure is none)
    levels.push(exhaust_level(part, stage, layout.around[position + 1], at_exhaust))
  }

  levels
}
