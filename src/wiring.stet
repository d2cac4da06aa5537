// Checks that every outlet connects to exactly one inlet.
import ./design { Design, Inlet, Outlet, Part, Pipe }
import ./mistake

// Only this module can make one, so whatever takes a Wiring has a design with no loose ends.
pub type Wiring { pub readonly design: Design }
  // No two parts have the same name.
  claim @design.has_unique_names()
  // One pipe leaves each outlet, and none leaves an outlet that a part doesn't have.
  claim every part in @design.parts {
    every outlet in Outlet.all {
      @design.pipes.count(pipe => pipe.from == part.name and pipe.outlet == outlet)
        == if part.kind.has_outlet(outlet) { 1 } else { 0 }
    }
  }
  // One pipe ends at each main and steam inlet.
  claim every part in @design.parts {
    every inlet in [Inlet.main, Inlet.steam] {
      if part.kind.has_inlet(inlet) {
        @design.pipes.count(pipe => pipe.to == part.name and pipe.inlet == inlet) == 1
      }
    }
  }
  // Each pipe starts at a part.
  claim every pipe in @design.pipes { @design.parts.any(part => part.name == pipe.from) }
  // Each pipe ends at one part, which has that inlet.
  claim every pipe in @design.pipes {
    @design.parts.count(part => part.name == pipe.to and part.kind.has_inlet(pipe.inlet)) == 1
  }

fn check_names(plant: Design) {
  claim if succeeds { plant.has_unique_names() }
  claim if succeeds {
    every pipe in plant.pipes { plant.parts.any(part => part.name == pipe.from) }
  }

  for at, part in plant.parts {
    if plant.parts[..at].any(earlier => earlier.name == part.name) {
      fail mistake.on_line(part.line, "there's already a part named {part.name}")
    }
  }

  for pipe in plant.pipes {
    for name in [pipe.from, pipe.to] {
      if not plant.parts.any(part => part.name == name) {
        fail mistake.on_line(pipe.line, "there's no part named {name}")
      }
    }
  }
}

fn check_end(parts: [Part], pipe: Pipe) {
  if parts.count(part => part.name == pipe.to and part.kind.has_inlet(pipe.inlet)) != 1 {
    fail mistake.on_line(pipe.line, "there's no inlet {pipe.to}{pipe.inlet.suffix}")
  }
}

fn check_outlet(pipes: [Pipe], part: Part, outlet: Outlet) {
  count = pipes.count(pipe => pipe.from == part.name and pipe.outlet == outlet)
  name = "{part.name}{outlet.suffix}"
  if not part.kind.has_outlet(outlet) {
    if count > 0 {
      fail mistake.on_line(part.line, "there's no outlet {name} for a pipe to leave")
    }
  } else if count != 1 {
    fail mistake.on_line(part.line, "outlet {name} should connect to one inlet, and not {count}")
  }
}

fn check_inlet(pipes: [Pipe], part: Part, inlet: Inlet) {
  count = pipes.count(pipe => pipe.to == part.name and pipe.inlet == inlet)
  if part.kind.has_inlet(inlet) and count != 1 {
    name = "{part.name}{inlet.suffix}"
    fail mistake.on_line(part.line, "inlet {name} should be fed by one outlet, and not {count}")
  }
}

pub fn Wiring.new(take plant: Design) -> Wiring {
  claim if succeeds { identical(result.design, old plant) }

  check_names(plant)
  for pipe in plant.pipes { check_end(plant.parts, pipe) }
  for part in plant.parts {
    check_outlet(plant.pipes, part, :main)
    check_outlet(plant.pipes, part, :drain)
  }

  for part in plant.parts {
    check_inlet(plant.pipes, part, :main)
    check_inlet(plant.pipes, part, :steam)
  }

  Wiring { design: plant }
}

pub fn Wiring.part(self, name: Str) -> read Part {
  @design.parts.first_where(part => part.name == name) else panic("pipes only name real parts")
}

// The position in the design of the pipe that leaves this outlet.
pub fn Wiring.leaving(self, name: Str, outlet: Outlet) -> Size {
  @design.pipes.find_where(pipe => pipe.from == name and pipe.outlet == outlet)
    else panic("every outlet has a pipe")
}

// The same for a main or a steam inlet, which have one pipe each.
pub fn Wiring.entering(self, name: Str, inlet: Inlet) -> Size {
  @design.pipes.find_where(pipe => pipe.to == name and pipe.inlet == inlet)
    else panic("every main and steam inlet has a pipe")
}

pub fn Wiring.pipe_from(self, name: Str, outlet: Outlet) -> read Pipe {
  @design.pipes[@leaving(name, outlet)]
}
