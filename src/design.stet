// A plant as the student describes it, before anything has checked that the parts fit together.
import ./loss { Loss }

// Efficiencies and wetness are shares of 1, and not percentages.
pub data Design {
  parts: List<Part>,
  pipes: List<Pipe>,
  generator_efficiency: F64,
  max_wetness: F64,
}

pub data Part { name: Text, line: Size, kind: Kind, loss: Loss }

pub type Kind =
  | boiler(Boiler)
  | stage(Stage)
  | tap(Tap)
  | reheater(temperature: F64)
  | condenser(pressure: F64)
  | pump(efficiency: F64)
  | open_heater
  | closed_heater(ClosedHeater)
  | mixer

// With no temperature, it makes dry saturated steam.
pub data Boiler { pressure: F64, temperature: F64?, efficiency: F64 }

// The last stage has no exhaust pressure of its own, since the condenser sets it.
pub data Stage { exhaust: F64?, efficiency: F64 }

// With no pressure, it bleeds from its stage's exhaust. The optimizer leaves a fixed tap alone.
pub data Tap { stage: Text, pressure: F64?, is_fixed: Bool }

// Feedwater leaves `terminal_difference` below the temperature at which the steam condenses. A
// drain cooler brings the condensate down to `drain_approach` above the feedwater that comes in.
pub data ClosedHeater { terminal_difference: F64, drain_approach: F64? }

pub table Outlet | suffix: Str {
  main           | ""
  drain          | ".drain"
}

// Any number of pipes may end at `drains`, each through its own trap. The others take exactly one.
pub table Inlet | suffix: Str {
  main          | ""
  steam         | ".steam"
  drains        | ".drains"
}

pub data Pipe { from: Text, outlet: Outlet, to: Text, inlet: Inlet, line: Size }

pub fn Pipe.label(self) -> Text { "{@from}{@outlet.suffix} -> {@to}{@inlet.suffix}" }

// In the order of the plant file.
pub fn Design.parts_with_losses(self) -> List<Part> {
  @parts.filter(part => part.loss is not :zero)
}

pub fn Kind.is_heater(self) -> Bool { self is :open_heater | :closed_heater(_) }

pub fn Kind.takes_loss(self) -> Bool {
  self is :boiler(_) | :stage(_) | :tap(_) | :reheater(_) | :closed_heater(_)
}

pub fn Kind.has_outlet(self, outlet: Outlet) -> Bool {
  match outlet {
    :main => true
    :drain => self is :closed_heater(_)
  }
}

pub fn Kind.has_inlet(self, inlet: Inlet) -> Bool {
  match inlet {
    :main => self is not :tap(_)
    :steam => @is_heater()
    :drains => @is_heater() or self is :condenser(_) | :mixer
  }
}

// The part whose line in the plant file gives the pressure at this one's outlet, if it's on the
// turbine's side.
pub spec fn Part.pressure_owner(self) -> Text? {
  match @kind {
    :boiler(_) | :stage(_) => @name
    :tap(tap) => if tap.pressure is none { tap.stage } else { @name }
    else => none
  }
}

// Whether the student left the pressure at this part's outlet to the optimizer. That's so for a tap
// that isn't fixed, and for the exhaust that such a tap bleeds from.
pub spec fn Design.frees(self, name: Str) -> Bool {
  any part in @parts {
    part.kind is :tap(tap) and not tap.is_fixed and part.pressure_owner() == name
  }
}

// Whether this is the pressure that the student wrote for this part's outlet.
pub spec fn Design.gives(self, name: Str, pressure: F64) -> Bool {
  any part in @parts {
    part.name == name and match part.kind {
      :boiler(boiler) => identical(pressure, boiler.pressure)
      :tap(tap) => tap.pressure is some(written) and identical(pressure, written)
      :stage(stage) => match stage.exhaust {
        some(written) => identical(pressure, written)
        none => any other in @parts {
          other.kind is :condenser(written) and identical(pressure, written)
        }
      }
      else => false
    }
  }
}

// Whether a design that's shown to the student may have this pressure at this part's outlet.
pub spec fn Design.allows(self, name: Str, pressure: F64) -> Bool {
  @frees(name) or @gives(name, pressure)
}

// Whether this is the loss that the student wrote for this part.
pub spec fn Design.gives_loss(self, name: Str, lost: Loss) -> Bool {
  opaque

  any part in @parts { part.name == name and identical(part.loss, lost) }
}

pub spec fn Design.has_unique_names(self) -> Bool {
  every at, part in @parts {
    every earlier in 0..at { @parts[earlier].name != part.name }
  }
}

pub spec fn Design.has_part(self, part: Part) -> Bool {
  any other in @parts { identical(other, part) }
}
