// Checks that the parts are joined in an order that makes a steam cycle.
import ./design { Kind, Part, Pipe }
import ./mistake
import ./wiring { Wiring }

// What should have come after `from`, or none if `to` may.
fn expected_after(from: Kind, to: Kind) -> Str? {
  (fits, expected) = match from {
    :boiler(_) | :reheater(_) => (to is :stage(_), "a stage")
    :stage(_) => (to is :stage(_) | :reheater(_) | :condenser(_), "a stage, reheater or condenser")
    :condenser(_) | :open_heater => (to is :pump(_), "a pump")
    :pump(_) | :closed_heater(_) | :mixer =>
      (to.is_heater() or to is :mixer | :boiler(_), "a heater, mixer or boiler")
    :tap(_) => panic("a tap has no inlet, so the loop never reaches one")
  }

  if fits { none } else { expected }
}

// The parts that the water goes around, in order from the boiler. The walk ends, since no main
// inlet has two pipes and so the boiler is the first part that it can come back to.
fn main_loop(wired: Wiring) -> List<Part> {
  claim if succeeds {
    every part in result { wired.design.has_part(part) }
  }

  [boiler] = wired.design.parts.filter(part => part.kind is :boiler(_))
    else fail mistake.in_file("there should be exactly one boiler")
  var parts: List<Part> = [boiler]
  loop {
    last = parts[parts.size - 1]
    pipe = wired.pipe_from(last.name, :main)
    next = wired.part(pipe.to)
    if pipe.inlet != :main {
      fail mistake.on_line(pipe.line, "{pipe.label()} breaks the loop back to the boiler")
    }

    if expected_after(last.kind, next.kind) is some(expected) {
      fail mistake.on_line(pipe.line, "{last.name} should lead to {expected}, and not {next.name}")
    }

    if next.name == boiler.name { return parts }
    parts.push(next)
  }
}

// The parts of the main loop, and the checked wiring that they came from.
pub type Layout { pub readonly wired: Wiring, pub readonly around: List<Part> }
  claim every part in @around { @wired.design.has_part(part) }

pub spec fn has_stage(parts: [Part], name: Str) -> Bool {
  any part in parts { part.name == name and part.kind is :stage(_) }
}

// Where a part is on the main loop, or none for a tap or a drain pump.
pub fn Layout.position(self, name: Str) -> Size? { @around.find_where(part => part.name == name) }

// The pump that a closed heater drains into, if it has one.
pub fn Layout.drain_pump(self, heater: Part) -> Part? {
  claim if result is some(pump) { @wired.design.has_part(pump) }

  if not heater.kind.has_outlet(:drain) { return none }
  target = @wired.part(@wired.pipe_from(heater.name, :drain).to)
  if target.kind is :pump(_) { target } else { none }
}

fn Layout.check_tap(self, name: Str, line: Size, stage: Str) {
  if not @around.any(part => part.name == stage and part.kind is :stage(_)) {
    fail mistake.on_line(line, "there's no stage named {stage} on the main loop")
  }

  pipe = @wired.pipe_from(name, :main)
  if pipe.inlet != :steam {
    fail mistake.on_line(pipe.line, "{name} should lead to a heater's .steam")
  }
}

// Whether a pipe ends at the drains of one of these parts, of a kind that `accepts`.
fn drains_into(pipe: Pipe, parts: [Part], accepts: fn(Kind) -> Bool) -> Bool {
  pipe.inlet == :drains and parts.any(part => part.name == pipe.to and accepts(part.kind))
}

// A drain either runs back along the feed line or is pumped forward into it, so none goes in a
// circle.
fn Layout.check_drain(self, position: Size) {
  heater = @around[position]
  if @drain_pump(heater) is some(pump) {
    pipe = @wired.pipe_from(pump.name, :main)
    if not drains_into(pipe, @around[position + 1..], kind => kind is :mixer | :open_heater) {
      fail mistake.on_line(
        pipe.line,
        "{pump.name} should lead to the .drains of a mixer or open heater after {heater.name}",
      )
    }
  } else {
    pipe = @wired.pipe_from(heater.name, :drain)
    if not drains_into(pipe, @around[..position], kind => kind is not :mixer) {
      fail mistake.on_line(
        pipe.line,
        "{heater.name}.drain should lead to a pump, or to the .drains of the condenser or an earlier heater",
      )
    }
  }
}

fn Layout.is_drain_pump(self, name: Str) -> Bool {
  claim if result {
    any part in @wired.design.parts { part.name == name and part.kind is :pump(_) }
  }

  @around.any(part => @drain_pump(part) is some(pump) and pump.name == name)
}

pub fn Layout.new(take wired: Wiring) -> Layout {
  claim if succeeds { identical(result.wired, old wired) }

  // No stage is left off the loop.
  claim if succeeds {
    every part in result.wired.design.parts {
      if part.kind is :stage(_) { has_stage(result.around, part.name) }
    }
  }

  around = main_loop(wired)
  layout = Layout { wired, around }
  for part in layout.wired.design.parts {
    if part.kind is :tap(tap) {
      layout.check_tap(part.name, part.line, tap.stage)
    } else if layout.position(part.name) is some(position) {
      if part.kind.has_outlet(:drain) { layout.check_drain(position) }
    } else if not layout.is_drain_pump(part.name) {
      fail mistake.on_line(part.line, "{part.name} isn't on the loop through the boiler")
    }
  }

  layout
}
