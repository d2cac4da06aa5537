// Searches for the bleed pressures with the best efficiency.
//
// It's a pattern search, which needs no slopes. Interpolated tables have a kink at every row, and a
// rejected trial has no efficiency at all, so it simply counts as no better.
import ./balance { Balance }
import ./plant { Plant }
import ./rejection { Rejection }
import ./steam { Tables }

// Steps multiply a pressure by e^step. The last of them is about one unit in its fourth digit.
const steps: List<F64> = List.filled_by(14, at => 0.5.powi(at))

// A restraint is a rejection within this step of the best pressure.
const restraint_step = 0.002

// Trials are rounded to four digits, so that the pressures in the report are exactly the ones that
// were solved, and two that differ never print the same.
fn scaled(pressure: F64, step: F64) -> F64 {
  exact = pressure * step.exp()
  exponent = exact.log10().floor().to_int(-300, 300) else return pressure
  digits =
    (exact / F64.from_decimal(1, exponent - 3)).round().to_int() else panic("it has four digits")
  F64.from_decimal(digits, exponent - 3)
}

// Whether the two have the same pressures, apart from those at the levels in `free`.
pub spec fn differs_only_at(free: [Size], later: [F64], earlier: [F64]) -> Bool {
  later.size == earlier.size
    and every level, pressure in later { free.has(level) or identical(pressure, earlier[level]) }
}

fn moved(pressures: [F64], levels: [Size], step: F64) -> List<F64> {
  claim differs_only_at(levels, result, pressures)

  var trial = copy pressures
  for level in levels { trial[level] = scaled(trial[level], step) }
  trial
}

fn attempt(plant: Plant, tables: Tables, pressures: [F64]) -> Balance? {
  balance.solve(plant, tables, pressures) catch _ { none }
}

// If the earlier design obeyed the rules, then so does the later one, and it's at least as
// efficient.
spec fn is_no_worse(plant: Plant, later: Balance, earlier: Balance) -> Bool {
  if earlier.obeys_rules(plant) {
    later.obeys_rules(plant) and later.efficiency >= earlier.efficiency
  }
}

// Moves these levels together, up or down, for as long as that helps. Returns whether it did.
fn slide(plant: Plant, tables: Tables, edit best: Balance, levels: [Size], step: F64) -> Bool {
  claim is_no_worse(plant, best, old best)
  claim differs_only_at(levels, best.pressures, old best.pressures)

  var has_moved = false
  for direction in [step, -step] {
    loop {
      pressures = moved(best.pressures, levels, direction)
      if pressures == best.pressures { break }
      trial = attempt(plant, tables, pressures) else break
      if not (trial.efficiency > best.efficiency) { break }
      best = trial
      has_moved = true
    }

    if has_moved { break }
  }

  has_moved
}

// Tries each run of neighboring taps, shortest first. Moving a run as one gets past taps that block
// each other, and spreads a long train much sooner than moving its taps in turn.
fn sweep(plant: Plant, tables: Tables, edit best: Balance, free: [Size], step: F64) -> Bool {
  claim is_no_worse(plant, best, old best)
  claim differs_only_at(free, best.pressures, old best.pressures)

  var has_moved = false
  for length in 1..=free.size {
    for first in 0..=free.size - length {
      if slide(plant, tables, edit best, free[first..first + length], step) { has_moved = true }
    }
  }

  has_moved
}

// Improves on `start` by moving the levels in `free`, until no step of any size helps. That happens
// in the end, since each move is a gain and there are only so many pressures of four digits.
pub fn optimize(plant: Plant, tables: Tables, take start: Balance, free: [Size]) -> Balance {
  claim is_no_worse(plant, result, old start)
  claim differs_only_at(free, result.pressures, old start.pressures)

  var best = start, has_moved = true
  while has_moved {
    has_moved = false
    for step in steps {
      while sweep(plant, tables, edit best, free, step) { has_moved = true }
    }
  }

  best
}

// Finds a design to start from: the one at these pressures, or else the nearest that's acceptable
// with one of them moved, by up to a factor of e^8.
pub fn acceptable_near(plant: Plant, tables: Tables, pressures: [F64], free: [Size]) -> Balance? {
  claim if result is some(found) { found.obeys_rules(plant) }
  claim if result is some(found) { differs_only_at(free, found.pressures, pressures) }

  if attempt(plant, tables, pressures) is some(found) { return found }
  for sixteenths in 1..=128 {
    for level in free {
      for step in [F64(sixteenths) / 16.0, -F64(sixteenths) / 16.0] {
        if attempt(plant, tables, moved(pressures, [level], step)) is some(found) { return found }
      }
    }
  }

  none
}

// Why a pressure couldn't be tried a little further in one direction.
pub data Restraint { level: Size, is_upward: Bool, reason: Rejection }

pub fn restraints(plant: Plant, tables: Tables, best: Balance) -> List<Restraint> {
  var found = List<Restraint>()
  for level in plant.free_levels() {
    for step in [restraint_step, -restraint_step] {
      _ = balance.solve(plant, tables, moved(best.pressures, [level], step)) catch reason {
        found.push(Restraint { level, is_upward: step > 0.0, reason })
        continue
      }
    }
  }

  found
}
