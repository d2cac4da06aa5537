// Searches for the bleed pressures with the best efficiency.
//
// It's a pattern search, which needs no slopes. Interpolated tables have a kink at every row, and a
// rejected trial has no efficiency at all, so it simply counts as no better. Where that may have
// left it stuck against a rule, it searches again, keeping clear of the rules and then closing in.
import ./balance { Balance }
import ./curve
import ./plant { Plant }
import ./rejection { Rejection }
import ./significant
import ./steam { Tables }

// Steps multiply a pressure by e^step. The last of them is about one unit in its fourth digit.
const steps: List<F64> = List.filled_by(14, at => 0.5.powi(at))

// How much efficiency the search will give up for room to move, as it closes in on the rules.
const cautions: List<F64> = [1e-3, 3e-4, 1e-4, 3e-5, 1e-5, 3e-6, 1e-6, 0.0]

// The search may be stuck if a bleed, an exhaust's room to get wetter or a gap is below this.
const slim = 0.001

// Rounding can leave an acceptable design with a margin that's just below zero.
const margin_slack = 1e-9

// A restraint is a rejection within this step of the best pressure.
const restraint_step = 0.002

// Trials are rounded to four digits, so that the pressures in the report are exactly the ones that
// were solved, and two that differ never print the same.
fn scaled(pressure: F64, step: F64) -> F64 {
  significant.nearest(pressure * step.exp(), 4) else pressure
}

// Whether the two have the same pressures, apart from those at the levels in `free`.
pub spec fn differs_only_at(free: [Size], later: [F64], earlier: [F64]) -> Bool {
  later.size == earlier.size
    and every level, pressure in later { free.has(level) or identical(pressure, earlier[level]) }
}

fn moved(pressures: [F64], levels: [Size], step: F64) -> List<F64> {
  claim differs_only_at(levels, result, pressures)

  var trial = copy pressures
  for level in levels { trial[level] = scaled(trial[level], step) }
  trial
}

pub fn attempt(plant: Plant, tables: Tables, pressures: [F64]) -> Balance? {
  balance.solve(plant, tables, pressures) catch _ { none }
}

// The room that's left, as a share of the higher pressure, below each throttled inlet and each
// drain that a loss bears on. Two pressures with no loss between them keep their order by moving as
// one.
fn gaps_at_losses(plant: Plant, solved: Balance) -> List<F64> {
  states = solved.streams.states
  var gaps = List<F64>()
  for unit in plant.units {
    if unit.kind is :stage(_)
        and (unit.loss is not :zero or plant.links[unit.inlet].is_past_loss()) {
      throttled = unit.loss.after(states[unit.inlet].pressure)
      gaps.push(1.0 - states[unit.first_outlet()].pressure / throttled)
    }

    for link in unit.side_inlets {
      if plant.design().pipes[link].outlet != :drain { continue }
      if plant.links[link].is_past_loss() or plant.links[unit.shell()].is_past_loss() {
        gaps.push(1.0 - states[unit.shell()].pressure / states[link].pressure)
      }
    }
  }

  gaps
}

// How far a design is from each rule that several pressures share: its bleeds, how much wetter
// each exhaust could be, and the gaps at its losses. Superheat counts as dryness, or a limit of 0%
// would give no warning.
fn margins(plant: Plant, tables: Tables, solved: Balance) -> List<F64> {
  var found = plant.bleeds.map(bleed => solved.streams.flows[bleed.link])
  for unit in plant.units {
    if unit.kind is not :stage(_) { continue }
    exhaust = solved.streams.states[unit.outlet]
    ends = tables.saturation.at(exhaust.pressure) else continue
    wetness = curve.share_of(ends.vapor.enthalpy, ends.liquid.enthalpy, exhaust.point.enthalpy)
    found.push(plant.design().max_wetness - wetness)
  }

  found + gaps_at_losses(plant, solved)
}

// What the search climbs. With some caution, this falls away steeply just before a rule is broken.
// That turns the rule's edge into a ridge, which short steps can follow whichever way it runs.
fn merit(plant: Plant, tables: Tables, solved: Balance, caution: F64) -> F64 {
  if caution == 0.0 { return solved.efficiency }
  room = margins(plant, tables, solved).sum(margin => (margin + margin_slack).ln())
  solved.efficiency + caution * room
}

// If the earlier design obeyed the rules, then so does the later one. With no caution, it's also at
// least as efficient.
spec fn is_no_worse(plant: Plant, later: Balance, earlier: Balance, caution: F64) -> Bool {
  if earlier.obeys_rules(plant) {
    later.obeys_rules(plant) and if caution == 0.0 { later.efficiency >= earlier.efficiency }
  }
}

// Moves these levels together, up or down, for as long as that helps. Returns whether it did.
fn slide(
  plant: Plant,
  tables: Tables,
  edit best: Balance,
  levels: [Size],
  step: F64,
  caution: F64,
) -> Bool {
  claim is_no_worse(plant, best, old best, caution)
  claim differs_only_at(levels, best.pressures, old best.pressures)

  var has_moved = false
  for direction in [step, -step] {
    loop {
      pressures = moved(best.pressures, levels, direction)
      if pressures == best.pressures { break }
      trial = attempt(plant, tables, pressures) else break
      if not (merit(plant, tables, trial, caution) > merit(plant, tables, best, caution)) { break }
      best = trial
      has_moved = true
    }

    if has_moved { break }
  }

  has_moved
}

// Tries each run of neighboring taps, shortest first. Moving a run as one gets past taps that block
// each other, and spreads a long train much sooner than moving its taps in turn.
fn sweep(
  plant: Plant,
  tables: Tables,
  edit best: Balance,
  free: [Size],
  step: F64,
  caution: F64,
) -> Bool {
  claim is_no_worse(plant, best, old best, caution)
  claim differs_only_at(free, best.pressures, old best.pressures)

  var has_moved = false
  for length in 1..=free.size {
    for first in 0..=free.size - length {
      run = free[first..first + length]
      if slide(plant, tables, edit best, run, step, caution) { has_moved = true }
    }
  }

  has_moved
}

// Moves the levels in `free` until no step of any size helps. That happens in the end, since each
// move is a gain and there are only so many pressures of four digits.
fn climb(plant: Plant, tables: Tables, edit best: Balance, free: [Size], caution: F64) {
  claim is_no_worse(plant, best, old best, caution)
  claim differs_only_at(free, best.pressures, old best.pressures)

  var has_moved = true
  while has_moved {
    has_moved = false
    for step in steps {
      while sweep(plant, tables, edit best, free, step, caution) { has_moved = true }
    }
  }
}

fn slim_margins(plant: Plant, tables: Tables, solved: Balance) -> List<F64> {
  margins(plant, tables, solved).filter(margin => margin < slim)
}

// Whether a rule is nearly broken and more than one level bears on that, so that one of them might
// make way for another.
fn may_be_stuck(plant: Plant, tables: Tables, best: Balance, free: [Size]) -> Bool {
  before = slim_margins(plant, tables, best)
  if before.is_empty() { return false }

  involved = free.count(level => {
    nudged = attempt(plant, tables, moved(best.pressures, [level], restraint_step)) else return true
    slim_margins(plant, tables, nudged) != before
  })

  involved > 1
}

// Improves on `start` by moving the levels in `free`.
pub fn optimize(plant: Plant, tables: Tables, take start: Balance, free: [Size]) -> Balance {
  claim is_no_worse(plant, result, old start, 0.0)
  claim differs_only_at(free, result.pressures, old start.pressures)

  var best = start
  climb(plant, tables, edit best, free, 0.0)
  if not may_be_stuck(plant, tables, best, free) { return best }

  var rival = copy best
  for caution in cautions { climb(plant, tables, edit rival, free, caution) }
  if rival.efficiency > best.efficiency { rival } else { best }
}

// Finds a design to start from: the one at these pressures, or else the nearest that's acceptable
// with one of them moved, by up to a factor of e^8. If there's none, it fails with the reason that
// these pressures were rejected.
pub fn acceptable_near(plant: Plant, tables: Tables, pressures: [F64], free: [Size]) -> Balance {
  claim if succeeds { result.obeys_rules(plant) }
  claim if succeeds { differs_only_at(free, result.pressures, pressures) }

  balance.solve(plant, tables, pressures) catch reason {
    for sixteenths in 1..=128 {
      for level in free {
        for step in [F64(sixteenths) / 16.0, -F64(sixteenths) / 16.0] {
          if attempt(plant, tables, moved(pressures, [level], step)) is some(found) { return found }
        }
      }
    }

    fail reason
  }
}

// Why a pressure couldn't be tried a little further in one direction.
pub data Restraint { level: Size, is_upward: Bool, reason: Rejection }

pub fn restraints(plant: Plant, tables: Tables, best: Balance, free: [Size]) -> List<Restraint> {
  var found = List<Restraint>()
  for level in free {
    for step in [restraint_step, -restraint_step] {
      _ = balance.solve(plant, tables, moved(best.pressures, [level], step)) catch reason {
        found.push(Restraint { level, is_upward: step > 0.0, reason })
        continue
      }
    }
  }

  found
}
