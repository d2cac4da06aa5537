// bleed [--as-described | --digits N] PLANT SATURATED SUPERHEATED
//
// Reads the three files, solves the plant and prints the report. Only this module uses files.
import cli
import io
import system
import ./balance { Balance }
import ./mistake { Mistake }
import ./optimizer
import ./plant { Plant }
import ./plant_file
import ./rejection { Rejection }
import ./report
import ./rounding { Digits }
import ./saturation
import ./steam { Tables }
import ./superheated
import ./worth

// Balances a steam power cycle, and finds the bleed pressures that get the most from the fuel.
data Options {
  plant: cli.File,        // the plant's parts and pipes
  saturated: cli.File,    // CSV with the columns p_kPa, T_C, vf, hf, hg, sf and sg
  superheated: cli.File,  // CSV with the columns p_kPa, T_C, h and s
  as_described: Bool,     // only solve the plant at the pressures in its file
  digits: Digits?,        // round the optimized pressures, in kPa, to 1, 2 or 3 significant digits
} where not as_described or digits is none, "--digits can't be used with --as-described"

Options is cli.Cli {
  plant as "PLANT", saturated as "SATURATED", superheated as "SUPERHEATED", digits as "--digits N"
}

// A file that can't be read or has a mistake in it.
type BadInput { message: Text }

fn load<T: Owned>(file: cli.File, parse: fn(Str) -> T fails Mistake) -> T {
  text = io.read_text(file.path()) catch e { fail BadInput { message: "{e.unquoted()}" } }
  parse(text) catch e {
    line = if e.line is some(number) { ":{number}" } else { "" }
    fail BadInput { message: "{file.text()}{line}: {e.message}" }
  }
}

fn described_report(plant: Plant, described: Balance) -> List<Text?> {
  proved require described.obeys_rules(plant)
  proved require plant.is_as_described(described.pressures)

  [
    report.states("as described", plant, described),
    report.losses(plant, described, none),
    report.energy(described),
    report.efficiency("as described", described),
  ]
}

fn optimized_report(
  plant: Plant,
  tables: Tables,
  described: Balance,
  digits: Digits?,
) -> List<Text?> {
  proved require described.obeys_rules(plant)
  proved require plant.is_as_described(described.pressures)

  free = plant.free_levels()
  best = optimizer.optimize(plant, tables, described, free)
  var shown = copy best, not_rounded = "", before_rounding = ""
  if digits is some(count) {
    before_rounding = report.efficiency("before rounding", best)
    shown = rounding.round(plant, tables, described, best, count) catch obstacle {
      not_rounded = report.obstacle_line(count, obstacle)
      best
    }
  }

  // Points lost and the table of worth compare unrounded designs, so they go by `best`.
  [
    report.pressures(plant, described, shown, optimizer.restraints(plant, tables, shown, free))
      + not_rounded,
    report.states("optimized", plant, shown),
    report.losses(plant, shown, (best.efficiency, worth.without_each_loss(plant, tables, best))),
    report.energy(shown),
    report.efficiency("as described", described)
      + report.efficiency("optimized", shown)
      + before_rounding,
    report.heater_worth(plant, worth.study(plant, tables, best)),
  ]
}

fn run(options: Options) -> Text {
  plant = load(options.plant, text => Plant(plant_file.read(text)))
  boiling = load(options.saturated, text => saturation.read(text))
  vapor = load(options.superheated, text => superheated.read(text, boiling))
  tables = Tables { saturation: boiling, superheated: vapor }

  described = balance.solve(plant, tables, plant.described_pressures())
  sections = if options.as_described or plant.bleeds.is_empty() {
    described_report(plant, described)
  } else {
    optimized_report(plant, tables, described, options.digits)
  }

  sections.filter_map(section => section).join("\n")
}

fn report_error(exit_code: u8, message: Str) -> u8 {
  io.report(exit_code, "bleed: {system.unquoted_line(message)}")
}

// Whether `--digits` is followed by something other than a number.
fn is_missing_digits() -> Bool {
  words = Env.args()
  for at, word in words {
    if word == "--" { break }
    if word == "--digits" and words.get(at + 1)?.to_int() is none { return true }
  }

  false
}

fn main() -> u8 {
  options = cli.read<Options>("bleed") catch e {
    // With no N, the option takes a file for it, and the files are counted before N is read.
    if e.reason is :too_few and is_missing_digits() {
      return cli.report(cli.invalid("bleed", "--digits needs a number after it: 1, 2 or 3"))
    }

    return cli.report(e)
  }

  output = run(options) catch e {
    return match e {
      Rejection(reason) => report_error(1, "design rejected: {reason.message()}")
      BadInput(input) => report_error(2, input.message)
    }
  }

  io.with_stdout(add => add(output)) catch e {
    return report_error(3, "the output is incomplete: {e.text()}")
  }

  0
}
