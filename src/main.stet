// bleed [--as-described | --digits N] PLANT SATURATED SUPERHEATED
//
// Reads the three files, solves the plant and prints the report. Only this module uses files.
import cli
import io
import system
import ./analysis
import ./mistake { Mistake }
import ./plant { Plant }
import ./plant_file
import ./rejection { Rejection }
import ./rounding { Digits }
import ./saturation
import ./steam { Tables }
import ./superheated

// Balances a steam power cycle, and finds the bleed pressures that get the most from the fuel.
data Options {
  plant: cli.File,        // the plant's parts and pipes
  saturated: cli.File,    // CSV with the columns p_kPa, T_C, vf, hf, hg, sf and sg
  superheated: cli.File,  // CSV with the columns p_kPa, T_C, h and s
  as_described: Bool,     // only solve the plant at the pressures in its file
  digits: Digits?,        // round the optimized pressures, in kPa, to 1, 2 or 3 significant digits
} where not as_described or digits is none, "--digits can't be used with --as-described"

Options is cli.Cli {
  plant as "PLANT", saturated as "SATURATED", superheated as "SUPERHEATED", digits as "--digits N"
}

// A file that can't be read or has a mistake in it.
type BadInput { message: Text }

fn load<T: Owned>(file: cli.File, parse: fn(Str) -> T fails Mistake) -> T {
  text = io.read_text(file.path()) catch e { fail BadInput { message: "{e.unquoted()}" } }
  parse(text) catch e {
    line = if e.line is some(number) { ":{number}" } else { "" }
    fail BadInput { message: "{file.text()}{line}: {e.message}" }
  }
}

fn run(options: Options) -> Text {
  plant = load(options.plant, text => Plant(plant_file.read(text)))
  boiling = load(options.saturated, text => saturation.read(text))
  vapor = load(options.superheated, text => superheated.read(text, boiling))
  tables = Tables { saturation: boiling, superheated: vapor }
  analysis.report_on(plant, tables, options.as_described, options.digits)
}

fn report_error(exit_code: u8, message: Str) -> u8 {
  io.report(exit_code, "bleed: {system.unquoted_line(message)}")
}

// Whether `--digits` is followed by something other than a number.
fn is_missing_digits() -> Bool {
  words = Env.args()
  for at, word in words {
    if word == "--" { break }
    if word == "--digits" and words.get(at + 1)?.to_int() is none { return true }
  }

  false
}

fn main() -> u8 {
  options = cli.read<Options>("bleed") catch e {
    // With no N, the option takes a file for it, and the files are counted before N is read.
    if e.reason is :too_few and is_missing_digits() {
      return cli.report(cli.invalid("bleed", "--digits needs a number after it: 1, 2 or 3"))
    }

    return cli.report(e)
  }

  output = run(options) catch e {
    return match e {
      Rejection(reason) => report_error(1, "design rejected: {reason.message()}")
      BadInput(input) => report_error(2, input.message)
    }
  }

  io.with_stdout(add => add(output)) catch e {
    return report_error(3, "the output is incomplete: {e.text()}")
  }

  0
}
