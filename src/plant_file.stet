// Reads a plant file. README.md describes the format.
import ./design { Boiler, ClosedHeater, Design, Inlet, Kind, Outlet, Part, Pipe, Stage, Tap }
import ./fields { Fields }
import ./loss { Loss }
import ./mistake

fn read_kind(keyword: Str, edit settings: Fields) -> Kind? {
  match keyword {
    "boiler" => :boiler(Boiler {
      pressure: settings.pressure("pressure"),
      temperature: if settings.accept("temperature", "saturated") {
        none
      } else {
        settings.temperature("temperature")
      },
      efficiency: if settings.has("efficiency") { settings.efficiency() } else { 1.0 },
    })
    "stage" => :stage(Stage {
      exhaust: if settings.has("exhaust") { settings.pressure("exhaust") } else { none },
      efficiency: settings.efficiency(),
    })
    "tap" => :tap(Tap {
      stage: settings.text("stage"),
      pressure: if settings.accept("pressure", "exhaust") {
        none
      } else {
        settings.pressure("pressure")
      },
      is_fixed: settings.flag("fixed"),
    })
    "reheater" => :reheater(settings.temperature("temperature"))
    "condenser" => :condenser(settings.pressure("pressure"))
    "pump" => :pump(settings.efficiency())
    "open-heater" => :open_heater
    "closed-heater" => :closed_heater(ClosedHeater {
      terminal_difference: settings.temperature_difference("ttd"),
      drain_approach: if settings.has("dca") {
        settings.temperature_difference("dca")
      } else {
        none
      },
    })
    "mixer" => :mixer
    else => none
  }
}

fn is_name(word: Str) -> Bool {
  not word.is_empty() and word.bytes.all(b => b.is_letter() or b.is_digit() or b is '-' | '_')
}

fn read_part(line: Size, keyword: Str, words: [Str]) -> Part {
  name = words.first() else ""
  if not is_name(name) {
    fail mistake.on_line(
      line,
      "'{keyword}' should be followed by a name of letters, digits, - and _",
    )
  }

  var settings = fields.read(line, words[1..])
  kind = read_kind(keyword, edit settings)
    else fail mistake.on_line(line, "'{keyword}' isn't a kind of part")
  lost: Loss = if kind.takes_loss() { settings.loss() } else { :zero }
  settings.finish()
  Part { name, line, kind, loss: lost }
}

fn read_pipe(line: Size, start: Str, end: Str) -> Pipe {
  from = start.cut('.').0
  to = end.cut('.').0
  if not is_name(from) or not is_name(to) {
    fail mistake.on_line(line, "there should be one name on each side of ->")
  }

  outlet = Outlet.all.first_where(outlet => start == "{from}{outlet.suffix}")
    else fail mistake.on_line(line, "{start} isn't an outlet: write {from} or {from}.drain")
  inlet = Inlet.all.first_where(inlet => end == "{to}{inlet.suffix}")
    else fail mistake.on_line(line, "{end} isn't an inlet: write {to}, {to}.steam or {to}.drains")
  Pipe { from, outlet, to, inlet, line }
}

// `a -> b -> c` is short for `a -> b` and `b -> c`.
fn read_pipes(line: Size, text: Str) -> List<Pipe> {
  ends = text.split_text("->").map(end => end.trim())
  List.filled_by(ends.size - 1, at => read_pipe(line, ends[at], ends[at + 1]))
}

pub fn read(text: Str) -> Design {
  var parts = List<Part>(), pipes = List<Pipe>()
  var generator_efficiency: F64? = none, max_wetness: F64? = none
  for index, whole_line in text.trim_prefix("\u{feff}").lines() {
    line = index + 1
    statement = whole_line.cut('#').0
    words = statement.words().list()
    keyword = words.first() else continue
    if statement.contains("->") {
      pipes.append(read_pipes(line, statement))
    } else if keyword is "generator" | "limit" {
      var settings = fields.read(line, words[1..])
      earlier = if keyword == "limit" {
        replace(edit max_wetness, settings.wetness())
      } else {
        replace(edit generator_efficiency, settings.efficiency())
      }

      settings.finish()
      if earlier is not none {
        fail mistake.on_line(line, "there's already a {keyword} line")
      }
    } else {
      parts.push(read_part(line, keyword, words[1..]))
    }
  }

  Design {
    parts,
    pipes,
    generator_efficiency: generator_efficiency else 1.0,
    max_wetness: max_wetness else fail mistake.in_file(
      "say how wet the exhaust may be, with a line such as: limit wetness=12%"
    ),
  }
}
