// The command. It's the only module that reads files or prints.
import cli
import io
import system
import time
import ./balance_report
import ./balancing
import ./counts
import ./coverage
import ./growing { Growth }
import ./input { InputError }
import ./layouts
import ./neighbors { Tolerance }
import ./report
import ./sections { Section }
import ./selections { Period, Selection }
import ./studies
import ./weights

const program = "peak-hour"

table Failure      | exit_code: u8 {
  no_corridor_peak | 1
  bad_input        | 2
  lost_output      | 3
}

type Files = List<cli.File> where it.size > 0

// Rolls turning counts into peak hour tables for a street corridor.
data Options {
  layout: cli.File,          // the sites and the streets between them, as JSON
  weights: cli.File,         // each class of vehicle's car equivalent, as CSV
  period: Period?,           // only consider hours within this part of the day
  dates: List<time.Date>,    // only consider hours on this date
  tolerance: Tolerance = 5,  // flag neighbors that differ by more than this
  own_peaks: Bool,           // show the turns in each site's own peak hour, not the corridor's
  balance: Bool,             // adjust the turns so that each site receives what its neighbor sends
  holds: List<Text>,         // when balancing, keep this site as counted
  growth: Growth?,           // when balancing, grow the turns by this much
  csv: Bool,                 // print the tables as CSV, for a spreadsheet
  counts: Files,             // the turning counts, as CSV
}

Options is cli.Cli {
  period as "--period HH:MM-HH:MM",
  dates as "--date DATE",
  tolerance as "--tolerance PERCENT",
  holds as "--hold SITE",
  growth as "--growth PERCENT",
  counts as "COUNTS"
}

fn Options.selection(self) -> Selection { Selection { period: @period, dates: @dates } }

// cli.read keeps just the last period. Its `reject_repeats` would cover every option, and if this
// one were a List, the help would say that it can be repeated.
fn periods_given() -> Int {
  var given = 0
  for argument in Env.args() {
    if argument == "--" { break }
    if argument == "--period" or argument.starts_with("--period=") { given += 1 }
  }

  given
}

// Passes a file's text to `parse`, and adds the file's name to any mistake that it finds.
fn parse_file<T: Owned>(file: cli.File, parse: fn(Str) -> T fails InputError) -> T {
  text = io.read_text(file.path()) catch e { fail InputError { message: "{e.unquoted()}" } }
  parse(text) catch e { fail InputError { message: "{file}: {e.message}" } }
}

data Report { sections: List<Section>, has_corridor_peak: Bool }

fn make_report(options: Options) -> Report {
  layout = parse_file(options.layout, layouts.parse)
  classes = parse_file(options.weights, weights.parse)
  var reader = counts.Reader(layout, classes)
  for file in options.counts { parse_file(file, text => reader.add_file(text)) }

  sites = reader.finish()
  selection = options.selection()
  study = studies.analyze(sites, layout.links, selection)
  var parts: List<Section> = [
    report.introduction(layout.corridor, classes, selection),
    report.own_peaks(study.own_peaks, sites, selection),
    report.corridor_peak(study.corridor_peak, sites, selection),
    neighbors.section(study, selection, options.tolerance),
  ]
  parts += report.turns(study, options.own_peaks)
  if options.balance {
    balanced = balancing.balance(layout, options.holds, study.corridor_peak, options.growth else 0)
    parts += balance_report.tables(balanced, layout.links, options.tolerance)
  }

  parts.push(coverage.section(sites))

  Report { sections: parts, has_corridor_peak: study.corridor_peak is not none }
}

fn complain(failure: Failure, message: Str) -> u8 {
  io.report(failure.exit_code, system.unquoted_line("{program}: {message}"))
}

fn main() -> u8 {
  options = cli.read<Options>(program) catch e { return cli.report(e) }
  if periods_given() > 1 {
    return complain(:bad_input, "--period can only be given once")
  }

  if not options.balance and not options.holds.is_empty() {
    return complain(:bad_input, "--hold can only be given with --balance")
  }

  if not options.balance and options.growth is not none {
    return complain(:bad_input, "--growth can only be given with --balance")
  }

  made = make_report(options) catch e { return complain(:bad_input, e.message) }
  text = if options.csv { sections.to_csv(made.sections) } else { sections.to_text(made.sections) }
  io.write_stdout(text) catch e {
    return complain(:lost_output, "the report is incomplete: {e.unquoted()}")
  }

  if not made.has_corridor_peak {
    return complain(:no_corridor_peak, report.why_no_corridor_peak(options.selection()))
  }

  0
}
