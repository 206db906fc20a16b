// The command line, the files and the exit codes. No other module uses a port.
import cli
import io
import system
import time { Date }
import ./benchmark { Benchmark }
import ./chart
import ./fund
import ./history { History }
import ./listing
import ./period
import ./sheet { Mistake }
import ./worst
import ./years { YearEnd }

// Draws, as SVG, how far a fund's investments stood below their last peak. LEDGER is a CSV file
// with the columns date, value, contribution and payout.
data Options {
  ledger: cli.File,
  benchmark: cli.File?,  // a CSV file with the columns date and level
  title: Text = "Pension fund underwater chart",  // the heading
  worst: worst.Count = 3,  // how many episodes to label
  from: Date?,  // open the report at the last valuation on or before this date
  to: Date?,  // close the report at the last valuation on or before this date
  years: YearEnd?,  // add a table of the scheme years that end on this day
  estimate: Bool,  // allow payments between valuations, and estimate the returns around them
  list: Bool,  // list the episodes, or the years, as CSV instead of drawing the chart
  thousands: Bool,  // with --list, give money in whole thousands, rounded so that it adds up
  out: cli.File?,  // save to this file instead of printing
} where list or not thousands, "--thousands needs --list, since the chart chooses its own units"

Options is cli.Cli {
  ledger as "LEDGER",
  benchmark as "-b --benchmark FILE",
  from as "--from DATE",
  to as "--to DATE",
  years as "--years MM-DD",
  out as "-o --out FILE"
}

fn Options.list_style(self) -> listing.Style {
  listing.Style {
    amounts: if @thousands { :in_thousands } else { :in_full },
    has_estimated_column: @estimate,
  }
}

data Failure { exit_code: u8, message: Text }

const bad_data: u8 = 1
const bad_setup: u8 = 2
const lost_output: u8 = 3

fn load<T: Owned>(file: cli.File, parse: fn(Str) -> T fails Mistake) -> T {
  text = io.read_text(file.path()) catch e {
    fail Failure { exit_code: bad_setup, message: e.unquoted() }
  }

  parse(text) catch mistake {
    place = if mistake.line is some(line) { ", line {line}" } else { "" }
    fail Failure { exit_code: bad_data, message: "{file.text()}{place}: {mistake.message}" }
  }
}

fn refuse_to_overwrite(input: cli.File, out: cli.File?) {
  output = out else return
  is_same = io.is_same_file(input.path(), output.path()) catch e {
    fail Failure { exit_code: bad_setup, message: e.unquoted() }
  }

  if is_same {
    fail Failure { exit_code: bad_setup, message: "--out would overwrite {input.text()}" }
  }
}

// Returns none if the chosen period is too short.
fn read_history(text: Str, options: Options) -> History? {
  days = try period.Choice { from: options.from, to: options.to }.read(text)
  History(fund.from_days(days, options.estimate), options.from)
}

fn run(options: Options) {
  refuse_to_overwrite(options.ledger, options.out)
  history = load(options.ledger, text => read_history(text, options)) else fail Failure {
    exit_code: bad_setup,
    message: "the chosen period has fewer than two valuations",
  }

  var supplied: Benchmark? = none
  if options.benchmark is some(file) {
    refuse_to_overwrite(file, options.out)
    supplied = load(file, text => benchmark.read(text, history.fund.valuations))
  }

  output = if options.list and options.years is some(year_end) {
    listing.render_years(history, supplied, year_end, options.list_style())
  } else if options.list {
    listing.render_episodes(history, options.list_style())
  } else {
    chart.render(options.title, history, supplied, options.worst, options.years)
  }

  io.save_or_print(options.out?.path(), add => add(output)) catch e {
    fail Failure { exit_code: lost_output, message: e.unquoted() }
  }
}

fn main() -> u8 {
  options = cli.read<Options>("underwater") catch e { return cli.report(e) }
  run(options) catch failure {
    return io.report(failure.exit_code, "underwater: {system.unquoted_line(failure.message)}")
  }

  0
}
