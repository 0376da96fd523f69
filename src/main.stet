// The command: reads the options and the trial, and reports on it.
import cli
import io
import system
import ./advice
import ./profit { Money, Prices }
import ./trial
import ./words { Units }

// Charts where more fertilizer stops paying, from a strip trial.
data Options {
  // a CSV file with the columns block, rate and yield, or - for standard input
  file: cli.FileOrDash,
  grain: Quote,       // the price of one unit of grain
  fertilizer: Quote,  // the price of one unit of the rate, such as a pound of nitrogen
  within: Quote = 1,  // how much profit per unit of area a nearly best rate may give up
  grain_unit: Text = "bu",
  fertilizer_unit: Text = "lb",
  area_unit: Text = "ac",
  currency: Text = "$",
}

Options is cli.Cli {
  file as "TRIAL",
  grain as "--grain PRICE",
  fertilizer as "--fertilizer PRICE",
  within as "--within MONEY"
}

type Quote = Money where 0 <= it <= 1_000_000_000, "must be from 0 to 1,000,000,000"

fn Options.units(self) -> Units {
  Units { fertilizer: @fertilizer_unit, grain: @grain_unit, area: @area_unit, currency: @currency }
}

// Each case holds the message for the user.
type Failure = bad_trial(Text) | read_failed(Text)

fn run(options: Options) {
  bytes = io.reader_or_stdin(options.file.path()).read_all() catch e {
    fail Failure.read_failed("{e}")
  }

  text = bytes.utf8() else fail Failure.bad_trial("the trial isn't UTF-8 text")
  prices = Prices { grain: options.grain, fertilizer: options.fertilizer }
  findings = advice.advise(trial.read(text), prices, options.within) catch e {
    fail Failure.bad_trial("{e}")
  }

  io.print_error(words.summary(findings, options.units()))
}

fn report_error(exit_code: u8, message: Str) -> u8 {
  io.report(exit_code, "payoff: {system.unquoted_line(message)}")
}

fn main() -> u8 {
  options = cli.read<Options>("payoff") catch e { return cli.report(e) }
  run(options) catch failure {
    return match failure {
      :bad_trial(message) => report_error(1, message)
      :read_failed(message) => report_error(2, message)
    }
  }

  0
}
