// The command: reads the options and the trial, and writes the chart.
import cli
import io
import system
import unicode
import ./chart
import ./plan { Step }
import ./profit { Money, Prices }
import ./trial { Rate, max_amount }
import ./trial_csv
import ./words { Units }

// Charts where more fertilizer stops paying, from strip trials.
data Options {
  // a CSV file with the columns block, rate and yield, or - for standard input
  file: cli.FileOrDash,
  grain: Quote,       // the price of one unit of grain
  fertilizer: Quote,  // the price of one unit of the rate, such as a pound of nitrogen
  within: Quote = 1,  // how much profit per unit of area a nearly best rate may give up
  by: Text?,          // a column, such as year or field, that splits the rows into trials
  usual: UsualRate?,  // the rate that you usually apply, to see what it gives up
  step: StepRate?,    // the step between your applicator's settings, to be given one of them
  out: cli.File?,     // where to save the SVG, in place of standard output
  title: Text = "Fertilizer payoff",
  grain_unit: Text = "bu",
  fertilizer_unit: Text = "lb",
  area_unit: Text = "ac",
  currency: Text = "$",
}

Options is cli.Cli {
  file as "TRIAL",
  grain as "--grain PRICE",
  fertilizer as "--fertilizer PRICE",
  by as "--by COLUMN",
  usual as "--usual RATE",
  step as "--step RATE",
  out as "-o --out",
  within as "--within MONEY"
}

type Quote = Money where 0 <= it <= 1_000_000_000, "must be from 0 to 1,000,000,000"

// It's read as a rate in the file is, so it may have an exponent or more than four places.
data UsualRate { rate: Rate }

UsualRate is Shown {
  fn text(self) -> Text { @rate.text() }
}

UsualRate is FromText {
  misfit = "must be a number from 0 to {max_amount.with_commas()}"
  fn read(text: Str) -> UsualRate? {
    UsualRate { rate: try trial_csv.read_rate(unicode.trim(text)) }
  }
}

// It's read as a rate too, and mustn't round to 0.
data StepRate { size: Step }

StepRate is Shown {
  fn text(self) -> Text { @size.text() }
}

StepRate is FromText {
  misfit = "must be a number from 0.0001 to {max_amount.with_commas()}"
  fn read(text: Str) -> StepRate? {
    StepRate { size: try Step.of(try trial_csv.read_rate(unicode.trim(text))) }
  }
}

fn Options.units(self) -> Units {
  Units { fertilizer: @fertilizer_unit, grain: @grain_unit, area: @area_unit, currency: @currency }
}

// Each text is the message for the user.
type Failure = bad_trial(Text) | read_failed(Text) | write_failed(Text) | out_is_not_a_chart

// No file is changed but by saving the chart, and only after a look at what that would replace.
claim never uses files except [files.read, io.save_or_print]
claim before io.save_or_print(out, _) { last check_replaceable(out) returned _ }

const chart_start = "<svg"

// Fails if there's a regular file at `out` that's neither empty nor a chart, or if it can't tell.
fn check_replaceable(out: Path?) {
  path = out else return
  found = io.stat(path) catch e { fail Failure.write_failed("the chart wasn't written: {e}") }
  if found?.kind != :file { return }
  var start = [u8(0); chart_start.size]
  size = io.open(path).read_at(0, edit start) catch e {
    fail Failure.read_failed("--out would replace a file that can't be read: {e}")
  }

  if size > 0 and start[..size] != chart_start.bytes { fail Failure.out_is_not_a_chart }
}

fn run(options: Options) {
  // The advice is for the trials that were read, at the grower's own prices and margin.
  claim before plan.make(trials, prices, margin, usual, step) {
    prices.grain == options.grain
      and prices.fertilizer == options.fertilizer
      and margin == options.within
      and usual == options.usual?.rate
      and step == options.step?.size
      and last trial_csv.read_all returned parsed
      and identical(parsed, trials)
  }

  // The chart and the summary are both made from that advice, just as it was given.
  claim before chart.draw(drawn, _, _) { last plan.make returned given and identical(given, drawn) }

  claim before words.summary(told, _) { last plan.make returned given and identical(given, told) }

  out = options.out?.path()
  check_replaceable(out)
  bytes = io.reader_or_stdin(options.file.path()).read_all() catch e {
    fail Failure.read_failed("{e}")
  }

  text = bytes.utf8() else fail Failure.bad_trial("the trial isn't UTF-8 text")
  prices = Prices { grain: options.grain, fertilizer: options.fertilizer }
  findings = plan.make(
    trial_csv.read_all(text, options.by),
    prices,
    options.within,
    options.usual?.rate,
    options.step?.size,
  ) catch e {
    fail Failure.bad_trial("{e}")
  }

  picture = chart.draw(findings, options.units(), options.title)

  // The file may have been filled since the first look, as by `tee` further up a pipe.
  check_replaceable(out)
  io.save_or_print(out, add => add(picture)) catch e {
    fail Failure.write_failed("the chart wasn't written: {e}")
  }

  io.print_error(words.summary(findings, options.units()))
}

fn report_error(exit_code: u8, message: Str) -> u8 {
  io.report(exit_code, "payoff: {system.unquoted_line(message)}")
}

fn main() -> u8 {
  options = cli.read<Options>("payoff") catch e { return cli.report(e) }
  run(options) catch failure {
    return match failure {
      :bad_trial(message) => report_error(1, message)
      :read_failed(message) => report_error(2, message)
      :write_failed(message) => report_error(3, message)
      :out_is_not_a_chart =>
        cli.report(cli.invalid("payoff", "--out would replace a file that isn't an SVG"))
    }
  }

  0
}
