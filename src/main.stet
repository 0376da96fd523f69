// The command: reads the options and the trial, and reports on it.
import cli
import io
import system
import ./trial

// Charts where more fertilizer stops paying, from a strip trial.
data Options {
  file: cli.FileOrDash,  // a CSV file with the columns block, rate and yield
}

Options is cli.Cli { file as "TRIAL" }

// Each case holds the message for the user.
type Failure = bad_trial(Text) | read_failed(Text)

fn run(options: Options) {
  bytes = io.reader_or_stdin(options.file.path()).read_all() catch e {
    fail Failure.read_failed("{e}")
  }

  text = bytes.utf8() else fail Failure.bad_trial("the trial isn't UTF-8 text")
  field = trial.read(text) catch e { fail Failure.bad_trial("{e}") }
  io.print_error("{field.strips.size} strips at {field.rates.size} rates")
}

fn report_error(exit_code: u8, message: Str) -> u8 {
  io.report(exit_code, "payoff: {system.unquoted_line(message)}")
}

fn main() -> u8 {
  options = cli.read<Options>("payoff") catch e { return cli.report(e) }
  run(options) catch failure {
    return match failure {
      :bad_trial(message) => report_error(1, message)
      :read_failed(message) => report_error(2, message)
    }
  }

  0
}
