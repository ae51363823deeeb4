// yardwater READINGS
import cli
import io
import system
import ./meter

// Shows where the yard water went.
data Options { readings: cli.File }

Options is cli.Cli { readings as "READINGS" }

// Each case holds the message for the user.
type Failure = bad_input(Text) | write_failed(Text)

fn read_text(file: cli.File) -> Text {
  io.read_text(file.path()) catch e { fail Failure.bad_input("{e}") }
}

fn run(options: Options) {
  readings_text = read_text(options.readings)
  readings = meter.parse(readings_text) catch e { fail Failure.bad_input("the readings, {e}") }
  io.write_stdout("{F64(readings.total()) / 1000.0} {readings.unit.symbol}\n") catch e {
    fail Failure.write_failed("{e}")
  }
}

fn report_error(exit_code: u8, message: Str) -> u8 {
  io.report(exit_code, "yardwater: {system.unquoted_line(message)}")
}

fn main() -> u8 {
  options = cli.read<Options>("yardwater") catch e { return cli.report(e) }
  run(options) catch failure {
    return match failure {
      :bad_input(message) => report_error(2, message)
      :write_failed(message) => report_error(3, message)
    }
  }

  0
}
