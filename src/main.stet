// yardwater chart READINGS
// yardwater sample FOLDER
import cli
import io
import system
import ./meter
import ./sample

// Shows where the yard water went.
type Command =
  | chart(readings: cli.File)  // print the total
  | sample(folder: cli.File)   // write a made-up readings.csv and timetable.csv to try

Command is cli.Cli

// Each case holds the message for the user.
type Failure = bad_input(Text) | write_failed(Text)

fn read_text(file: cli.File) -> Text {
  io.read_text(file.path()) catch e { fail Failure.bad_input("{e}") }
}

fn chart(readings_file: cli.File) {
  readings_text = read_text(readings_file)
  readings = meter.parse(readings_text) catch e { fail Failure.bad_input("the readings, {e}") }
  io.write_stdout("{F64(readings.total()) / 1000.0} {readings.unit.symbol}\n") catch e {
    fail Failure.write_failed("{e}")
  }
}

// A folder of real readings would have these names too, so nothing is ever replaced.
fn write_sample(folder: Path) {
  (made, _) = sample.troubled().simulate()
  {
    io.make_folders(folder)
    io.save_new("{folder}/readings.csv", sample.readings_csv(made))
    io.save_new("{folder}/timetable.csv", "{sample.timetable_csv}\n")
  } catch e {
    fail Failure.write_failed("{e}")
  }
}

fn run(command: Command) {
  match command {
    :chart(readings) => chart(readings)
    :sample(folder) => write_sample(folder.path())
  }
}

fn report_error(exit_code: u8, message: Str) -> u8 {
  io.report(exit_code, "yardwater: {system.unquoted_line(message)}")
}

fn main() -> u8 {
  command = cli.read<Command>("yardwater") catch e { return cli.report(e) }
  run(command) catch failure {
    return match failure {
      :bad_input(message) => report_error(2, message)
      :write_failed(message) => report_error(3, message)
    }
  }

  0
}
