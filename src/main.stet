// yardwater chart READINGS TIMETABLE [--limits FILE] [-o FILE]
// yardwater sample FOLDER
import cli
import io
import system
import ./audit { Audit }
import ./chart/page
import ./findings
import ./limits { Limits }
import ./meter
import ./report { Report }
import ./sample
import ./timetable

// Shows where the yard water went.
type Command =
  | chart(Chart)              // draw the chart as SVG
  | sample(folder: cli.File)  // write a made-up readings.csv and timetable.csv to try

data Chart {
  readings: cli.File,   // a CSV file with the columns time and gallons, or time and liters
  timetable: cli.File,  // a CSV file with the columns zone, days, start and minutes
  limits: cli.File?,    // check the watering against the days, hours and budget in this CSV file
  out: cli.File?,       // save the chart here, instead of printing it
}

Command is cli.Cli

Chart is cli.Cli {
  readings as "READINGS",
  timetable as "TIMETABLE",
  limits as "--limits FILE",
  out as "-o --out FILE"
}

// Each case holds the message for the user.
type Failure = bad_input(Text) | write_failed(Text)

fn read_text(file: cli.File) -> Text {
  io.read_text(file.path()) catch e { fail Failure.bad_input("{e}") }
}

fn read_report(options: Chart) -> Report {
  timetable_text = read_text(options.timetable)
  plan = timetable.parse(timetable_text) catch e { fail Failure.bad_input("the timetable, {e}") }
  readings_text = read_text(options.readings)
  readings = meter.parse(readings_text) catch e { fail Failure.bad_input("the readings, {e}") }
  Report(readings, plan)
}

fn read_limits(file: cli.File, shown: Report) -> Limits {
  text = read_text(file)
  limits.parse(text, shown.unit, shown.zones.map(zone => zone.name)) catch e {
    fail Failure.bad_input("the limits, {e}")
  }
}

fn refuse_to_replace(out: cli.File, input: cli.File) {
  is_same = io.is_same_file(out.path(), input.path()) catch e { fail Failure.bad_input("{e}") }
  if is_same {
    fail Failure.bad_input("the chart would replace one of its inputs")
  }
}

fn chart(options: Chart) {
  if options.out is some(out) {
    refuse_to_replace(out, options.readings)
    refuse_to_replace(out, options.timetable)
    if options.limits is some(file) { refuse_to_replace(out, file) }
  }

  shown = read_report(options)
  checked = options.limits.map(file => Audit(shown, read_limits(file, shown)))
  picture = page.render(shown, checked)
  io.save_or_print(options.out?.path(), add => add(picture)) catch e {
    fail Failure.write_failed("{e}")
  }

  // These go to standard error, since the chart may be on standard output.
  for finding in findings.of(shown, checked) { io.print_error("{finding.title}. {finding.detail}") }
}

// A folder of real readings would have these names too, so nothing is ever replaced.
fn write_sample(folder: Path) {
  (made, _) = sample.troubled().simulate()
  timetable_path: Path = "{folder}/timetable.csv"
  {
    // This is checked first, or made-up readings would be left beside a real timetable.
    if io.exists(timetable_path) { fail io.error(timetable_path, :exists) }
    io.make_folders(folder)
    io.save_new("{folder}/readings.csv", sample.readings_csv(made))
    io.save_new(timetable_path, "{sample.timetable_csv}\n")
  } catch e {
    fail Failure.write_failed("{e}")
  }
}

fn run(command: Command) {
  match command {
    :chart(options) => chart(options)
    :sample(folder) => write_sample(folder.path())
  }
}

fn report_error(exit_code: u8, message: Str) -> u8 {
  io.report(exit_code, "yardwater: {system.unquoted_line(message)}")
}

fn main() -> u8 {
  command = cli.read<Command>("yardwater") catch e { return cli.report(e) }
  run(command) catch failure {
    return match failure {
      :bad_input(message) => report_error(2, message)
      :write_failed(message) => report_error(3, message)
    }
  }

  0
}
