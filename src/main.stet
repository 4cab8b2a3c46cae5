// The taskcharts command.
import cli
import io
import ./calendar { OutOfRange }
import ./charts
import ./folder { Chart, InTheWay }
import ./forecast { Forecast }
import ./outline { Mistake }
import ./resolve
import ./schedule { Schedule }
import ./summary

const exit_unreachable: u8 = 1
const exit_bad_outline: u8 = 2
const exit_not_saved: u8 = 3

// Turns an outline of tasks into planning charts.
data Options {
  outline: cli.File,
  out: cli.File?,  // the folder to write them in (default: charts)
}

Options is cli.Cli { outline as "OUTLINE", out as "-o --out FOLDER" }

// Files are only changed by `publish`, whose claims keep the team's own files safe.
claim never uses files except [files.read, folder.publish]

// Why a run can't go on.
type Stop { exit_code: u8, message: Text }

fn run(options: Options) -> u8 {
  text = io.read_text(options.outline.path()) catch e {
    fail Stop { exit_code: exit_bad_outline, message: "{e.unquoted()}" }
  }

  forecast = Forecast.new(Schedule.new(resolve.resolve(outline.parse(text))))
  out: Path = if options.out is some(named) { named.path() } else { "charts" }
  save(out, charts.render(forecast, text))
  Console.print(summary.render(forecast))
  Console.print("\nThe charts are in: {options.out?.text() else "charts"}")
  if forecast.is_any_unreachable() { exit_unreachable } else { 0 }
}

fn save(out: Path, drawn: [Chart]) {
  folder.publish(out, drawn) catch e {
    message = match e {
      InTheWay(file) => "{file.name} wasn't written by taskcharts, so move it or use another --out"
      io.Error(error) => "{error.unquoted()}, so the charts may be out of date"
    }

    fail Stop { exit_code: exit_not_saved, message }
  }
}

fn report(exit_code: u8, message: Str) -> u8 {
  io.print_error("taskcharts: {message}")
  exit_code
}

fn main() -> u8 {
  options = cli.read<Options>("taskcharts") catch e { return cli.report(e) }
  file = options.outline.text()
  run(options) catch e {
    match e {
      Stop(stop) => report(stop.exit_code, stop.message)
      Mistake(mistake) => {
        place = if mistake.line is some(line) { "{file}:{line}" } else { "{file}" }
        report(exit_bad_outline, "{place}: {mistake.message}")
      }
      OutOfRange(_) =>
        report(exit_bad_outline, "{file}: the plan doesn't fit in the years 1 to 9999")
    }
  }
}
