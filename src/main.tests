// Runs the real main on a simulated machine. The tests here are of the whole report, and those in
// command/ use the same helpers for one topic each.
import server/scenarios { CommandResult, run_command, start_command }
import ./testing/gauge_model { Rain }
import ./testing/report_model
import ./testing/samples { forecast_file, reading_file }
import ./testing/small_world {
  EvenBins, ModelForecast, ModelForecasts, Observation, Observations, bin_options, forecast_csv,
  in_agreement, reading_csv, without_repeats,
}

pub const example_forecasts: Str = embed "../example/forecasts.csv"
pub const example_readings: Str = embed "../example/readings.csv"
const example_report: Str = embed "../example/report.txt"

// Runs the command on a machine that has just these files, each a name and its contents.
pub fn run_on_files(arguments: Str, files: [(Str, [u8])]) -> CommandResult {
  var ran: CommandResult? = none
  scenarios.run(main, autostart: false, files: files, () => { ran = run_command(arguments) })
  ran else panic("a scene runs to its end")
}

fn example_files() -> List<(Str, [u8])> {
  [("forecasts.csv", example_forecasts), ("readings.csv", example_readings)]
}

pub fn run_on_example(arguments: Str) -> CommandResult { run_on_files(arguments, example_files()) }

// Puts the rows in forecasts.csv and readings.csv, and names those after the options.
pub fn run_on_rows(options: Str, forecasts: [Str], readings: [Str]) -> CommandResult {
  run_on_files("{options} forecasts.csv readings.csv", [
    ("forecasts.csv", forecast_file(forecasts)),
    ("readings.csv", reading_file(readings)),
  ])
}

const legend = """
  Brier = reliability - resolution + uncertainty, apart from rounding.
  Lower is better for Brier and reliability, and higher is better for resolution.
  """

const bins_legend = "A bin includes its From but not its To, and the last also includes 1."

fn printed(threshold: Str, paragraphs: [Str]) -> CommandResult {
  heading = "Rain is a total of {threshold} or more in a forecast's window."
  CommandResult { stdout: "{heading}\n\n{paragraphs.join("\n\n")}\n" }
}

// A run that printed a whole report, with no bins.
pub fn reported(summary: Str, sections: Str, threshold: Str = "0.2") -> CommandResult {
  printed(threshold, [summary, legend, sections])
}

pub fn reported_with_bins(summary: Str, sections: Str) -> CommandResult {
  printed("0.2", [summary, "{legend}\n{bins_legend}", sections])
}

pub fn stopped(exit_code: u8, message: Str) -> CommandResult {
  CommandResult { exit_code, stderr: "brier: {message}\n" }
}

fn expect_as_model(forecasts: [ModelForecast], readings: [Observation], bins: EvenBins?) {
  half = readings.size / 2
  ran = run_on_files("-t 2 {bin_options(bins)} early.csv forecasts.csv late.csv", [
    ("early.csv", reading_csv(readings[..half])),
    ("forecasts.csv", forecast_csv(forecasts)),
    ("late.csv", reading_csv(readings[half..])),
  ])
  expect (ran.exit_code, ran.stderr) == (0, "")
  report_model.expect_match(ran.stdout, without_repeats(forecasts), readings, bins)
}

test "the example, with its files in any order and its readings repeated" with scenarios {
  files = each("forecasts.csv readings.csv", "readings.csv forecasts.csv readings.csv")
  expect run_on_example("--threshold 0.2 {files}") == CommandResult { stdout: example_report }
}

test "a reader that goes away ends the tool with 141" with scenarios {
  scenarios.run(main, autostart: false, files: example_files(), () => {
    process = start_command("-t 1 forecasts.csv readings.csv")
    process.close_output()
    expect process.wait_for_exit(1m) == 141
  })
}

test "what main prints matches a plain model" (drawn: ModelForecasts, readings: Observations)
    with scenarios {
  expect_as_model(in_agreement(drawn), readings, none)
}

test "what main prints with bins matches a plain model" (
  drawn: ModelForecasts,
  rain: [Rain; 3],
  others: Observations,
  bins: EvenBins,
) with scenarios {
  // Kew has hourly readings, so that enough forecasts are scored to fill several bins.
  var readings = others.filter(each => each.station is :ayr)
  for start in 0..3 {
    readings.push(Observation { station: :kew, start, length: 1, rain: rain[start] })
  }

  expect_as_model(in_agreement(drawn), readings, bins)
}
