// These tests run the real main on a simulated machine.
import server/scenarios { CommandResult, run_command, start_command, write_file }

const example_forecasts: Str = embed "../example/forecasts.csv"
const example_readings: Str = embed "../example/readings.csv"
const example_report: Str = embed "../example/report.txt"

fn with_example(scene: fn()) {
  scenarios.run(main, autostart: false, () => {
    write_file("forecasts.csv", example_forecasts)
    write_file("readings.csv", example_readings)
    scene()
  })
}

fn stopped(exit_code: u8, message: Str) -> CommandResult {
  CommandResult { exit_code, stderr: "brier: {message}\n" }
}

test "the example, with its files in any order and its readings repeated" with scenarios {
  files = each("forecasts.csv readings.csv", "readings.csv forecasts.csv readings.csv")
  with_example(() => {
    expect run_command("--threshold 0.2 {files}") == CommandResult { stdout: example_report }
  })
}

test "bad input prints no scores, and exits with 1" with scenarios {
  with_example(() => {
    write_file(
      "bad.csv",
      "station,start,end,amount\nKew,2026-03-02T06:00Z,2026-03-02T12:00Z,-999\n",
    )
    expect run_command("-t 1 forecasts.csv readings.csv bad.csv") == stopped(
      1,
      `bad.csv:2: amount is "-999": expected an amount of 0 or more, or an empty cell or NA if it's missing`,
    )
    expect run_command("-t 1 readings.csv") == stopped(1, "the files have no forecasts")
  })
}

test "a wrong command line or an unreadable file exits with 2" with scenarios {
  with_example(() => {
    expect run_command("forecasts.csv") == stopped(2, "--threshold is needed (see --help)")
    expect run_command("-t 0 forecasts.csv")
      == stopped(2, "--threshold must be at least 0.000001 (see --help)")
    expect run_command("-t 1 forecasts.csv lost.csv")
      == stopped(2, "lost.csv: no such file or folder")
  })
}

test "a reader that goes away ends the tool with 141" with scenarios {
  with_example(() => {
    process = start_command("-t 1 forecasts.csv readings.csv")
    process.close_output()
    expect process.wait_for_exit(1m) == 141
  })
}
