// Options that are wrong or repeated, and the help.
import server/scenarios
import ../main { run_on_example, stopped }
import ../testing/small_world { AnyNumber }

test "a wrong command line or an unreadable file exits with 2" with scenarios {
  expect run_on_example("forecasts.csv") == stopped(2, "--threshold is needed (see --help)")
  expect run_on_example("-t 0 forecasts.csv")
    == stopped(2, "--threshold must be at least 0.000001 (see --help)")
  expect run_on_example("-t 1 forecasts.csv lost.csv")
    == stopped(2, "lost.csv: no such file or folder")
}

test "the help and a refusal give the threshold's real limit, and no other" with scenarios {
  expect run_on_example("--help").stdout.contains("readings' unit (at least 0.000001) (required)")
  expect run_on_example("-t -1 forecasts.csv")
    == stopped(2, "--threshold must be at least 0.000001 (see --help)")
}

test "a threshold is used if it's above 0, and is otherwise told so" (given: AnyNumber)
    with scenarios {
  ran = run_on_example("-t {given} forecasts.csv readings.csv")
  if given > 0 {
    expect (ran.exit_code, ran.stderr) == (0, "")
    shown = ran.stdout.trim_prefix("Rain is a total of ").cut(' ').0
    expect AnyNumber.read(shown) == given
  } else {
    expect ran == stopped(2, "--threshold must be at least 0.000001 (see --help)")
  }
}

test "a code has to be a number with at most six places, and the help has it" with scenarios {
  code = each("none", "NA", "nan", "inf", "0.0000001", "-1e-7", "9999,-999")
  expect run_on_example("--threshold 0.2 --missing {code} forecasts.csv readings.csv")
    == stopped(2, "--missing has to be a number with at most 6 decimal places (see --help)")
  expect run_on_example("--help").stdout.contains("--missing CODE")
}

test "wrong bins are a wrong option, and the help has the right ones" with scenarios {
  wrong = each("0,0.5,0.5,1", "0,0.2,0.9", "0", "101", "-3", "2.5", "0,0.1234567,1")
  expect run_on_example("--threshold 0.2 --bins {wrong} forecasts.csv readings.csv") == stopped(
    2,
    "--bins has to be a whole number from 1 to 100, or edges that rise from 0 to 1 with at "
      + "most 6 decimal places, such as 0,0.05,0.3,1 (see --help)",
  )
  expect run_on_example("--help").stdout.contains("--bins N|EDGES")
}

test "a least count has to be 1 or more, and needs bins, and the help has it" with scenarios {
  wrong = each("0", "-1", "1.5", "few")
  expect run_on_example("--threshold 0.2 --bins 2 --min-count {wrong} forecasts.csv readings.csv")
    == stopped(2, "--min-count has to be a whole number of 1 or more (see --help)")
  expect run_on_example("--threshold 0.2 --min-count 2 forecasts.csv readings.csv")
    == stopped(2, "--min-count needs --bins (see --help)")
  expect run_on_example("--help").stdout.contains("--min-count K")
}

test "an option that takes one value can't be given twice, in any spelling" with scenarios {
  (options, name) = each(
    ("-t 0.2 --threshold 5", "--threshold"),
    ("-t 0.2 -t 5", "--threshold"),
    ("-t junk -t 5", "--threshold"),
    ("-t 5 -t junk", "--threshold"),
    ("--threshold=5 readings.csv -t5", "--threshold"),
    ("-t 1 --bins 2 --bins 2", "--bins"),
    ("--bins=junk -t 1 --bins 0,0.5,1", "--bins"),
    ("-t 1 --bins 2 --min-count 3 --min-count=3", "--min-count"),
  )
  expect run_on_example("{options} forecasts.csv readings.csv")
    == stopped(2, "{name} was given twice (see --help)")
}
