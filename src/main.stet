// brier --threshold AMOUNT FILE...
import cli
import io
import system
import ./archive { Archive }
import ./bins { Binning, Edges, MinCount }
import ./codes { Code }
import ./csv_file { BadInput, rows_below_header }
import ./gauge { Amount, Rainfall }
import ./loading
import ./report
import ./verify

// Scores rain probability forecasts against gauge readings, by lead time.
// Each FILE is CSV, with one of these headers:
//   station,issued,lead,window,probability
//   station,start,end,amount
data Options {
  files: Files,
  threshold: Threshold,  // the least total that counts as rain, in the readings' unit
  missing: List<Code>,  // an amount that stands for a missing reading, such as 9999 or -999
  bins: Edges?,  // group probabilities into 1 to 100 even bins, or by edges such as 0,0.05,0.3,1
  min_count: MinCount?,  // join thin bins until each has at least K scored forecasts (needs --bins)
} where min_count is none or bins is not none, "--min-count needs --bins"

Options is cli.Cli {
  files as "FILE",
  threshold as "-t --threshold AMOUNT",
  missing as "--missing CODE",
  bins as "--bins N|EDGES",
  min_count as "--min-count K"
}

fn Options.binning(self) -> Binning? {
  Binning { edges: try @bins, min_count: @min_count?.value else 0 }
}

spec fn is_chosen(binning: Binning?, options: Options) -> Bool {
  chosen = binning else return options.bins is none
  options.bins == chosen.edges and chosen.min_count == (options.min_count?.value else 0)
}

type Files = List<cli.File> where it.size > 0
type Threshold = Rainfall where it >= 0.000001  // At 0, every window would be wet.

type Failure = bad_input(Text) | unreadable(Text)

// How many rows there are in all the files that have been read.
spec fn rows_read() -> Int {
  io.read_text.calls.sum(call => rows_below_header(call.result else ""))
}

fn load(files: [cli.File], codes: [Code]) -> Archive {
  // Each file is read in turn, and one that can't be read or understood stops the run.
  claim before io.read_text(path, _) {
    files.get(io.read_text.calls.size) is some(file) and path == file.path()
  }

  claim before loading.add_file(_, _, text, missing) {
    missing == codes and last io.read_text returned contents and contents == text
  }

  claim if succeeds { io.read_text never failed and loading.add_file never failed }
  claim if succeeds {
    io.read_text.calls.size == files.size and result.row_count() == rows_read()
  }

  var archive = Archive()
  for at, file in files {
    invariant io.read_text.calls.size == at and archive.row_count() == rows_read()

    text = io.read_text(file.path()) catch e { fail Failure.unreadable("{e.unquoted()}") }
    loading.add_file(edit archive, file.text(), text, codes) catch BadInput { line, message } {
      fail Failure.bad_input("{file.text()}:{line}: {message}")
    }
  }

  if archive.forecasts.is_empty() { fail Failure.bad_input("the files have no forecasts") }
  archive
}

fn stop(exit_code: u8, message: Str) -> u8 {
  io.report(exit_code, "brier: {system.unquoted_line(message)}")
}

fn print_report(archive: Archive, threshold: Amount, binning: Binning?) {
  claim before report.text(results, shown_threshold, stations) {
    verify.are_results_of(results, verify.cases_of(archive, threshold), binning)
      and verify.scores_only_measured(results, archive)
      and verify.are_without_gauge(stations, archive)
      and shown_threshold == threshold
  }

  claim if succeeds {
    any report.text returned text { io.printed() == text.bytes }
  }

  results = verify.by_lead(archive, threshold, binning)
  text = report.text(results, threshold, verify.stations_without_gauge(archive))
  io.with_stdout(add => add(text))
}

fn main() -> u8 {
  // Apart from its help, it prints just one report, for the files and the options that were given.
  claim never uses Stdout except [print_report, cli.read, cli.report]
  claim print_report.calls.size <= 1
  claim before print_report(archive, threshold, binning) {
    any cli.read<Options>(_, _, _, _, _) returned options {
      threshold == options.threshold
        and is_chosen(binning, options)
        and any load(files, codes) returned loaded {
          identical(files, options.files)
            and codes == options.missing
            and identical(loaded, archive)
        }
    }
  }

  claim if result == 0 { print_report returned _ or cli.read<Options> failed _ }

  options = cli.read<Options>("brier", reject_repeats: true) catch e { return cli.report(e) }
  archive = load(options.files, options.missing) catch failure {
    return match failure {
      :bad_input(message) => stop(1, message)
      :unreadable(message) => stop(2, message)
    }
  }

  print_report(archive, options.threshold, options.binning()) catch e {
    return stop(3, "the report is incomplete: {e}")
  }

  0
}
