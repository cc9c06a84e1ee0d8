// Decides from one gauge's readings whether it rained in a window.
import ./periods { Coverage, Period }

// Rainfall, in whichever unit the user's files and threshold share.
pub type Amount = Decimal(6) where it >= 0

// What fell during a period. The amount is none if the observation is missing.
pub data Reading { period: Period, amount: Amount? }

pub type Gauge {
  pub readonly readings: List<Reading>,
  listed: Coverage,  // by any reading, even a missing one
  measured: Coverage,
}

pub fn Gauge.new(take readings: List<Reading>) -> Gauge {
  readings.sort_by(reading => reading.period.start)
  listed = Coverage(readings.map(reading => reading.period))
  measured = Coverage(readings.filter_map(reading => reading.amount.map(_ => reading.period)))
  Gauge { readings, listed, measured }
}

// The least and the most that any run of readings adds up to, in an Amount's units. They differ
// only if overlapping readings disagree.
data Totals { least: i128, most: i128 }

// Adds up the runs of measured readings that fit the window exactly, each reading starting where
// the one before it ends. Returns none if there's no such run.
fn Gauge.totals(self, window: Period) -> Totals? {
  first = @readings.partition_point(reading => reading.period.start < window.start)

  // The totals from the window's start to each time at which a run ends.
  var reached = Map<Moment, Totals>()
  reached[window.start] = Totals { least: 0, most: 0 }
  for reading in @readings[first..] {
    if reading.period.start >= window.end { break }
    amount = reading.amount else continue
    before = reached.get(reading.period.start) else continue
    var after = Totals { least: before.least + amount.units, most: before.most + amount.units }
    if reached.get(reading.period.end) is some(other) {
      after = Totals { least: min(after.least, other.least), most: max(after.most, other.most) }
    }

    reached[reading.period.end] = after
  }

  reached.get(window.end)
}

// Why a forecast can't be scored.
pub table Exclusion | meaning: Str {
  gap               | "no reading is listed for some or all of the window"
  missing           | "a reading in the window is marked as missing"
  overhang          | "the readings span the window, but no run of them fits it exactly"
  conflict          | "overlapping readings disagree on whether it rained"
}

// Explains why no run of measured readings fits the window.
fn Gauge.misfit(self, window: Period) -> Exclusion {
  if not @listed.covers(window) { return :gap }
  if not @measured.covers(window) { return :missing }
  :overhang
}

pub type Outcome = wet | dry | excluded(Exclusion)

// A window is wet if its total is at least the threshold.
pub fn Gauge.outcome(self, window: Period, threshold: Amount) -> Outcome {
  totals = @totals(window) else return :excluded(@misfit(window))
  if totals.least >= threshold.units {
    :wet
  } else if totals.most < threshold.units {
    :dry
  } else {
    :excluded(:conflict)
  }
}
