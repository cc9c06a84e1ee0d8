// Decides from one gauge's readings whether it rained in a window. The rules that it follows are
// in specs/gauge.stet.
part specs/gauge, proofs/gauge

import ./periods { Coverage, Period }

// Rainfall, in whichever unit the user's files and threshold share.
pub type Rainfall = Decimal(6)
pub type Amount = Rainfall where it >= 0

// What fell during a period. The amount is none if the observation is missing.
pub data Reading { period: Period, amount: Amount? }

// Why a forecast can't be scored.
pub table Exclusion | meaning: Str {
  gap               | "no reading is listed for some or all of the window"
  missing           | "a reading in the window is marked as missing"
  overhang          | "the readings span the window, but no run of them fits it exactly"
  conflict          | "overlapping readings disagree on whether it rained"
}

pub type Outcome = wet | dry | excluded(Exclusion)

pub type Gauge {
  pub readonly readings: List<Reading>,
  listed: Coverage,         // by any reading, even a missing one
  outages: Coverage,        // by the readings that are marked as missing
  has_overlaps: Bool,       // whether any two readings share some time
  rain_before: List<i128>,  // running sums, which are only kept if it has no overlaps
}
  claim if not @has_overlaps { are_running_sums(@rain_before, @readings) }
  claim every j in 0..@readings.size {
    every i in 0..j { @readings[i].period.start <= @readings[j].period.start }
  }
  claim every instant: Moment {
    periods.includes(@listed.stretches, instant)
      == any reading in @readings { reading.period.start <= instant < reading.period.end }
  }
  claim every instant: Moment {
    periods.includes(@outages.stretches, instant) == any reading in @readings {
      reading.amount is none and reading.period.start <= instant < reading.period.end
    }
  }

pub fn Gauge.new(take readings: List<Reading>) -> Gauge {
  claim have_same_members(result.readings, old readings)

  readings.sort_by(reading => reading.period.start)
  readings.dedup()  // A repeated row mustn't count as an overlap.
  listed = Coverage(readings.map(reading => reading.period))
  missing = readings.filter(reading => reading.amount is none)
  outages = Coverage(missing.map(reading => reading.period))
  has_overlaps = any_overlap(readings)
  rain_before = if has_overlaps { [] } else { running_sums(readings) }
  Gauge { readings, listed, outages, has_overlaps, rain_before }
}

// Says whether any reading starts before the one ahead of it in the list has ended.
fn any_overlap(readings: [Reading]) -> Bool {
  claim result or are_in_sequence(readings)

  any at in 1..readings.size { readings[at].period.start < readings[at - 1].period.end }
}

// What was measured before each position, and then in all, in an Amount's units.
fn running_sums(readings: [Reading]) -> List<i128> {
  proved require are_in_sequence(readings)
  claim are_running_sums(result, readings)

  var sums: List<i128> = [0]
  sums.reserve(readings.size)
  for at, reading in readings { sums.push(sums[at] + (reading.amount?.units else 0)) }
  sums
}

// The least and the most that any run of readings adds up to, in an Amount's units. They differ
// only if overlapping readings disagree.
data Extremes { least: i128, most: i128 }

pub fn Gauge.outcome(self, window: Period, threshold: Amount) -> Outcome {
  claim result == outcome_of(@readings, window, threshold)

  // No instant of a scored window went unmeasured.
  claim if result is :wet | :dry { is_fully_measured(@readings, window) }

  // Rain that was measured inside a window never passes for dry weather.
  claim if result is :dry { not has_rain_inside(@readings, window, threshold) }

  proof scored_was_measured(@readings, window, threshold)
  runs = (if @has_overlaps { @search_runs(window) } else { @sole_run(window) })
    else return :excluded(@misfit(window))
  if runs.least >= threshold.units { return :wet }

  // Only readings that overlap a run can show more rain than it has.
  is_contradicted =
    @has_overlaps and (runs.most >= threshold.units or @most_inside(window) >= threshold.units)
  if is_contradicted { :excluded(:conflict) } else { :dry }
}

// Explains why no run of measured readings fits the window.
fn Gauge.misfit(self, window: Period) -> Exclusion {
  if not @listed.covers(window) { return :gap }
  if @outages.overlaps(window) { return :missing }
  :overhang
}

// Where no readings overlap, at most one run fits a window, and it has all the rain that's inside.
// Adds it up in a time that doesn't depend on its length. Returns none if there's no such run.
fn Gauge.sole_run(self, window: Period) -> Extremes? {
  proved require not @has_overlaps
  claim every total: i128 {
    if has_run(@readings, window.start, window.end, total) { result?.least == total }
  }

  claim if result is some(run) {
    run.least == run.most
      and has_run(@readings, window.start, window.end, run.least)
      and every chosen: Choice {
        if lie_apart(chosen, @readings, window) { rain_in(chosen) <= run.least }
      }
  }

  (first, after_last) = @positions(window)
  proof every_run_is_the_same(@readings, @rain_before, window, first, after_last)
  fits = first < after_last
    and @readings[first].period.start == window.start
    and @readings[after_last - 1].period.end == window.end
    and @listed.covers(window)
    and not @outages.overlaps(window)
  if not fits { return none }

  proof difference_is_a_run(@readings, @rain_before, window, first, after_last - 1)
  proof difference_is_the_most(@readings, @rain_before, window, first, after_last)
  total = @rain_before[after_last] - @rain_before[first]
  Extremes { least: total, most: total }
}

// Adds up every run that fits the window, reading by reading. Returns none if there's no such run.
fn Gauge.search_runs(self, window: Period) -> Extremes? {
  claim if result is some(extremes) { are_reached(@readings, window.start, window.end, extremes) }
  claim every total: i128 {
    if has_run(@readings, window.start, window.end, total) {
      result is some(extremes) and extremes.least <= total <= extremes.most
    }
  }

  starting_inside = @starting_inside(window)

  // The extremes of the runs from the window's start to each time at which one ends.
  var reached = Map<Moment, Extremes>()
  reached[window.start] = Extremes { least: 0, most: 0 }
  for at, reading in starting_inside {
    invariant reached.get(window.start) == Extremes { least: 0, most: 0 }
    invariant every end, extremes in reached { are_reached(@readings, window.start, end, extremes) }
    invariant every done in starting_inside[..at] { is_added(reached, done) }

    extend_runs(edit reached, reading)
  }

  prove every total: i128 {
    if has_run(@readings, window.start, window.end, total) {
      reached.get(window.end) is some(extremes) and extremes.least <= total <= extremes.most
    }
  } by {
    no_run_is_missed(@readings, reached, window, window.end, total)
  }

  reached.get(window.end)
}

// Adds a measured reading to the runs that end where it starts.
fn extend_runs(edit reached: Map<Moment, Extremes>, reading: Reading) {
  amount = reading.amount else return
  before = reached.get(reading.period.start) else return
  var after = Extremes { least: before.least + amount.units, most: before.most + amount.units }
  if reached.get(reading.period.end) is some(other) {
    after = Extremes { least: min(after.least, other.least), most: max(after.most, other.most) }
  }

  reached[reading.period.end] = after
}

// The most that readings inside the window add up to, in an Amount's units, with no time counted
// twice. They needn't fit the window, or touch each other.
fn Gauge.most_inside(self, window: Period) -> i128 {
  claim is_most_inside(result, @readings, window)

  readings = @starting_inside(window)

  // The answer for the readings from each position on.
  var most_from = List.filled(readings.size + 1, i128(0))
  proof most_of_none_is_zero(window)
  for at, reading in reverse readings {
    invariant every from in at..=readings.size {
      is_most_inside(most_from[from], readings[from..], window)
    }

    var most = most_from[at + 1]
    proof first_adds_nothing(readings[at..], window, most)

    // Most readings in a dry window are 0, and aren't worth a search.
    if reading.amount is some(amount) and amount > 0 and reading.period.end <= window.end {
      next = readings.partition_point(later => later.period.start < reading.period.end)
      proof first_is_in_or_out(readings[at..], readings[next..], window, most, most_from[next])
      most = max(most, most_from[next] + amount.units)
    }

    most_from[at] = most
  }

  proof outside_adds_nothing(readings, @readings, window, most_from[0])
  most_from[0]
}

// The position of the first reading that starts inside the window, and the one after the last.
fn Gauge.positions(self, window: Period) -> (Int, Int) {
  first = @readings.partition_point(reading => reading.period.start < window.start)
  after_last = @readings.partition_point(reading => reading.period.start < window.end)
  (first, after_last)
}

fn Gauge.starting_inside(self, window: Period) -> [Reading] {
  (first, after_last) = @positions(window)
  @readings[first..after_last]
}
