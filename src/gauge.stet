// Decides from one gauge's readings whether it rained in a window. The rules that it follows are
// in specs/gauge.stet.
part specs/gauge, proofs/gauge

import ./periods { Coverage, Period }

// Rainfall, in whichever unit the user's files and threshold share.
pub type Rainfall = Decimal(6)
pub type Amount = Rainfall where it >= 0

// What fell during a period. The amount is none if the observation is missing.
pub data Reading { period: Period, amount: Amount? }

// Why a forecast can't be scored.
pub table Exclusion | meaning: Str {
  gap               | "no reading is listed for some or all of the window"
  missing           | "a reading in the window is marked as missing"
  overhang          | "the readings span the window, but no run of them fits it exactly"
  conflict          | "overlapping readings disagree on whether it rained"
}

pub type Outcome = wet | dry | excluded(Exclusion)

pub type Gauge {
  pub readonly readings: List<Reading>,
  listed: Coverage,          // by any reading, even a missing one
  outages: Coverage,         // by the readings that are marked as missing
  rain_before: List<i128>?,  // running totals, or none if any readings overlap
}
  claim if @rain_before is some(totals) { are_running_totals(totals, @readings) }
  claim every j in 0..@readings.size {
    every i in 0..j { @readings[i].period.start <= @readings[j].period.start }
  }
  claim every instant: Moment {
    periods.includes(@listed.stretches, instant)
      == any reading in @readings { reading.period.start <= instant < reading.period.end }
  }
  claim every instant: Moment {
    periods.includes(@outages.stretches, instant) == any reading in @readings {
      reading.amount is none and reading.period.start <= instant < reading.period.end
    }
  }

pub fn Gauge.new(take readings: List<Reading>) -> Gauge {
  claim have_same_members(result.readings, old readings)

  readings.sort_by(reading => reading.period.start)
  readings.dedup()  // A repeated row mustn't count as an overlap.
  listed = Coverage(readings.map(reading => reading.period))
  missing = readings.filter(reading => reading.amount is none)
  outages = Coverage(missing.map(reading => reading.period))
  rain_before = running_totals(readings)
  Gauge { readings, listed, outages, rain_before }
}

// What was measured before each position, and then in all, in an Amount's units. Returns none if a
// reading starts before the last has ended.
fn running_totals(readings: [Reading]) -> List<i128>? {
  claim if result is some(totals) { are_running_totals(totals, readings) }

  var totals: List<i128> = [0]
  for at, reading in readings {
    if at > 0 and reading.period.start < readings[at - 1].period.end { return none }
    totals.push(totals[at] + (reading.amount?.units else 0))
  }

  totals
}

pub fn Gauge.outcome(self, window: Period, threshold: Amount) -> Outcome {
  claim result == outcome_of(@readings, window, threshold)

  // No instant of a scored window went unmeasured.
  claim if result is :wet | :dry { is_fully_measured(@readings, window) }

  // Rain that was measured inside a window never passes for dry weather.
  claim if result is :dry { not has_rain_inside(@readings, window, threshold) }

  proof scored_was_measured(@readings, window, threshold)
  if @rain_before is some(rain_before) {
    total = @sole_total(rain_before, window) else return :excluded(@misfit(window))
    return if total >= threshold.units { :wet } else { :dry }
  }

  totals = @totals(window) else return :excluded(@misfit(window))
  if totals.least >= threshold.units {
    :wet
  } else if totals.most < threshold.units and @most_inside(window) < threshold.units {
    :dry
  } else {
    :excluded(:conflict)
  }
}

// Explains why no run of measured readings fits the window.
fn Gauge.misfit(self, window: Period) -> Exclusion {
  if not @listed.covers(window) { return :gap }
  if @outages.overlaps(window) { return :missing }
  :overhang
}

// Where no readings overlap, at most one run fits a window, and it has all the rain that's inside.
// Returns its total, in a time that doesn't depend on its length, or none if there's no such run.
fn Gauge.sole_total(self, rain_before: [i128], window: Period) -> i128? {
  proved require are_running_totals(rain_before, @readings)
  claim every total: i128 {
    if has_run(@readings, window.start, window.end, total) { result == total }
  }

  claim if result is some(total) {
    has_run(@readings, window.start, window.end, total) and every chosen: Choice {
      if lie_apart(chosen, @readings, window) { rain_in(chosen) <= total }
    }
  }

  (first, after_last) = @positions(window)
  proof every_run_is_the_same(@readings, rain_before, window, first, after_last)
  fits = first < after_last
    and @readings[first].period.start == window.start
    and @readings[after_last - 1].period.end == window.end
    and @listed.covers(window)
    and not @outages.overlaps(window)
  if not fits { return none }

  proof difference_is_a_run(@readings, rain_before, window, first, after_last - 1)
  proof difference_is_the_most(@readings, rain_before, window, first, after_last)
  rain_before[after_last] - rain_before[first]
}

// The least and the most that any run of readings adds up to, in an Amount's units. They differ
// only if overlapping readings disagree.
data Totals { least: i128, most: i128 }

// Adds up the runs that fit the window. Returns none if there's no such run.
fn Gauge.totals(self, window: Period) -> Totals? {
  claim if result is some(totals) { are_reached(@readings, window.start, window.end, totals) }
  claim every total: i128 {
    if has_run(@readings, window.start, window.end, total) {
      result is some(totals) and totals.least <= total <= totals.most
    }
  }

  starting_inside = @starting_inside(window)

  // The totals from the window's start to each time at which a run ends.
  var reached = Map<Moment, Totals>()
  reached[window.start] = Totals { least: 0, most: 0 }
  for at, reading in starting_inside {
    invariant reached.get(window.start) == Totals { least: 0, most: 0 }
    invariant every end, totals in reached { are_reached(@readings, window.start, end, totals) }
    invariant every done in starting_inside[..at] { is_added(reached, done) }

    extend_runs(edit reached, reading)
  }

  prove every total: i128 {
    if has_run(@readings, window.start, window.end, total) {
      reached.get(window.end) is some(totals) and totals.least <= total <= totals.most
    }
  } by {
    no_run_is_missed(@readings, reached, window, window.end, total)
  }

  reached.get(window.end)
}

// Adds a measured reading to the runs that end where it starts.
fn extend_runs(edit reached: Map<Moment, Totals>, reading: Reading) {
  amount = reading.amount else return
  before = reached.get(reading.period.start) else return
  var after = Totals { least: before.least + amount.units, most: before.most + amount.units }
  if reached.get(reading.period.end) is some(other) {
    after = Totals { least: min(after.least, other.least), most: max(after.most, other.most) }
  }

  reached[reading.period.end] = after
}

// The most that readings inside the window add up to, in an Amount's units, with no time counted
// twice. They needn't fit the window, or touch each other.
fn Gauge.most_inside(self, window: Period) -> i128 {
  claim is_most_inside(result, @readings, window)

  readings = @starting_inside(window)

  // The answer for the readings from each position on.
  var most_from = List.filled(readings.size + 1, i128(0))
  proof most_of_none_is_zero(window)
  for at, reading in reverse readings {
    invariant every from in at..=readings.size {
      is_most_inside(most_from[from], readings[from..], window)
    }

    var most = most_from[at + 1]
    proof first_adds_nothing(readings[at..], window, most)

    // Most readings in a dry window are 0, and aren't worth a search.
    if reading.amount is some(amount) and amount > 0 and reading.period.end <= window.end {
      next = readings.partition_point(later => later.period.start < reading.period.end)
      proof first_is_in_or_out(readings[at..], readings[next..], window, most, most_from[next])
      most = max(most, most_from[next] + amount.units)
    }

    most_from[at] = most
  }

  proof outside_adds_nothing(readings, @readings, window, most_from[0])
  most_from[0]
}

// The position of the first reading that starts inside the window, and the one after the last.
fn Gauge.positions(self, window: Period) -> (Int, Int) {
  first = @readings.partition_point(reading => reading.period.start < window.start)
  after_last = @readings.partition_point(reading => reading.period.start < window.end)
  (first, after_last)
}

fn Gauge.starting_inside(self, window: Period) -> [Reading] {
  (first, after_last) = @positions(window)
  @readings[first..after_last]
}
