// Decides from one gauge's readings whether it rained in a window.
part proofs/gauge

import ./periods { Coverage, Period }

// Rainfall, in whichever unit the user's files and threshold share.
pub type Rainfall = Decimal(6)
pub type Amount = Rainfall where it >= 0

// What fell during a period. The amount is none if the observation is missing.
pub data Reading { period: Period, amount: Amount? }

pub type Gauge {
  pub readonly readings: List<Reading>,
  listed: Coverage,          // by any reading, even a missing one
  outages: Coverage,         // by the readings that are marked as missing
  rain_before: List<i128>?,  // running totals, or none if any readings overlap
}
  claim if @rain_before is some(totals) { are_running_totals(totals, @readings) }
  claim every j in 0..@readings.size {
    every i in 0..j { @readings[i].period.start <= @readings[j].period.start }
  }
  claim every instant: Moment {
    periods.includes(@listed.stretches, instant)
      == any reading in @readings { reading.period.start <= instant < reading.period.end }
  }
  claim every instant: Moment {
    periods.includes(@outages.stretches, instant) == any reading in @readings {
      reading.amount is none and reading.period.start <= instant < reading.period.end
    }
  }

pub fn Gauge.new(take readings: List<Reading>) -> Gauge {
  claim have_same_members(result.readings, old readings)

  readings.sort_by(reading => reading.period.start)
  readings.dedup()  // A repeated row mustn't count as an overlap.
  listed = Coverage(readings.map(reading => reading.period))
  missing = readings.filter(reading => reading.amount is none)
  outages = Coverage(missing.map(reading => reading.period))
  rain_before = running_totals(readings)
  Gauge { readings, listed, outages, rain_before }
}

// What was measured before each position, and then in all, in an Amount's units. Returns none if a
// reading starts before the last has ended.
fn running_totals(readings: [Reading]) -> List<i128>? {
  claim if result is some(totals) { are_running_totals(totals, readings) }

  var totals: List<i128> = [0]
  for at, reading in readings {
    if at > 0 and reading.period.start < readings[at - 1].period.end { return none }
    totals.push(totals[at] + (reading.amount?.units else 0))
  }

  totals
}

// The position of the first reading that starts inside the window, and the one after the last.
fn Gauge.positions(self, window: Period) -> (Int, Int) {
  first = @readings.partition_point(reading => reading.period.start < window.start)
  after_last = @readings.partition_point(reading => reading.period.start < window.end)
  (first, after_last)
}

fn Gauge.starting_inside(self, window: Period) -> [Reading] {
  (first, after_last) = @positions(window)
  @readings[first..after_last]
}

// Says that some run of measured readings fits from `start` to `end` exactly, each starting where
// the one before it ends, and that their amounts add up to `total` units.
pub spec fn has_run(readings: [Reading], start: Moment, end: Moment, total: Int) -> Bool {
  decreases end.micros() - start.micros()

  if end <= start { return end == start and total == 0 }
  any last in readings {
    last.period.end == end
      and last.amount is some(amount)
      and has_run(readings, start, last.period.start, total - amount.units)
  }
}

// Where no readings overlap, at most one run fits a window, and it has all the rain that's inside.
// Returns its total, in a time that doesn't depend on its length, or none if there's no such run.
fn Gauge.sole_total(self, rain_before: [i128], window: Period) -> i128? {
  proved require are_running_totals(rain_before, @readings)
  claim every total: i128 {
    if has_run(@readings, window.start, window.end, total) { result == total }
  }

  claim if result is some(total) {
    has_run(@readings, window.start, window.end, total) and every chosen: Choice {
      if lie_apart(chosen, @readings, window) { rain_in(chosen) <= total }
    }
  }

  (first, after_last) = @positions(window)
  proof every_run_is_the_same(@readings, rain_before, window, first, after_last)
  fits = first < after_last
    and @readings[first].period.start == window.start
    and @readings[after_last - 1].period.end == window.end
    and @listed.covers(window)
    and not @outages.overlaps(window)
  if not fits { return none }

  proof difference_is_a_run(@readings, rain_before, window, first, after_last - 1)
  proof difference_is_the_most(@readings, rain_before, window, first, after_last)
  rain_before[after_last] - rain_before[first]
}

// The least and the most that any run of readings adds up to, in an Amount's units. They differ
// only if overlapping readings disagree.
data Totals { least: i128, most: i128 }

// Adds up the runs that fit the window. Returns none if there's no such run.
fn Gauge.totals(self, window: Period) -> Totals? {
  claim if result is some(totals) { are_reached(@readings, window.start, window.end, totals) }
  claim every total: i128 {
    if has_run(@readings, window.start, window.end, total) {
      result is some(totals) and totals.least <= total <= totals.most
    }
  }

  starting_inside = @starting_inside(window)

  // The totals from the window's start to each time at which a run ends.
  var reached = Map<Moment, Totals>()
  reached[window.start] = Totals { least: 0, most: 0 }
  for at, reading in starting_inside {
    invariant reached.get(window.start) == Totals { least: 0, most: 0 }
    invariant every end, totals in reached { are_reached(@readings, window.start, end, totals) }
    invariant every done in starting_inside[..at] { is_added(reached, done) }

    extend_runs(edit reached, reading)
  }

  prove every total: i128 {
    if has_run(@readings, window.start, window.end, total) {
      reached.get(window.end) is some(totals) and totals.least <= total <= totals.most
    }
  } by {
    no_run_is_missed(@readings, reached, window, window.end, total)
  }

  reached.get(window.end)
}

// Adds a measured reading to the runs that end where it starts.
fn extend_runs(edit reached: Map<Moment, Totals>, reading: Reading) {
  amount = reading.amount else return
  before = reached.get(reading.period.start) else return
  var after = Totals { least: before.least + amount.units, most: before.most + amount.units }
  if reached.get(reading.period.end) is some(other) {
    after = Totals { least: min(after.least, other.least), most: max(after.most, other.most) }
  }

  reached[reading.period.end] = after
}

// The most that readings inside the window add up to, in an Amount's units, with no time counted
// twice. They needn't fit the window, or touch each other.
fn Gauge.most_inside(self, window: Period) -> i128 {
  claim is_most_inside(result, @readings, window)

  readings = @starting_inside(window)

  // The answer for the readings from each position on.
  var most_from = List.filled(readings.size + 1, i128(0))
  proof most_of_none_is_zero(window)
  for at, reading in reverse readings {
    invariant every from in at..=readings.size {
      is_most_inside(most_from[from], readings[from..], window)
    }

    var most = most_from[at + 1]
    proof first_adds_nothing(readings[at..], window, most)

    // Most readings in a dry window are 0, and aren't worth a search.
    if reading.amount is some(amount) and amount > 0 and reading.period.end <= window.end {
      next = readings.partition_point(later => later.period.start < reading.period.end)
      proof first_is_in_or_out(readings[at..], readings[next..], window, most, most_from[next])
      most = max(most, most_from[next] + amount.units)
    }

    most_from[at] = most
  }

  proof outside_adds_nothing(readings, @readings, window, most_from[0])
  most_from[0]
}

// Why a forecast can't be scored.
pub table Exclusion | meaning: Str {
  gap               | "no reading is listed for some or all of the window"
  missing           | "a reading in the window is marked as missing"
  overhang          | "the readings span the window, but no run of them fits it exactly"
  conflict          | "overlapping readings disagree on whether it rained"
}

// Explains why no run of measured readings fits the window.
fn Gauge.misfit(self, window: Period) -> Exclusion {
  if not @listed.covers(window) { return :gap }
  if @outages.overlaps(window) { return :missing }
  :overhang
}

pub type Outcome = wet | dry | excluded(Exclusion)

// Says that a reading which has an amount, and lies wholly inside the window, includes this
// instant.
pub spec fn is_measured(readings: [Reading], window: Period, instant: Moment) -> Bool {
  any reading in readings {
    reading.amount is not none
      and window.start <= reading.period.start <= instant < reading.period.end <= window.end
  }
}

pub spec fn is_fully_measured(readings: [Reading], window: Period) -> Bool {
  every instant: Moment {
    if window.start <= instant < window.end { is_measured(readings, window, instant) }
  }
}

// Says that every instant of the window is in some reading, even a missing one.
pub spec fn is_listed(readings: [Reading], window: Period) -> Bool {
  every instant: Moment {
    if window.start <= instant < window.end {
      any reading in readings { reading.period.start <= instant < reading.period.end }
    }
  }
}

// Says that a reading which is marked as missing shares some time with the window.
pub spec fn has_outage(readings: [Reading], window: Period) -> Bool {
  any reading in readings {
    reading.amount is none
      and max(reading.period.start, window.start) < min(reading.period.end, window.end)
  }
}

// Some readings, for a claim to choose from all such. A plain list would have a limit on its size.
pub spec data Choice { readings: List<Reading> }

// Says that the chosen readings are among the others, that each is measured and lies wholly inside
// the window, and that no two share any time. So none is chosen twice.
pub spec fn lie_apart(chosen: Choice, readings: [Reading], window: Period) -> Bool {
  (every reading in chosen.readings {
    readings.has(reading)
      and reading.amount is not none
      and window.start <= reading.period.start
      and reading.period.end <= window.end
  })
    and every j in 0..chosen.readings.size {
      every i in 0..j {
        chosen.readings[i].period.end <= chosen.readings[j].period.start
          or chosen.readings[j].period.end <= chosen.readings[i].period.start
      }
    }
}

pub spec fn rain_in(chosen: Choice) -> Int {
  chosen.readings.sum(reading => reading.amount?.units else 0)
}

// Says that readings inside the window, with no time counted twice, measured enough to be rain.
pub spec fn has_rain_inside(readings: [Reading], window: Period, threshold: Amount) -> Bool {
  any chosen: Choice {
    lie_apart(chosen, readings, window) and rain_in(chosen) >= threshold.units
  }
}

// What some readings say of a window, which is wet if its total is at least the threshold. If no
// run fits it, the reason is the first that applies of gap, missing and overhang.
pub spec fn outcome_of(readings: [Reading], window: Period, threshold: Amount) -> Outcome {
  has_wet_run = any total: i128 {
    total >= threshold.units and has_run(readings, window.start, window.end, total)
  }

  has_dry_run = any total: i128 {
    total < threshold.units and has_run(readings, window.start, window.end, total)
  }

  if has_wet_run and has_dry_run { return :excluded(:conflict) }
  if has_wet_run { return :wet }
  if has_dry_run and has_rain_inside(readings, window, threshold) { return :excluded(:conflict) }
  if has_dry_run { return :dry }
  if not is_listed(readings, window) { return :excluded(:gap) }
  if has_outage(readings, window) { :excluded(:missing) } else { :excluded(:overhang) }
}

pub fn Gauge.outcome(self, window: Period, threshold: Amount) -> Outcome {
  claim result == outcome_of(@readings, window, threshold)

  // No instant of a scored window went unmeasured.
  claim if result is :wet | :dry { is_fully_measured(@readings, window) }

  // Rain that was measured inside a window never passes for dry weather.
  claim if result is :dry { not has_rain_inside(@readings, window, threshold) }

  proof scored_was_measured(@readings, window, threshold)
  if @rain_before is some(rain_before) {
    total = @sole_total(rain_before, window) else return :excluded(@misfit(window))
    return if total >= threshold.units { :wet } else { :dry }
  }

  totals = @totals(window) else return :excluded(@misfit(window))
  if totals.least >= threshold.units {
    :wet
  } else if totals.most < threshold.units and @most_inside(window) < threshold.units {
    :dry
  } else {
    :excluded(:conflict)
  }
}

pub proof fn scored_was_measured(readings: [Reading], window: Period, threshold: Amount) {
  claim if outcome_of(readings, window, threshold) is :wet | :dry {
    is_fully_measured(readings, window)
  }

  prove every total: i128 {
    every instant: Moment {
      if has_run(readings, window.start, window.end, total)
          and window.start <= instant < window.end {
        is_measured(readings, window, instant)
      }
    }
  } by {
    run_has_no_hole(readings, window, window.end, total, instant)
  }
}

// The order of the readings makes no difference, and nor does repeating one.
pub proof fn order_is_ignored(a: [Reading], b: [Reading], window: Period, threshold: Amount) {
  require have_same_members(a, b)
  claim outcome_of(a, window, threshold) == outcome_of(b, window, threshold)

  prove every total: i128 {
    has_run(a, window.start, window.end, total) == has_run(b, window.start, window.end, total)
  } by {
    run_carries_over(a, b, window.start, window.end, total)

    // And back again.
    run_carries_over(b, a, window.start, window.end, total)
  }
}

pub spec fn have_same_members(a: [Reading], b: [Reading]) -> Bool {
  (every reading in a { b.has(reading) }) and (every reading in b { a.has(reading) })
}

// With no readings at all, every window is a gap.
pub proof fn no_readings_is_a_gap(window: Period, threshold: Amount) {
  claim outcome_of([], window, threshold) is :excluded(:gap)
}

// More readings never hide an outage. They can only let its window be scored, or show a conflict.
pub proof fn outage_stays_missing(before: Gauge, after: Gauge, window: Period, threshold: Amount) {
  require every reading in before.readings { after.readings.has(reading) }

  claim if before.outcome(window, threshold) is :excluded(:missing) {
    after.outcome(window, threshold) is not :excluded(:gap | :overhang)
  }
}

// The gauge never calls a morning wet and its whole day dry.
pub proof fn wet_is_never_inside_dry(
  gauge: Gauge,
  inner: Period,
  outer: Period,
  threshold: Amount,
) {
  require outer.start <= inner.start, inner.end <= outer.end

  claim if gauge.outcome(inner, threshold) is :wet { gauge.outcome(outer, threshold) is not :dry }

  prove every total: i128 {
    if total >= threshold.units and has_run(gauge.readings, inner.start, inner.end, total) {
      has_rain_inside(gauge.readings, outer, threshold)
    }
  } by {
    run_lies_apart(gauge.readings, outer, inner.start, inner.end, total)
  }
}
