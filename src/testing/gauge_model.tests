// A slow, plain model of what a gauge's readings say of a window. It calls none of the real code.
import ../gauge { Exclusion, Outcome }

// A small world, in which readings often touch and overlap.
type Hour = Int where 0 <= it <= 4
type Length = Int where 1 <= it <= 3
pub type Rain = Int where 0 <= it <= 2
pub data ModelReading { start: Hour, length: Length, rain: Rain? }

pub fn ModelReading.end(self) -> Int { @start + @length }

// Lists the total of every way to fill the hours with measured readings, end to end.
fn run_totals(readings: [ModelReading], start: Int, end: Int) -> List<Int> {
  if start >= end {
    return if start == end { [0] } else { [] }
  }

  var totals = List<Int>()
  for reading in readings {
    if reading.start == start and reading.rain is some(rain) {
      for rest in run_totals(readings, reading.end(), end) { totals.push_unique(rain + rest) }
    }
  }

  totals
}

// Lists the total of every set of measured readings within the hours, of which no two share an
// hour.
fn totals_inside(readings: [ModelReading], start: Int, end: Int) -> List<Int> {
  if start == end { return [0] }

  // Either none of the set starts in the first hour, or just one does.
  var totals = totals_inside(readings, start + 1, end)
  for reading in readings {
    if reading.start == start and reading.end() <= end and reading.rain is some(rain) {
      for rest in totals_inside(readings, reading.end(), end) { totals.push_unique(rain + rest) }
    }
  }

  totals
}

fn misfit(readings: [ModelReading], start: Int, end: Int) -> Exclusion {
  var reason = Exclusion.overhang
  for hour in start..end {
    during = readings.filter(reading => reading.start <= hour < reading.end())
    if during.is_empty() { return :gap }
    if during.any(reading => reading.rain is none) { reason = :missing }
  }

  reason
}

pub fn outcome(readings: [ModelReading], start: Int, end: Int, threshold: Int) -> Outcome {
  totals = run_totals(readings, start, end)
  if totals.is_empty() { return :excluded(misfit(readings, start, end)) }
  if totals.all(total => total >= threshold) { return :wet }
  if totals.any(total => total >= threshold) { return :excluded(:conflict) }
  if totals_inside(readings, start, end).any(total => total >= threshold) {
    :excluded(:conflict)
  } else {
    :dry
  }
}
