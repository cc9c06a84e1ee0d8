// What a gauge's readings say of a window, in the terms that claims use, and the rules that follow
// from it. None of this is run.
part of gauge

// Says that some run of measured readings fits from `start` to `end` exactly, each starting where
// the one before it ends, and that their amounts add up to `total` units.
pub spec fn has_run(readings: [Reading], start: Moment, end: Moment, total: Int) -> Bool {
  decreases end.micros() - start.micros()

  if end <= start { return end == start and total == 0 }
  any last in readings {
    last.period.end == end
      and last.amount is some(amount)
      and has_run(readings, start, last.period.start, total - amount.units)
  }
}

// Says that a reading which has an amount, and lies wholly inside the window, includes this
// instant.
pub spec fn is_measured(readings: [Reading], window: Period, instant: Moment) -> Bool {
  any reading in readings {
    reading.amount is not none
      and window.start <= reading.period.start <= instant < reading.period.end <= window.end
  }
}

pub spec fn is_fully_measured(readings: [Reading], window: Period) -> Bool {
  every instant: Moment {
    if window.start <= instant < window.end { is_measured(readings, window, instant) }
  }
}

// Says that every instant of the window is in some reading, even a missing one.
pub spec fn is_listed(readings: [Reading], window: Period) -> Bool {
  every instant: Moment {
    if window.start <= instant < window.end {
      any reading in readings { reading.period.start <= instant < reading.period.end }
    }
  }
}

// Says that a reading which is marked as missing shares some time with the window.
pub spec fn has_outage(readings: [Reading], window: Period) -> Bool {
  any reading in readings {
    reading.amount is none
      and max(reading.period.start, window.start) < min(reading.period.end, window.end)
  }
}

// Some readings, for a claim to choose from all such. A plain list would have a limit on its size.
pub spec data Choice { readings: List<Reading> }

// Says that the chosen readings are among the others, that each is measured and lies wholly inside
// the window, and that no two share any time. So none is chosen twice.
pub spec fn lie_apart(chosen: Choice, readings: [Reading], window: Period) -> Bool {
  (every reading in chosen.readings {
    readings.has(reading)
      and reading.amount is not none
      and window.start <= reading.period.start
      and reading.period.end <= window.end
  })
    and every j in 0..chosen.readings.size {
      every i in 0..j {
        chosen.readings[i].period.end <= chosen.readings[j].period.start
          or chosen.readings[j].period.end <= chosen.readings[i].period.start
      }
    }
}

pub spec fn rain_in(chosen: Choice) -> Int {
  chosen.readings.sum(reading => reading.amount?.units else 0)
}

// Says that readings inside the window, with no time counted twice, measured enough to be rain.
pub spec fn has_rain_inside(readings: [Reading], window: Period, threshold: Amount) -> Bool {
  any chosen: Choice {
    lie_apart(chosen, readings, window) and rain_in(chosen) >= threshold.units
  }
}

// What some readings say of a window, which is wet if its total is at least the threshold. If no
// run fits it, the reason is the first that applies of gap, missing and overhang.
pub spec fn outcome_of(readings: [Reading], window: Period, threshold: Amount) -> Outcome {
  has_wet_run = any total: i128 {
    total >= threshold.units and has_run(readings, window.start, window.end, total)
  }

  has_dry_run = any total: i128 {
    total < threshold.units and has_run(readings, window.start, window.end, total)
  }

  if has_wet_run and has_dry_run { return :excluded(:conflict) }
  if has_wet_run { return :wet }
  if has_dry_run and has_rain_inside(readings, window, threshold) { return :excluded(:conflict) }
  if has_dry_run { return :dry }
  if not is_listed(readings, window) { return :excluded(:gap) }
  if has_outage(readings, window) { :excluded(:missing) } else { :excluded(:overhang) }
}

pub proof fn scored_was_measured(readings: [Reading], window: Period, threshold: Amount) {
  claim if outcome_of(readings, window, threshold) is :wet | :dry {
    is_fully_measured(readings, window)
  }

  prove every total: i128 {
    every instant: Moment {
      if has_run(readings, window.start, window.end, total)
          and window.start <= instant < window.end {
        is_measured(readings, window, instant)
      }
    }
  } by {
    run_has_no_hole(readings, window, window.end, total, instant)
  }
}

// The order of the readings makes no difference, and nor does repeating one.
pub proof fn order_is_ignored(a: [Reading], b: [Reading], window: Period, threshold: Amount) {
  require have_same_members(a, b)
  claim outcome_of(a, window, threshold) == outcome_of(b, window, threshold)

  prove every total: i128 {
    has_run(a, window.start, window.end, total) == has_run(b, window.start, window.end, total)
  } by {
    run_carries_over(a, b, window.start, window.end, total)

    // And back again.
    run_carries_over(b, a, window.start, window.end, total)
  }
}

pub spec fn have_same_members(a: [Reading], b: [Reading]) -> Bool {
  (every reading in a { b.has(reading) }) and (every reading in b { a.has(reading) })
}

// With no readings at all, every window is a gap.
pub proof fn no_readings_is_a_gap(window: Period, threshold: Amount) {
  claim outcome_of([], window, threshold) is :excluded(:gap)
}

// More readings never hide an outage. They can only let its window be scored, or show a conflict.
pub proof fn outage_stays_missing(before: Gauge, after: Gauge, window: Period, threshold: Amount) {
  require every reading in before.readings { after.readings.has(reading) }

  claim if before.outcome(window, threshold) is :excluded(:missing) {
    after.outcome(window, threshold) is not :excluded(:gap | :overhang)
  }
}

// The gauge never calls a morning wet and its whole day dry.
pub proof fn wet_is_never_inside_dry(
  gauge: Gauge,
  inner: Period,
  outer: Period,
  threshold: Amount,
) {
  require outer.start <= inner.start, inner.end <= outer.end

  claim if gauge.outcome(inner, threshold) is :wet { gauge.outcome(outer, threshold) is not :dry }

  prove every total: i128 {
    if total >= threshold.units and has_run(gauge.readings, inner.start, inner.end, total) {
      has_rain_inside(gauge.readings, outer, threshold)
    }
  } by {
    run_lies_apart(gauge.readings, outer, inner.start, inner.end, total)
  }
}
