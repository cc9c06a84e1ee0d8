// The lemmas behind the gauge's claims. Each follows a run backward from its last reading.
part of gauge

spec fn are_reached(readings: [Reading], start: Moment, end: Moment, totals: Totals) -> Bool {
  start <= end
    and has_run(readings, start, end, totals.least)
    and has_run(readings, start, end, totals.most)
}

// Says that the totals at this reading's end take in the runs that it extends.
spec fn is_added(reached: Map<Moment, Totals>, reading: Reading) -> Bool {
  amount = reading.amount else return true
  before = reached.get(reading.period.start) else return true
  reached.get(reading.period.end) is some(after)
    and after.least <= before.least + amount.units
    and after.most >= before.most + amount.units
}

proof fn no_run_is_missed(
  readings: [Reading],
  reached: Map<Moment, Totals>,
  window: Period,
  end: Moment,
  total: Int,
) {
  require reached.get(window.start) == Totals { least: 0, most: 0 }
  require every reading in readings {
    if window.start <= reading.period.start < window.end { is_added(reached, reading) }
  }

  require end <= window.end, has_run(readings, window.start, end, total)
  claim reached.get(end) is some(totals) and totals.least <= total <= totals.most
  decreases end.micros() - window.start.micros()

  if end > window.start {
    last = readings.first_where(
      last => last.period.end == end
        and last.amount is some(amount)
        and has_run(readings, window.start, last.period.start, total - amount.units)
    )
    if last is some(reading) and reading.amount is some(amount) {
      no_run_is_missed(readings, reached, window, reading.period.start, total - amount.units)
    }
  }
}

proof fn run_has_no_hole(
  readings: [Reading],
  window: Period,
  end: Moment,
  total: Int,
  instant: Moment,
) {
  require window.start <= instant < end <= window.end, has_run(readings, window.start, end, total)
  claim is_measured(readings, window, instant)
  decreases end.micros() - window.start.micros()

  last = readings.first_where(
    last => last.period.end == end
      and last.amount is some(amount)
      and has_run(readings, window.start, last.period.start, total - amount.units)
  )
  if last is some(reading) and reading.amount is some(amount) and instant < reading.period.start {
    run_has_no_hole(readings, window, reading.period.start, total - amount.units, instant)
  }
}

proof fn run_carries_over(from: [Reading], to: [Reading], start: Moment, end: Moment, total: Int) {
  require every reading in from { to.has(reading) }
  claim if has_run(from, start, end, total) { has_run(to, start, end, total) }
  decreases end.micros() - start.micros()

  last = from.first_where(
    last => last.period.end == end
      and last.amount is some(amount)
      and has_run(from, start, last.period.start, total - amount.units)
  )
  if start < end and last is some(reading) and reading.amount is some(amount) {
    run_carries_over(from, to, start, reading.period.start, total - amount.units)
  }
}
