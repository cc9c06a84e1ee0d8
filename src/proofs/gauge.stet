// The lemmas behind the gauge's claims. Those about a run follow it backward from its last reading.
part of gauge

spec fn are_reached(readings: [Reading], start: Moment, end: Moment, extremes: Extremes) -> Bool {
  start <= end
    and has_run(readings, start, end, extremes.least)
    and has_run(readings, start, end, extremes.most)
}

// Says that the extremes at this reading's end take in the runs that it extends.
spec fn is_added(reached: Map<Moment, Extremes>, reading: Reading) -> Bool {
  amount = reading.amount else return true
  before = reached.get(reading.period.start) else return true
  reached.get(reading.period.end) is some(after)
    and after.least <= before.least + amount.units
    and after.most >= before.most + amount.units
}

proof fn no_run_is_missed(
  readings: [Reading],
  reached: Map<Moment, Extremes>,
  window: Period,
  end: Moment,
  total: Int,
) {
  require reached.get(window.start) == Extremes { least: 0, most: 0 }
  require every reading in readings {
    if window.start <= reading.period.start < window.end { is_added(reached, reading) }
  }

  require end <= window.end, has_run(readings, window.start, end, total)
  claim reached.get(end) is some(extremes) and extremes.least <= total <= extremes.most
  decreases end.micros() - window.start.micros()

  if end > window.start {
    last = readings.first_where(
      last => last.period.end == end
        and last.amount is some(amount)
        and has_run(readings, window.start, last.period.start, total - amount.units)
    )
    if last is some(reading) and reading.amount is some(amount) {
      no_run_is_missed(readings, reached, window, reading.period.start, total - amount.units)
    }
  }
}

proof fn run_has_no_hole(
  readings: [Reading],
  window: Period,
  end: Moment,
  total: Int,
  instant: Moment,
) {
  require window.start <= instant < end <= window.end, has_run(readings, window.start, end, total)
  claim is_measured(readings, window, instant)
  decreases end.micros() - window.start.micros()

  last = readings.first_where(
    last => last.period.end == end
      and last.amount is some(amount)
      and has_run(readings, window.start, last.period.start, total - amount.units)
  )
  if last is some(reading) and reading.amount is some(amount) and instant < reading.period.start {
    run_has_no_hole(readings, window, reading.period.start, total - amount.units, instant)
  }
}

proof fn run_carries_over(from: [Reading], to: [Reading], start: Moment, end: Moment, total: Int) {
  require every reading in from { to.has(reading) }
  claim if has_run(from, start, end, total) { has_run(to, start, end, total) }
  decreases end.micros() - start.micros()

  last = from.first_where(
    last => last.period.end == end
      and last.amount is some(amount)
      and has_run(from, start, last.period.start, total - amount.units)
  )
  if start < end and last is some(reading) and reading.amount is some(amount) {
    run_carries_over(from, to, start, reading.period.start, total - amount.units)
  }
}

spec fn Choice.plus(self, reading: Reading) -> Choice { Choice { readings: @readings + [reading] } }

// Says that some readings which lie apart inside the window add up to `most`, and none to more.
spec fn is_most_inside(most: Int, readings: [Reading], window: Period) -> Bool {
  (any chosen: Choice {
    lie_apart(chosen, readings, window) and rain_in(chosen) == most
  })
    and every chosen: Choice {
      if lie_apart(chosen, readings, window) { rain_in(chosen) <= most }
    }
}

proof fn most_of_none_is_zero(window: Period) {
  claim is_most_inside(0, [], window)

  nothing = Choice { readings: [] }
  prove lie_apart(nothing, [], window) and rain_in(nothing) == 0
}

// A set that has the first reading is that one, and a set of those that start after it has ended.
proof fn first_is_in_or_out(
  readings: [Reading],
  later: [Reading],
  window: Period,
  without_first: Int,
  of_later: Int,
) {
  require readings.size > 0, lie_apart(Choice { readings: [readings[0]] }, readings, window)
  require every reading in readings { readings[0].period.start <= reading.period.start }
  require every reading in later {
    readings.has(reading) and readings[0].period.end <= reading.period.start
  }

  require every reading in readings {
    if readings[0].period.end <= reading.period.start { later.has(reading) }
  }

  require is_most_inside(without_first, readings[1..], window)
  require is_most_inside(of_later, later, window)

  spec first = readings[0]
  spec with_first = of_later + (first.amount?.units else 0)
  claim is_most_inside(max(without_first, with_first), readings, window)

  prove every chosen: Choice {
    if lie_apart(chosen, readings, window) { rain_in(chosen) <= max(without_first, with_first) }
  } by {
    if chosen.readings.find(first) is some(at) {
      others = Choice { readings: chosen.readings.without(at) }
      prove lie_apart(others, later, window)
      prove rain_in(others) == rain_in(chosen) - (first.amount?.units else 0)
    } else {
      prove lie_apart(chosen, readings[1..], window)
    }
  }

  prove every chosen: Choice {
    if lie_apart(chosen, later, window) {
      lie_apart(chosen.plus(first), readings, window)
        and rain_in(chosen.plus(first)) == rain_in(chosen) + (first.amount?.units else 0)
    }
  }

  prove every chosen: Choice {
    if lie_apart(chosen, readings[1..], window) { lie_apart(chosen, readings, window) }
  }
}

proof fn first_adds_nothing(readings: [Reading], window: Period, most: Int) {
  require readings.size > 0, is_most_inside(most, readings[1..], window)

  spec first = readings[0]
  spec is_useless = (first.amount?.units else 0) == 0 or first.period.end > window.end
  claim if is_useless { is_most_inside(most, readings, window) }

  prove every chosen: Choice {
    if is_useless and lie_apart(chosen, readings, window) { rain_in(chosen) <= most }
  } by {
    if chosen.readings.find(first) is some(at) {
      others = Choice { readings: chosen.readings.without(at) }
      prove lie_apart(others, readings[1..], window)
      prove rain_in(others) == rain_in(chosen)
    } else {
      prove lie_apart(chosen, readings[1..], window)
    }
  }

  prove every chosen: Choice {
    if lie_apart(chosen, readings[1..], window) { lie_apart(chosen, readings, window) }
  }
}

proof fn outside_adds_nothing(inside: [Reading], readings: [Reading], window: Period, most: Int) {
  require every reading in inside { readings.has(reading) }
  require every reading in readings {
    if window.start <= reading.period.start < window.end { inside.has(reading) }
  }

  require is_most_inside(most, inside, window)
  claim is_most_inside(most, readings, window)
}

proof fn run_lies_apart(
  readings: [Reading],
  window: Period,
  start: Moment,
  end: Moment,
  total: Int,
) {
  require window.start <= start, end <= window.end, has_run(readings, start, end, total)
  claim any chosen: Choice {
    lie_apart(chosen, readings, window)
      and rain_in(chosen) == total
      and every reading in chosen.readings { reading.period.end <= end }
  }

  decreases end.micros() - start.micros()

  last = readings.first_where(
    last => last.period.end == end
      and last.amount is some(amount)
      and has_run(readings, start, last.period.start, total - amount.units)
  )
  if start < end and last is some(reading) and reading.amount is some(amount) {
    run_lies_apart(readings, window, start, reading.period.start, total - amount.units)
    prove every chosen: Choice {
      if lie_apart(chosen, readings, window)
          and (every earlier in chosen.readings { earlier.period.end <= reading.period.start }) {
        lie_apart(chosen.plus(reading), readings, window)
          and rain_in(chosen.plus(reading)) == rain_in(chosen) + amount.units
      }
    }
  } else {
    prove lie_apart(Choice { readings: [] }, readings, window)
      and rain_in(Choice { readings: [] }) == 0
  }
}

// Says that each reading has ended by the time that any later one starts.
spec fn are_in_sequence(readings: [Reading]) -> Bool {
  every j in 0..readings.size {
    every i in 0..j { readings[i].period.end <= readings[j].period.start }
  }
}

spec fn are_running_sums(sums: [i128], readings: [Reading]) -> Bool {
  are_in_sequence(readings) and sums.size == readings.size + 1 and every at in 0..readings.size {
    sums[at + 1] == sums[at] + (readings[at].amount?.units else 0)
  }
}

// Says that the readings which start before the instant are just those before this position.
spec fn is_position_of(position: Int, readings: [Reading], instant: Moment) -> Bool {
  0 <= position <= readings.size
    and every at in 0..readings.size { (at < position) == (readings[at].period.start < instant) }
}

// Where no readings overlap, a run has to take in all those that start inside it.
proof fn run_is_a_difference(
  readings: [Reading],
  sums: [i128],
  start: Moment,
  end: Moment,
  first: Int,
  after_last: Int,
  total: Int,
) {
  require are_running_sums(sums, readings), has_run(readings, start, end, total)
  require is_position_of(first, readings, start), is_position_of(after_last, readings, end)
  claim total == sums[after_last] - sums[first]
  claim if start < end {
    first < after_last
      and readings[first].period.start == start
      and readings[after_last - 1].period.end == end
  } else {
    first == after_last
  }

  decreases after_last

  if start < end {
    last = readings[after_last - 1]
    spec before = total - (last.amount?.units else 0)
    run_is_a_difference(readings, sums, start, last.period.start, first, after_last - 1, before)
  }
}

proof fn run_has_no_flaw(readings: [Reading], window: Period, total: Int) {
  require are_in_sequence(readings), has_run(readings, window.start, window.end, total)
  claim is_listed(readings, window) and not has_outage(readings, window)

  prove every instant: Moment {
    if window.start <= instant < window.end { is_measured(readings, window, instant) }
  } by {
    run_has_no_hole(readings, window, window.end, total, instant)
  }
}

proof fn every_run_is_the_same(
  readings: [Reading],
  sums: [i128],
  window: Period,
  first: Int,
  after_last: Int,
) {
  require are_running_sums(sums, readings), is_position_of(first, readings, window.start)
  require is_position_of(after_last, readings, window.end)
  claim every total: i128 {
    if has_run(readings, window.start, window.end, total) {
      total == sums[after_last] - sums[first]
        and first < after_last
        and readings[first].period.start == window.start
        and readings[after_last - 1].period.end == window.end
        and is_listed(readings, window)
        and not has_outage(readings, window)
    }
  } by {
    run_is_a_difference(readings, sums, window.start, window.end, first, after_last, total)
    run_has_no_flaw(readings, window, total)
  }
}

proof fn difference_is_a_run(
  readings: [Reading],
  sums: [i128],
  window: Period,
  first: Int,
  last: Int,
) {
  require are_running_sums(sums, readings), 0 <= first <= last < readings.size
  require is_listed(readings, window), not has_outage(readings, window)
  require readings[first].period.start == window.start, readings[last].period.end <= window.end
  claim has_run(readings, window.start, readings[last].period.end, sums[last + 1] - sums[first])
  decreases last

  if first < last {
    // Any time between two neighbors would be a gap.
    prove readings[last - 1].period.end == readings[last].period.start
    difference_is_a_run(readings, sums, window, first, last - 1)
  }
}

proof fn choice_is_at_most_a_difference(
  readings: [Reading],
  sums: [i128],
  window: Period,
  first: Int,
  after_last: Int,
  chosen: Choice,
) {
  require are_running_sums(sums, readings), 0 <= first <= after_last <= readings.size
  require lie_apart(chosen, readings[first..after_last], window)
  claim rain_in(chosen) <= sums[after_last] - sums[first]
  decreases after_last

  if first == after_last { return }
  if chosen.readings.find(readings[after_last - 1]) is some(at) {
    others = Choice { readings: chosen.readings.without(at) }
    choice_is_at_most_a_difference(readings, sums, window, first, after_last - 1, others)
  } else {
    choice_is_at_most_a_difference(readings, sums, window, first, after_last - 1, chosen)
  }
}

proof fn difference_is_the_most(
  readings: [Reading],
  sums: [i128],
  window: Period,
  first: Int,
  after_last: Int,
) {
  require are_running_sums(sums, readings), is_position_of(first, readings, window.start)
  require is_position_of(after_last, readings, window.end), first <= after_last
  claim every chosen: Choice {
    if lie_apart(chosen, readings, window) { rain_in(chosen) <= sums[after_last] - sums[first] }
  } by {
    choice_is_at_most_a_difference(readings, sums, window, first, after_last, chosen)
  }
}
