// Periods of time, and whether several of them together cover or overlap another.

// The time from `start` up to `end`. The next period may start at this one's end.
pub data Period { start: Moment, end: Moment } where start < end

// The time that some periods cover, as stretches that are in order and don't touch.
pub type Coverage { stretches: List<Period> }

pub fn Coverage.new(take periods: List<Period>) -> Coverage {
  periods.sort_by(period => period.start)
  var stretches = List<Period>()
  for period in periods {
    if edit stretches.last() is some(last) and period.start <= last.end {
      last.end = max(last.end, period.end)
    } else {
      stretches.push(period)
    }
  }

  Coverage { stretches }
}

pub fn Coverage.covers(self, window: Period) -> Bool {
  at = @stretches.partition_point(stretch => stretch.end < window.end)
  @stretches.get(at) is some(stretch) and stretch.start <= window.start
}

// A stretch that only touches the window's start or end doesn't overlap it.
pub fn Coverage.overlaps(self, window: Period) -> Bool {
  at = @stretches.partition_point(stretch => stretch.end <= window.start)
  @stretches.get(at) is some(stretch) and stretch.start < window.end
}
