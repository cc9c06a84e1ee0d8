// Periods of time, and whether several of them together cover or overlap another.

// The time from `start` up to `end`. The next period may start at this one's end.
pub data Period { start: Moment, end: Moment } where start < end

// Says that the instant is in one of the periods.
pub spec fn includes(periods: [Period], instant: Moment) -> Bool {
  any period in periods { period.start <= instant < period.end }
}

// The time that some periods cover, as stretches that are in order and don't touch.
pub type Coverage { pub readonly stretches: List<Period> }
  claim every j in 0..@stretches.size {
    every i in 0..j { @stretches[i].end < @stretches[j].start }
  }

pub fn Coverage.new(take periods: List<Period>) -> Coverage {
  claim every instant: Moment {
    includes(result.stretches, instant) == includes(old periods, instant)
  }

  periods.sort_by(period => period.start)
  var stretches = List<Period>()
  for at, period in periods {
    invariant every instant: Moment {
      includes(stretches, instant) == includes(periods[..at], instant)
    }

    if edit stretches.last() is some(last) and period.start <= last.end {
      last.end = max(last.end, period.end)
    } else {
      stretches.push(period)
    }
  }

  Coverage { stretches }
}

pub fn Coverage.covers(self, window: Period) -> Bool {
  claim result == every instant: Moment {
    if window.start <= instant < window.end { includes(@stretches, instant) }
  }

  at = @stretches.partition_point(stretch => stretch.end < window.end)
  @stretches.get(at) is some(stretch) and stretch.start <= window.start
}

// A stretch that only touches the window's start or end doesn't overlap it.
pub fn Coverage.overlaps(self, window: Period) -> Bool {
  claim result == any instant: Moment {
    window.start <= instant < window.end and includes(@stretches, instant)
  }

  at = @stretches.partition_point(stretch => stretch.end <= window.start)
  @stretches.get(at) is some(stretch) and stretch.start < window.end
}
