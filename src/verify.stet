// Pairs each forecast with what its station's gauge saw, and scores the pairs by lead time.
import ./archive { Archive }
import ./gauge { Amount, Exclusion, Gauge, Outcome }
import ./scores { Pair, Probability, Row, Scores }

// A forecast, and what the gauge says of its window.
pub data Case {
  lead: Duration,
  window_length: Duration,
  probability: Probability,
  outcome: Outcome,
}

// Each forecast, with what all the readings of its own station say of its window.
pub spec fn cases_of(archive: Archive, threshold: Amount) -> [Case] {
  archive.forecasts.entry_list().map(forecast => Case {
    lead: forecast.key.lead,
    window_length: forecast.key.window.end - forecast.key.window.start,
    probability: forecast.value,
    outcome: gauge.outcome_of(
      archive.readings_at(forecast.key.station),
      forecast.key.window,
      threshold,
    ),
  })
}

fn gauges_by_station(archive: Archive) -> Map<Text, Gauge> {
  claim every station, _ in archive.readings { result.has(station) }
  claim every station, built in result {
    gauge.have_same_members(built.readings, archive.readings_at(station))
  }

  Map.of_pairs(archive.readings.map((station, readings) => (station, Gauge(readings))))
}

fn judge(archive: Archive, threshold: Amount) -> List<Case> {
  claim result.map(case => case.lead) == archive.forecasts.keys().map(target => target.lead)
  claim result == cases_of(archive, threshold)

  gauges = gauges_by_station(archive)
  prove every target, _ in archive.forecasts {
    gauge.outcome_of(archive.readings_at(target.station), target.window, threshold)
      == match gauges.get(target.station) {
        some(built) => gauge.outcome_of(built.readings, target.window, threshold)
        none => :excluded(:gap)
      }
  } by {
    gauge.no_readings_is_a_gap(target.window, threshold)
    if gauges.get(target.station) is some(built) {
      gauge.order_is_ignored(
        built.readings,
        archive.readings_at(target.station),
        target.window,
        threshold,
      )
    }
  }

  archive.forecasts.map((target, probability) => Case {
    lead: target.lead,
    window_length: target.window.end - target.window.start,
    probability,
    outcome: match gauges.get(target.station) {
      some(built) => built.outcome(target.window, threshold)
      none => :excluded(:gap)
    },
  })
}

// An excluded forecast adds nothing.
spec fn case_gap(case: Case) -> Int {
  match case.outcome {
    :wet => scores.squared_gap(case.probability, true)
    :dry => scores.squared_gap(case.probability, false)
    :excluded(_) => 0
  }
}

spec fn are_pairs_of(pairs: [Pair], cases: [Case], stated: Probability) -> Bool {
  wet = cases.count(case => case.probability == stated and case.outcome is :wet)
  dry = cases.count(case => case.probability == stated and case.outcome is :dry)
  pairs.count(pair => pair.probability == stated and pair.rained) == wet
    and pairs.count(pair => pair.probability == stated) == wet + dry
}

fn scored_pairs(cases: [Case]) -> List<Pair> {
  claim every stated: Probability { are_pairs_of(result, cases, stated) }
  claim result.size == cases.count(case => case.outcome is :wet | :dry)
  claim result.sum(pair => scores.squared_gap(pair.probability, pair.rained)) == cases.sum(case_gap)

  var pairs = List<Pair>()
  for case in cases {
    match case.outcome {
      :wet => pairs.push(Pair { probability: case.probability, rained: true })
      :dry => pairs.push(Pair { probability: case.probability, rained: false })
      :excluded(_) => {}
    }
  }

  pairs
}

fn Case.exclusion(self) -> Exclusion? {
  if @outcome is :excluded(reason) { reason } else { none }
}

pub data LeadResult {
  lead: Duration,
  window_lengths: List<Duration>,
  rows: List<Row>,
  scores: Scores?,              // none if every forecast was excluded
  exclusions: List<Exclusion>,  // one for each excluded forecast
}

fn score_lead(lead: Duration, cases: [Case]) -> LeadResult {
  claim result.lead == lead
  claim result.rows.sum(row => row.forecasts) == cases.count(case => case.outcome is :wet | :dry)
  claim result.exclusions.size == cases.count(case => case.outcome is :excluded(_))
  claim result.rows.sum(row => row.forecasts) + result.exclusions.size == cases.size

  claim (result.scores is none) == cases.all(case => case.outcome is :excluded(_))
  claim if result.scores is some(parts) {
    scores.adds_up(parts)
      and scores.is_mean(
        parts.brier,
        cases.sum(case_gap),
        cases.count(case => case.outcome is :wet | :dry),
      )
  }

  // A forecast is in the table as dry only if the gauge said so, and likewise as wet.
  claim every row in result.rows {
    row.wet == cases.count(case => case.probability == row.probability and case.outcome is :wet)
      and row.forecasts - row.wet
        == cases.count(case => case.probability == row.probability and case.outcome is :dry)
  }

  rows = scores.reliability_table(scored_pairs(cases))
  LeadResult {
    lead,
    window_lengths: Set.of(cases.map(case => case.window_length)).keys().sorted(),
    scores: scores.decompose(rows),
    rows,
    exclusions: cases.filter_map(case => case.exclusion()),
  }
}

// Has a result for each lead time, shortest first.
pub fn by_lead(archive: Archive, threshold: Amount) -> List<LeadResult> {
  claim every target, _ in archive.forecasts { result.any(each => each.lead == target.lead) }
  claim every each in result {
    each.rows.sum(row => row.forecasts) + each.exclusions.size
      == archive.forecasts.keys().count(target => target.lead == each.lead)
  }

  groups = judge(archive, threshold).group_by(case => case.lead)
  var results = List<LeadResult>()
  for lead, cases in groups { results.push(score_lead(lead, cases)) }
  results.sort_by(each => each.lead)
  results
}

// Lists the stations that have forecasts but no readings at all, which is often a misspelling.
pub fn stations_without_gauge(archive: Archive) -> List<Text> {
  claim every station: Text {
    result.has(station)
      == (archive.readings_at(station).is_empty()
        and any target, _ in archive.forecasts { target.station == station })
  }

  var stations = Set<Text>()
  for target, _ in archive.forecasts {
    invariant every station in stations {
      not archive.readings.has(station)
        and any named, _ in archive.forecasts { named.station == station }
    }

    invariant every done, _ in archive.forecasts {
      _rest.has(done) or archive.readings.has(done.station) or stations.has(done.station)
    }

    if not archive.readings.has(target.station) { stations.add(target.station) }
  }

  stations.keys().sorted()
}
