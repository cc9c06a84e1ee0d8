// Pairs each forecast with what its station's gauge saw, and scores the pairs by lead time.
import ./archive { Archive }
import ./gauge { Amount, Exclusion, Gauge, Outcome }
import ./scores { Pair, Probability, Row, Scores }

// A forecast, and what the gauge says of its window.
data Case { lead: Duration, window_length: Duration, probability: Probability, outcome: Outcome }

fn judge(archive: Archive, threshold: Amount) -> List<Case> {
  gauges = Map.of_pairs(archive.readings.map((station, readings) => (station, Gauge(readings))))
  archive.forecasts.map((target, probability) => Case {
    lead: target.lead,
    window_length: target.window.end - target.window.start,
    probability,
    outcome: match gauges.get(target.station) {
      some(gauge) => gauge.outcome(target.window, threshold)
      none => :excluded(:gap)
    },
  })
}

fn Case.pair(self) -> Pair? {
  match @outcome {
    :wet => Pair { probability: @probability, rained: true }
    :dry => Pair { probability: @probability, rained: false }
    :excluded(_) => none
  }
}

fn Case.exclusion(self) -> Exclusion? {
  if @outcome is :excluded(reason) { reason } else { none }
}

pub data LeadResult {
  lead: Duration,
  window_lengths: List<Duration>,
  rows: List<Row>,
  scores: Scores?,              // none if every forecast was excluded
  exclusions: List<Exclusion>,  // one for each excluded forecast
}

fn score_lead(lead: Duration, cases: [Case]) -> LeadResult {
  rows = scores.reliability_table(cases.filter_map(case => case.pair()))
  LeadResult {
    lead,
    window_lengths: Set.of(cases.map(case => case.window_length)).keys().sorted(),
    scores: scores.decompose(rows),
    rows,
    exclusions: cases.filter_map(case => case.exclusion()),
  }
}

// Has a result for each lead time, shortest first.
pub fn by_lead(archive: Archive, threshold: Amount) -> List<LeadResult> {
  groups = judge(archive, threshold).group_by(case => case.lead)
  var results = groups.map((lead, cases) => score_lead(lead, cases))
  results.sort_by(result => result.lead)
  results
}

// Lists the stations that have forecasts but no readings at all, which is often a misspelling.
pub fn stations_without_gauge(archive: Archive) -> List<Text> {
  var stations = Set<Text>()
  for target, _ in archive.forecasts {
    if not archive.readings.has(target.station) { stations.add(target.station) }
  }

  stations.keys().sorted()
}
