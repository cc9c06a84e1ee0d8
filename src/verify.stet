// Pairs each forecast with what its station's gauge saw, and scores the pairs by lead time.
part proofs/verify

import ./archive { Archive, Forecast }
import ./bins { Bin, Binning }
import ./gauge { Amount, Exclusion, Gauge, Outcome }
import ./periods { Period }
import ./scores { Group, Pair, Probability, Row, Scores }

// A forecast, and what the gauge says of its window.
pub data Case {
  lead: Duration,
  window_length: Duration,
  probability: Probability,
  outcome: Outcome,
}

// A forecast, with what all the readings of its own station say of its window.
pub spec fn case_of(forecast: Forecast, archive: Archive, threshold: Amount) -> Case {
  key = forecast.key
  Case {
    lead: key.lead,
    window_length: key.window.end - key.window.start,
    probability: forecast.probability,
    outcome: gauge.outcome_of(archive.readings_at(key.station), key.window, threshold),
  }
}

pub spec fn cases_of(archive: Archive, threshold: Amount) -> [Case] {
  archive.kept_forecasts().map(forecast => case_of(forecast, archive, threshold))
}

// Says that each row of either archive is in the other too, however often and in whatever order.
pub spec fn have_same_rows(first: Archive, second: Archive) -> Bool {
  (every listing in first.listings { second.listings.has(listing) })
    and (every listing in second.listings { first.listings.has(listing) })
    and every station: Text {
      gauge.have_same_members(first.readings_at(station), second.readings_at(station))
    }
}

// Rows that are given again add no case to be scored or excluded, and change none.
pub proof fn repeats_are_ignored(once: Archive, again: Archive, threshold: Amount) {
  require have_same_rows(once, again)
  claim is_permutation(cases_of(once, threshold), cases_of(again, threshold))

  same_forecasts_are_kept(once, again)
  prove every forecast in again.kept_forecasts() {
    case_of(forecast, once, threshold) == case_of(forecast, again, threshold)
  } by {
    gauge.order_is_ignored(
      once.readings_at(forecast.key.station),
      again.readings_at(forecast.key.station),
      forecast.key.window,
      threshold,
    )
  }

  prove cases_of(again, threshold)
    == again.kept_forecasts().map(forecast => case_of(forecast, once, threshold))
}

fn gauges_by_station(archive: Archive) -> Map<Text, Gauge> {
  claim every station, _ in archive.readings { result.has(station) }
  claim every station, built in result {
    gauge.have_same_members(built.readings, archive.readings_at(station))
  }

  Map.of_pairs(archive.readings.map((station, readings) => (station, Gauge(readings))))
}

// What each station's gauge says of each window that was forecast there. Many lead times share a
// window, which may hold thousands of readings, so each is added up just once.
fn outcomes_by_window(archive: Archive, threshold: Amount) -> Map<(Str, Period), Outcome> {
  claim every key, _ in archive.forecasts { result.has((key.station[..], key.window)) }
  claim every place, outcome in result {
    outcome == gauge.outcome_of(archive.readings_at(place.0), place.1, threshold)
  }

  gauges = gauges_by_station(archive)
  var outcomes = Map<(Str, Period), Outcome>()
  for key, _ in archive.forecasts {
    place = (key.station[..], key.window)
    if outcomes.has(place) { continue }
    outcomes[place] = match gauges.get(key.station) {
      some(built) => {
        proof gauge.order_is_ignored(
          built.readings,
          archive.readings_at(key.station),
          key.window,
          threshold,
        )
        built.outcome(key.window, threshold)
      }
      none => :excluded(:gap)
    }
  }

  outcomes
}

fn judge(archive: Archive, threshold: Amount) -> List<Case> {
  claim result == cases_of(archive, threshold)

  outcomes = outcomes_by_window(archive, threshold)
  archive.forecasts.map((key, listing) => Case {
    lead: key.lead,
    window_length: key.window.end - key.window.start,
    probability: listing.probability,
    outcome: outcomes[(key.station[..], key.window)],
  })
}

// An excluded forecast adds nothing.
pub spec fn case_gap(case: Case) -> Int {
  match case.outcome {
    :wet => scores.squared_gap(case.probability, true)
    :dry => scores.squared_gap(case.probability, false)
    :excluded(_) => 0
  }
}

spec fn are_pairs_of(pairs: [Pair], cases: [Case], stated: Probability) -> Bool {
  wet = cases.count(case => case.probability == stated and case.outcome is :wet)
  dry = cases.count(case => case.probability == stated and case.outcome is :dry)
  pairs.count(pair => pair.probability == stated and pair.rained) == wet
    and pairs.count(pair => pair.probability == stated) == wet + dry
}

fn scored_pairs(cases: [Case]) -> List<Pair> {
  claim every stated: Probability { are_pairs_of(result, cases, stated) }
  claim result.size == cases.count(case => case.outcome is :wet | :dry)
  claim result.count(pair => pair.rained) == cases.count(case => case.outcome is :wet)
  claim result.sum(pair => scores.squared_gap(pair.probability, pair.rained)) == cases.sum(case_gap)

  var pairs = List<Pair>()
  for case in cases {
    match case.outcome {
      :wet => pairs.push(Pair { probability: case.probability, rained: true })
      :dry => pairs.push(Pair { probability: case.probability, rained: false })
      :excluded(_) => {}
    }
  }

  pairs
}

fn exclusions(cases: [Case]) -> List<Exclusion> {
  claim is_tally_of(result, cases)
  claim result.size == cases.count(case => case.outcome is :excluded(_))

  var reasons = List<Exclusion>()
  for case in cases {
    if case.outcome is :excluded(reason) { reasons.push(reason) }
  }

  reasons
}

fn window_lengths(cases: [Case]) -> List<Duration> {
  claim are_lengths_of(result, cases)

  Set.of(cases.map(case => case.window_length)).keys().sorted()
}

pub data LeadResult {
  lead: Duration,
  window_lengths: List<Duration>,
  rows: List<Row>,
  bins: List<Bin>?,             // none unless the user asked for them
  scores: Scores?,              // none if every forecast was excluded
  exclusions: List<Exclusion>,  // one for each excluded forecast
}

pub spec fn count_stating(cases: [Case], stated: Probability, outcome: Outcome) -> Int {
  cases.count(case => case.probability == stated and case.outcome == outcome)
}

// Says that the rows have each scored case once, as wet or dry, and that they have nothing else.
pub spec fn is_table_of(rows: [Row], cases: [Case]) -> Bool {
  scores.is_in_order(rows)
    and rows.sum(row => row.forecasts) == cases.count(case => case.outcome is :wet | :dry)
    and every row in rows {
      row.wet == count_stating(cases, row.probability, :wet)
        and row.forecasts - row.wet == count_stating(cases, row.probability, :dry)
    }
}

// Without bins, each row is a group of its own, and all the resolution is between them.
pub spec fn are_parts_of_rows(parts: Scores, rows: [Row]) -> Bool {
  parts.resolution == parts.between_groups and any groups: List<Group> {
    scores.has_one_for_each(groups, rows) and scores.are_parts_of(parts, groups)
  }
}

pub spec fn are_scores_of(found: LeadResult, cases: [Case]) -> Bool {
  parts = found.scores else return cases.all(case => case.outcome is :excluded(_))
  scored = cases.count(case => case.outcome is :wet | :dry)
  scores.follows_totals(
    parts,
    scored,
    cases.count(case => case.outcome is :wet),
    cases.sum(case_gap),
  )
    and scores.adds_up(parts)
    and match found.bins {
      some(binned) => scores.are_parts_of(parts, binned.map(bin => bin.group))
        and scores.has_both_shares(parts, binned.map(bin => bin.group))
      none => are_parts_of_rows(parts, found.rows)
    }
}

pub spec fn is_tally_of(exclusions: [Exclusion], cases: [Case]) -> Bool {
  every reason: Exclusion {
    exclusions.count(each => each == reason)
      == cases.count(case => case.outcome == :excluded(reason))
  }
}

pub spec fn are_lengths_of(lengths: [Duration], cases: [Case]) -> Bool {
  every length: Duration {
    lengths.has(length) == cases.any(case => case.window_length == length)
  }
}

// Says that there are bins just if the user asked for them, and that they have the table's rows.
pub spec fn is_binned_by(found: LeadResult, binning: Binning?) -> Bool {
  chosen = binning else return found.bins is none
  found.bins is some(binned)
    and bins.are_bins_of(binned, chosen, found.rows)
    and bins.count_each_once(binned, found.rows)
}

pub spec fn is_result_of(found: LeadResult, cases: [Case], binning: Binning?) -> Bool {
  opaque
  is_table_of(found.rows, cases)
    and is_binned_by(found, binning)
    and are_scores_of(found, cases)
    and is_tally_of(found.exclusions, cases)
    and are_lengths_of(found.window_lengths, cases)
}

fn score_lead(lead: Duration, cases: [Case], binning: Binning?) -> LeadResult {
  claim result.lead == lead
  claim is_result_of(result, cases, binning)
  claim result.exclusions.size == cases.count(case => case.outcome is :excluded(_))
  claim result.rows.sum(row => row.forecasts) + result.exclusions.size == cases.size
  claim (result.scores is none) == cases.all(case => case.outcome is :excluded(_))

  rows = scores.reliability_table(scored_pairs(cases))
  prove is_table_of(rows, cases)
  binned = binning.map(chosen => chosen.apply(rows))
  groups = match binned {
    some(filled) => filled.map(bin => bin.group)
    none => scores.separate(rows)
  }

  prove groups.sum(group => group.forecasts) == rows.sum(row => row.forecasts)
  prove groups.sum(group => group.wet) == rows.sum(row => row.wet)
  prove groups.sum(group => group.squared_error) == rows.sum(scores.row_gaps)
  prove groups.all(group => group.forecasts == 0) == (groups.sum(group => group.forecasts) == 0)

  LeadResult {
    lead,
    window_lengths: window_lengths(cases),
    scores: scores.decompose(groups),
    rows,
    bins: binned,
    exclusions: exclusions(cases),
  }
}

// Any two results for the same forecasts agree on these, whatever bins each has or lacks.
pub proof fn bins_change_no_total(
  first: LeadResult,
  second: LeadResult,
  cases: [Case],
  first_binning: Binning?,
  second_binning: Binning?,
) {
  require is_result_of(first, cases, first_binning), is_result_of(second, cases, second_binning)
  claim first.scores?.brier == second.scores?.brier
  claim first.scores?.uncertainty == second.scores?.uncertainty
  claim every reason: Exclusion {
    first.exclusions.count(each => each == reason)
      == second.exclusions.count(each => each == reason)
  }
}

// Says that there's one result for each lead time, shortest first, from just that lead's cases.
pub spec fn are_results_of(results: [LeadResult], cases: [Case], binning: Binning?) -> Bool {
  (every j in 0..results.size {
    every i in 0..j { results[i].lead < results[j].lead }
  })
    and (every case in cases { results.any(each => each.lead == case.lead) })
    and every each in results {
      cases.any(case => case.lead == each.lead)
        and is_result_of(each, cases.filter(case => case.lead == each.lead), binning)
    }
}

fn score_leads(cases: [Case], binning: Binning?) -> List<LeadResult> {
  claim are_results_of(result, cases, binning)
  claim every each in result {
    each.rows.sum(row => row.forecasts) + each.exclusions.size
      == cases.count(case => case.lead == each.lead)
  }

  groups = cases.group_by(case => case.lead)
  var results = List<LeadResult>()
  for lead, group in groups {
    invariant every each in results {
      groups.has(each.lead)
        and not _rest.has(each.lead)
        and is_result_of(each, cases.filter(case => case.lead == each.lead), binning)
    }

    results.push(score_lead(lead, group, binning))
  }

  results.sort_by(each => each.lead)
  results
}

// How many forecasts have this lead time and probability, and a window that their station measured
// from start to end.
pub spec fn count_measured(archive: Archive, lead: Duration, stated: Probability) -> Int {
  archive.forecasts.entry_list().count(
    forecast => forecast.key.lead == lead
      and forecast.value.probability == stated
      and gauge.is_fully_measured(archive.readings_at(forecast.key.station), forecast.key.window)
  )
}

// Says that a missing observation never passes for dry weather, or for wet. This doesn't rest on
// `gauge.outcome_of`, so that a mistake in that rule can't hide here.
pub spec fn scores_only_measured(results: [LeadResult], archive: Archive) -> Bool {
  every each in results {
    every row in each.rows {
      row.forecasts <= count_measured(archive, each.lead, row.probability)
    }
  }
}

pub fn by_lead(archive: Archive, threshold: Amount, binning: Binning?) -> List<LeadResult> {
  claim are_results_of(result, cases_of(archive, threshold), binning)
  claim scores_only_measured(result, archive)
  claim every key, _ in archive.forecasts { result.any(each => each.lead == key.lead) }
  claim every each in result {
    each.rows.sum(row => row.forecasts) + each.exclusions.size
      == archive.forecasts.keys().count(key => key.lead == each.lead)
  }

  results = score_leads(judge(archive, threshold), binning)
  proof results_were_measured(results, archive, threshold, binning)
  results
}

pub spec fn are_without_gauge(stations: [Text], archive: Archive) -> Bool {
  every station: Text {
    stations.has(station)
      == (archive.readings_at(station).is_empty()
        and any key, _ in archive.forecasts { key.station == station })
  }
}

// Lists the stations that have forecasts but no readings at all, which is often a misspelling.
pub fn stations_without_gauge(archive: Archive) -> List<Text> {
  claim are_without_gauge(result, archive)

  var stations = Set<Text>()
  for key, _ in archive.forecasts {
    invariant every station in stations {
      not archive.readings.has(station)
        and any named, _ in archive.forecasts { named.station == station }
    }

    invariant every done, _ in archive.forecasts {
      _rest.has(done) or archive.readings.has(done.station) or stations.has(done.station)
    }

    if not archive.readings.has(key.station) { stations.add(key.station) }
  }

  stations.keys().sorted()
}
