// The lemmas that carry the gauge's claims through to the results.
part of verify

// The case for a forecast that the archive has, wherever it was listed.
spec fn case_for(key: ForecastKey, archive: Archive, threshold: Amount) -> Case {
  Case {
    lead: key.lead,
    window_length: key.window.end - key.window.start,
    probability: archive.forecasts.get(key)?.probability else 0,
    outcome: gauge.outcome_of(archive.readings_at(key.station), key.window, threshold),
  }
}

proof fn distinct_counts_once(keys: [ForecastKey], key: ForecastKey) {
  require every j in 0..keys.size {
    every i in 0..j { keys[i] != keys[j] }
  }

  claim keys.count_of(key) == Int(keys.has(key))
}

proof fn same_keys_are_a_permutation(
  a: Map<ForecastKey, FirstListing>,
  b: Map<ForecastKey, FirstListing>,
) {
  require every key, _ in a { b.has(key) }
  require every key, _ in b { a.has(key) }
  claim is_permutation(a.keys(), b.keys())

  prove every key: ForecastKey { a.keys().count_of(key) == b.keys().count_of(key) } by {
    distinct_counts_once(a.keys(), key)
    distinct_counts_once(b.keys(), key)
  }
}

proof fn scored_cases_were_measured(
  archive: Archive,
  threshold: Amount,
  lead: Duration,
  stated: Probability,
) {
  spec cases = cases_of(archive, threshold).filter(case => case.lead == lead)
  claim count_stating(cases, stated, :wet) + count_stating(cases, stated, :dry)
    <= count_measured(archive, lead, stated)

  prove every key, _ in archive.forecasts {
    if gauge.outcome_of(archive.readings_at(key.station), key.window, threshold) is :wet | :dry {
      gauge.is_fully_measured(archive.readings_at(key.station), key.window)
    }
  } by {
    gauge.scored_was_measured(archive.readings_at(key.station), key.window, threshold)
  }
}

proof fn results_were_measured(
  results: [LeadResult],
  archive: Archive,
  threshold: Amount,
  binning: Binning?,
) {
  require are_results_of(results, cases_of(archive, threshold), binning)
  claim scores_only_measured(results, archive)

  prove every each in results {
    every row in each.rows {
      row.forecasts <= count_measured(archive, each.lead, row.probability)
    }
  } by {
    scored_cases_were_measured(archive, threshold, each.lead, row.probability)
  }
}
