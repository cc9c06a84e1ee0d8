// The lemmas behind two of verify's claims: that repeated rows change no case, and that only
// measured windows are scored.
part of verify

proof fn listed_is_kept_once(archive: Archive, forecast: Forecast) {
  claim archive.kept_forecasts().count_of(forecast) == Int(archive.listings.has(forecast))
}

proof fn same_forecasts_are_kept(a: Archive, b: Archive) {
  require have_same_rows(a, b)
  claim is_permutation(a.kept_forecasts(), b.kept_forecasts())

  prove every forecast: Forecast {
    a.kept_forecasts().count_of(forecast) == b.kept_forecasts().count_of(forecast)
  } by {
    listed_is_kept_once(a, forecast)

    // The other archive lists the same forecasts, and keeps them in the same way.
    listed_is_kept_once(b, forecast)
  }
}

proof fn scored_cases_were_measured(
  archive: Archive,
  threshold: Amount,
  lead: Duration,
  stated: Probability,
) {
  spec cases = cases_of(archive, threshold).filter(case => case.lead == lead)
  claim count_stating(cases, stated, :wet) + count_stating(cases, stated, :dry)
    <= count_measured(archive, lead, stated)

  prove every key, _ in archive.forecasts {
    if gauge.outcome_of(archive.readings_at(key.station), key.window, threshold) is :wet | :dry {
      gauge.is_fully_measured(archive.readings_at(key.station), key.window)
    }
  } by {
    gauge.scored_was_measured(archive.readings_at(key.station), key.window, threshold)
  }
}

proof fn results_were_measured(
  results: [LeadResult],
  archive: Archive,
  threshold: Amount,
  binning: Binning?,
) {
  require are_results_of(results, cases_of(archive, threshold), binning)
  claim scores_only_measured(results, archive)

  prove every each in results {
    every row in each.rows {
      row.forecasts <= count_measured(archive, each.lead, row.probability)
    }
  } by {
    scored_cases_were_measured(archive, threshold, each.lead, row.probability)
  }
}
