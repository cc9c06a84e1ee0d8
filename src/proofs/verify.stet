// The lemmas that carry the gauge's claims through to the results.
part of verify

proof fn scored_cases_were_measured(
  archive: Archive,
  threshold: Amount,
  lead: Duration,
  stated: Probability,
) {
  spec cases = cases_of(archive, threshold).filter(case => case.lead == lead)
  claim count_stating(cases, stated, :wet) + count_stating(cases, stated, :dry)
    <= count_measured(archive, lead, stated)

  prove every target, _ in archive.forecasts {
    if gauge.outcome_of(archive.readings_at(target.station), target.window, threshold) is :wet
        | :dry {
      gauge.is_fully_measured(archive.readings_at(target.station), target.window)
    }
  } by {
    gauge.scored_was_measured(archive.readings_at(target.station), target.window, threshold)
  }
}

proof fn results_were_measured(
  results: [LeadResult],
  archive: Archive,
  threshold: Amount,
  binning: Binning?,
) {
  require are_results_of(results, cases_of(archive, threshold), binning)
  claim scores_only_measured(results, archive)

  prove every each in results {
    every row in each.rows {
      row.forecasts <= count_measured(archive, each.lead, row.probability)
    }
  } by {
    scored_cases_were_measured(archive, threshold, each.lead, row.probability)
  }
}
