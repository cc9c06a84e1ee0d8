// The lemmas that carry the gauge's claims through to the results.
part of verify

// The case for a forecast that the archive has, wherever it was listed.
spec fn case_for(target: Target, archive: Archive, threshold: Amount) -> Case {
  Case {
    lead: target.lead,
    window_length: target.window.end - target.window.start,
    probability: archive.forecasts.get(target)?.probability else 0,
    outcome: gauge.outcome_of(archive.readings_at(target.station), target.window, threshold),
  }
}

proof fn distinct_counts_once(targets: [Target], target: Target) {
  require every j in 0..targets.size {
    every i in 0..j { targets[i] != targets[j] }
  }

  claim targets.count_of(target) == Int(targets.has(target))
}

proof fn same_targets_are_a_permutation(a: Map<Target, Stated>, b: Map<Target, Stated>) {
  require every target, _ in a { b.has(target) }
  require every target, _ in b { a.has(target) }
  claim is_permutation(a.keys(), b.keys())

  prove every target: Target { a.keys().count_of(target) == b.keys().count_of(target) } by {
    distinct_counts_once(a.keys(), target)
    distinct_counts_once(b.keys(), target)
  }
}

proof fn scored_cases_were_measured(
  archive: Archive,
  threshold: Amount,
  lead: Duration,
  stated: Probability,
) {
  spec cases = cases_of(archive, threshold).filter(case => case.lead == lead)
  claim count_stating(cases, stated, :wet) + count_stating(cases, stated, :dry)
    <= count_measured(archive, lead, stated)

  prove every target, _ in archive.forecasts {
    if gauge.outcome_of(archive.readings_at(target.station), target.window, threshold) is :wet
        | :dry {
      gauge.is_fully_measured(archive.readings_at(target.station), target.window)
    }
  } by {
    gauge.scored_was_measured(archive.readings_at(target.station), target.window, threshold)
  }
}

proof fn results_were_measured(
  results: [LeadResult],
  archive: Archive,
  threshold: Amount,
  binning: Binning?,
) {
  require are_results_of(results, cases_of(archive, threshold), binning)
  claim scores_only_measured(results, archive)

  prove every each in results {
    every row in each.rows {
      row.forecasts <= count_measured(archive, each.lead, row.probability)
    }
  } by {
    scored_cases_were_measured(archive, threshold, each.lead, row.probability)
  }
}
