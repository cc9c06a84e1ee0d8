import ./loading
import ./testing/samples { forecast_file, reading_file, row }

const readings: List<Text> = [
  "Kew,2026-03-02T00:00Z,2026-03-02T06:00Z,1.5",
  "Kew,2026-03-02T06:00Z,2026-03-02T12:00Z,0",
  "Kew,2026-03-02T12:00Z,2026-03-02T18:00Z,NA",
  "Ayr,2026-03-02T00:00Z,2026-03-02T06:00Z,0",
]

fn load(forecasts: [Text]) -> Archive {
  var archive = Archive()
  loading.add_file(edit archive, "readings.csv", reading_file(readings), [])
  loading.add_file(edit archive, "forecasts.csv", forecast_file(forecasts), [])
  archive
}

test "each forecast is judged by its own station's gauge" {
  archive = load(["Kew,2026-03-01T00:00Z,24,6,0.9", "Ayr,2026-03-01T00:00Z,24,6,0.2"])
  expect by_lead(archive, 1, none)[0].rows == [row(0.2, 1, 0), row(0.9, 1, 1)]
}

test "lead times are scored apart, shortest first" {
  archive = load([
    "Kew,2026-02-25T00:00Z,120,6,0.5",
    "Kew,2026-03-01T00:00Z,24,12,0.9",
    "Kew,2026-03-01T06:00Z,1d,6,0.3",
  ])
  results = by_lead(archive, 1, none)
  expect results.map(result => result.lead) == [24h, 120h]
  expect results.filter_map(result => result.scores?.brier) == [0.05, 0.25]
  expect results[0].window_lengths == [6h, 12h]
}

test "excluded forecasts are tallied, and leave the score alone" {
  archive = load([
    "Kew,2026-03-01T00:00Z,24,6,0.9",
    "Kew,2026-03-01T00:00Z,24,18,0.9",
    "Kew,2026-03-01T00:00Z,24,3,0.9",
    "Ayr,2026-03-01T00:00Z,24,12,0.9",
  ])
  day = by_lead(archive, 1, none)[0]
  expect day.exclusions == [:missing, :overhang, :gap]
  expect day.scores?.brier == 0.01
}

test "a station with no gauge is named, and isn't dry" {
  archive = load(["kew,2026-03-01T00:00Z,24,6,0", "Ayr,2026-03-01T00:00Z,48,6,0"])
  day = by_lead(archive, 1, none)[0]
  expect day.scores is none
  expect day.exclusions == [:gap]
  expect stations_without_gauge(archive) == ["kew"]
}
