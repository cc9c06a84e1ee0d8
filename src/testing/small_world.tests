// The inputs that are generated for the whole command. Each type has few values, so that forecasts
// and readings often meet.
import ./gauge_model { Rain }
import ./samples { forecast, forecast_file, reading, reading_file }

pub type Station = ayr | kew
type Hour = Int where 0 <= it <= 2
type Length = Int where 1 <= it <= 2
type Quarters = Int where 1 <= it <= 3

pub data ModelForecast {
  station: Station,
  start: Hour,
  lead: Length,
  length: Length,
  quarters: Quarters,
}

pub data Observation { station: Station, start: Hour, length: Length, rain: Rain? }
pub type ModelForecasts = List<ModelForecast> where 1 <= it.size <= 12
pub type Observations = List<Observation> where it.size <= 12

pub fn forecast_csv(forecasts: [ModelForecast]) -> Text {
  rows = forecasts.map(each => {
    probability = "0.{25 * each.quarters}"
    forecast(each.station.name, each.start, each.start + each.length, probability, each.lead)
  })

  forecast_file(rows)
}

pub fn reading_csv(readings: [Observation], if_missing: Str = "NA") -> Text {
  rows = readings.map(each => {
    amount = if each.rain is some(rain) { "{rain}" } else { "{if_missing}" }
    reading(each.station.name, each.start, each.start + each.length, amount)
  })

  reading_file(rows)
}

pub fn is_repeat_of(later: ModelForecast, earlier: ModelForecast) -> Bool {
  ModelForecast { ..earlier, quarters: later.quarters } == later
}

// Keeps only the first listing of each forecast.
pub fn without_repeats(drawn: [ModelForecast]) -> List<ModelForecast> {
  var forecasts = List<ModelForecast>()
  for each in drawn {
    if not forecasts.any(kept => is_repeat_of(each, kept)) { forecasts.push(each) }
  }

  forecasts
}

// Gives each repeat the probability that it first had, since another would stop the run.
pub fn in_agreement(drawn: [ModelForecast]) -> List<ModelForecast> {
  drawn.map(each => drawn.first_where(first => is_repeat_of(each, first)) else each)
}

type BinCount = Int where 1 <= it <= 8
type LeastCount = Int where 0 <= it <= 3  // At 0, the option is left out.
pub data EvenBins { count: BinCount, min_count: LeastCount }

pub fn bin_options(bins: EvenBins?) -> Text {
  match bins {
    none => ""
    some(EvenBins { count, min_count: 0 }) => "--bins {count}"
    some(EvenBins { count, min_count }) => "--bins {count} --min-count {min_count}"
  }
}

// A threshold or a code, which may be any number that an option can hold.
pub type AnyNumber = Decimal(6)
