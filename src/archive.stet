// Keeps the forecasts and readings that have been loaded, with each forecast just once.
import ./gauge { Reading }
import ./periods { Period }
import ./scores { Probability }

// What tells one forecast from another. These also fix its time of issue.
pub data ForecastKey { station: Text, lead: Duration, window: Period }

pub data Forecast { key: ForecastKey, probability: Probability }

// Where a row is.
pub data Origin { file: Frozen<Text>, line: Int }

// A forecast's probability, with the row that first listed it.
pub data FirstListing { probability: Probability, origin: Origin }

pub type Archive {
  pub readonly forecasts: Map<ForecastKey, FirstListing> = Map(),
  pub readonly readings: Map<Text, List<Reading>> = Map(),            // by station
  pub readonly listings: ProofOnly<List<Forecast>> = proof_only([]),  // one for each row
}
  claim every _, readings in @readings { not readings.is_empty() }

  // The forecasts are just those that were listed, and no row's probability is overruled.
  claim every listing in @listings {
    @forecasts.get(listing.key)?.probability == listing.probability
  }
  claim every key, first in @forecasts {
    @listings.has(Forecast { key, probability: first.probability })
  }

// Each forecast once, in the order that they were first listed.
pub spec fn Archive.kept_forecasts(self) -> [Forecast] {
  @forecasts.entry_list()
    .map(entry => Forecast { key: entry.key, probability: entry.value.probability })
}

pub spec fn Archive.readings_at(self, station: Str) -> [Reading] {
  if @readings.get(station) is some(readings) { readings } else { [] }
}

// How many rows it was made from, including repeats.
pub spec fn Archive.row_count(self) -> Int {
  @listings.size + @readings.values().sum(readings => readings.size)
}

pub fn Archive.new() -> Archive { Archive {} }

// A forecast was listed before with another probability.
pub data Disagreement { first: Origin }

// A repeat is harmless, but to choose between two probabilities would be a guess.
pub fn Archive.add_forecast(edit self, forecast: Forecast, origin: Origin) {
  // A repeat changes no forecast. Any other is added, and leaves the rest as they were.
  claim if succeeds {
    if (old @listings).has(forecast) {
      identical(@forecasts, old @forecasts)
    } else {
      @forecasts.entry_list()
        == (old @forecasts).entry_list() + [
          MapEntry {
            key: forecast.key,
            value: FirstListing { probability: forecast.probability, origin },
          },
        ]
    }
  }

  probability = forecast.probability
  first = @forecasts.get_or_insert(forecast.key, FirstListing { probability, origin })
  if first.probability != probability { fail Disagreement { first: first.origin } }
  @listings = proof_only(@listings + [forecast])
}

pub fn Archive.add_reading(edit self, take station: Text, reading: Reading) {
  @readings.get_or_insert(station, []).push(reading)
}
