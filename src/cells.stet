// Reads the values in a file's cells. A cell that can't be read fails with what was expected.
import decimal { Unbounded }
import time
import zone
import ./codes { Code, Number, look_up }
import ./gauge { Amount }
import ./scores { Probability }

pub type Problem =
  | station
  | time
  | lead
  | window
  | probability
  | amount
  | near_code(rounded: Number, code: Code)

pub fn Problem.message(self) -> Text {
  match self {
    :station => "expected a station's name"
    :time => "expected a time with its offset, such as 2026-03-01T06:00Z or 2026-03-01T07:00+01:00"
    :lead => "expected 0 hours or more, such as 24, 90m or 2d"
    :window => "expected more than 0 hours, such as 6, 90m or 1d"
    :probability => "expected a probability from 0 to 1"
    :amount => "expected an amount of 0 or more, or an empty cell or NA if it's missing"
    :near_code(rounded, code) => "{rounded} is within one part in a million of the code {code}. "
      + "If it's a code too, name it with --missing"
  }
}

pub fn station(cell: Str) -> Text {
  if cell.is_empty() { fail Problem.station }
  cell
}

// A time with no offset is refused, since a guess at its zone would pair the wrong hours.
pub fn moment(cell: Str) -> Moment {
  parsed = zone.parse_iso8601(cell) else fail Problem.time
  parsed.moment() else fail Problem.time
}

// A plain number counts hours. Rounds to a millisecond, so that 20 minutes that were exported as
// 0.3333333333333333 hours still end where a reading does.
fn duration(cell: Str) -> Duration? {
  length = try time.parse_duration(if cell.to_float() is none { cell } else { "{cell}h" })
  (length + 500us).round_down(1ms)
}

pub fn lead(cell: Str) -> Duration {
  if duration(cell) is some(length) and length >= 0s { length } else { fail Problem.lead }
}

pub fn window_length(cell: Str) -> Duration {
  if duration(cell) is some(length) and length > 0s { length } else { fail Problem.window }
}

spec fn is_number(cell: Str) -> Bool {
  Number.read(cell) is not none or cell.to_float() is not none
}

// Rounds to six places, so that a float that was exported as 0.7999999999999999 is 0.8 again.
fn number(cell: Str) -> Number? {
  Number.read(cell) else Number.from_float(try cell.to_float(), :half_even)
}

pub fn probability(cell: Str) -> Probability {
  claim if Number.read(cell) is some(exact) {
    if 0 <= exact <= 1 { succeeds and result.units == exact.units } else { fails }
  }

  claim if not is_number(cell) { fails }

  value = number(cell) else fail Problem.probability
  if not 0 <= value <= 1 { fail Problem.probability }
  Probability.units(value.units)
}

fn is_marked_missing(cell: Str) -> Bool {
  cell.is_empty() or cell.equals_no_case_ascii("NA") or cell.equals_no_case_ascii("NaN")
}

// Says that the cell's value, once it's rounded, is one of the codes.
spec fn is_coded(cell: Str, codes: [Code]) -> Bool {
  any code in codes {
    match code {
      :usual(value) => number(cell) == value
      :huge(value) => Unbounded.read(cell) == value
    }
  }
}

// Returns none if the observation is missing.
pub fn amount(cell: Str, codes: [Code]) -> Amount? {
  claim (succeeds and result is none)
    == (["", "na", "nan"].any(mark => cell.equals_no_case_ascii(mark)) or is_coded(cell, codes))
  claim if Number.read(cell) is some(exact) {
    if codes.has(:usual(exact)) or is_coded(cell, codes) {
      succeeds and result is none
    } else if exact >= 0 and not codes.any(code => code.is_near(exact)) {
      succeeds and result?.units == exact.units
    } else {
      fails
    }
  }

  // No code is taken for a measurement, and so for rain. Nor is an amount within one part in a
  // million of one.
  claim if succeeds and result is some(measured) {
    every code in codes {
      if code is :usual(value) {
        (measured.units - value.units).abs() * 1_000_000 > value.units.abs()
      }
    }
  }

  // Nothing but a number is ever taken for a measurement, and so for dry weather.
  claim if succeeds and result is not none { is_number(cell) }

  if is_marked_missing(cell) { return none }
  value = match look_up(cell, codes, number) {
    :coded => return none
    :uncoded(rounded) => rounded else fail Problem.amount
  }

  if value < 0 { fail Problem.amount }

  // 999.9 is only nearly itself once it has been through a 32-bit float. To call such an amount
  // either missing or measured would be a guess.
  for code in codes {
    if code.is_near(value) { fail Problem.near_code(value, code) }
  }

  Amount.units(value.units)
}
