test "times are compared as instants, whatever their offsets" {
  six = Moment.from_seconds(1_772_344_800)
  expect moment(each("2026-03-01T06:00Z", "2026-03-01T06:00:00Z", "2026-03-01 06:00:00+00:00"))
    == six
  expect moment(each("2026-03-01T11:30+05:30", "2026-02-28T22:00-08:00")) == six
}

test "a time has to exist, and to have an offset" {
  expect moment(
    each("", "2026-03-01", "2026-03-01T06:00", "2026-02-30T06:00Z", "06:00Z")
  ) fails :time
}

test "a length of time is in hours unless it has a unit" {
  expect lead(each("36", "36.0", "36h", "1d12h", "PT36H")) == 36h
  expect lead("0") == 0s
  expect window_length(each("1.5", "90m")) == 90m
  expect lead(each("", "-1", "-1h", "soon", "nan", "inf", "99999999999999999999")) fails :lead
  expect window_length(each("", "0", "0h", "-6")) fails :window
}

test "a third of an hour that was exported as a float is 20 minutes" {
  expect lead("0.3333333333333333") == 20m
  expect window_length("0.16666666666666666") == 10m
}

type Seconds = Int where 1 <= it <= 31_622_400  // up to a year

test "any length that was exported as a float reads back, in any unit" (seconds: Seconds) {
  (suffix, unit) = each(("", 3600.0), ("h", 3600.0), ("m", 60.0), ("d", 86_400.0))
  cell = "{(F64(seconds) / unit).to_fixed(each(12, 16))}{suffix}"
  expect lead(cell) == seconds * 1s
  expect window_length(cell) == seconds * 1s
}

test "a probability is from 0 to 1" {
  expect probability(each("0.3", ".30", "3e-1", "0.30000000000000004", "0.3000000119")) == 0.3
  expect probability("0") == 0
  expect probability("1") == 1
  expect probability(each("", "NA", "nan", "30", "30%", "1.000001", "-0.1")) fails :probability
}

test "a missing amount isn't zero" {
  expect amount(each("", "NA", "na", "NaN"), []) is none
  expect amount("0", []) == 0
  expect amount(each("0.8", "0.7999999999999999"), []) == 0.8
}

test "a code that wasn't named is refused" {
  expect amount(each("-999", "-0.1", "T", "M", "-", "inf", "1e99", "0,2"), []) fails :amount
}

fn named(words: [Str]) -> List<Code> {
  words.map(word => Code.read(word) else panic("it's a code"))
}

test "a named code matches by value, once the amount is rounded" {
  codes = named([each("9999", "9.999e3", "9999.0000000", "9999e0000"), "-999", "9999"])
  expect amount(each("9999", "9999.0", "9.999e3", "+09999", "9998.9999996"), codes) is none
  expect amount(each("-999", "-999.00", "-999.0000004", "", "NA", "NaN"), codes) is none
  expect amount("9998.999999", codes) fails :near_code(_, _)
  expect amount("9998.99", codes) == 9998.99
  expect amount("999", codes) == 999
  expect amount(each("-9999", "-999.000001", "T", "9999mm"), codes) fails :amount
}

test "a code may be too large to be an amount" {
  codes = named(["1e20", "-9.99e33", "9999999999999.5"])
  expect amount(each("1.0E+20", "100000000000000000000.0", "-999e31", "9999999999999.50"), codes)
    is none
  expect amount(each("-1e20", "100000000000000000001", "9999999999999"), codes) fails :amount
  expect amount("0.8", codes) == 0.8
  expect Code.read("9999999999999.0000001") is none
}

fn fate(units: i128, codes: [Code]) -> Str {
  found = amount(decimal.text(units, 6), codes) catch _ { return "refused" }
  if found is none { "missing" } else { "measured" }
}

// Tries the amounts on both sides of each limit around a code. All of them are in millionths.
fn expect_limits_around(code: i128) {
  codes = named(["-999", decimal.text(code, 6)])
  reach = code / 1_000_000
  for gap in [0, 1, reach / 2, reach, reach + 1] {
    for units in [code - gap, code + gap] {
      if not 0 <= units <= Int.max_value() { continue }
      expected = if gap == 0 { "missing" } else if gap <= reach { "refused" } else { "measured" }
      expect fate(units, codes) == expected
      expect fate(units, codes + named([decimal.text(units, 6)])) == "missing"
    }
  }
}

test "an amount is measured just if it's over a millionth of a code away" (code: Amount) {
  expect_limits_around(code.units)
}

test "the smallest codes have the same limits, and so do those too large to be amounts" {
  most = i128(Int.max_value())
  farthest = most * 1_000_000 / 999_999  // the largest code that any amount is near
  for code in [0, 999_999, 1_000_000, most, most + 1, most + 224_193, farthest, farthest + 1] {
    expect_limits_around(code)
  }

  expect fate(most, named(["1e13", "1e20", "1e999999", "-9223372036855"])) == "measured"
}

test "any amount or probability reads back as it's printed" (rain: Amount, chance: Probability) {
  expect amount("{rain}", []) == rain
  expect probability("{chance}") == chance
}
