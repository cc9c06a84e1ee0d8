// The numbers that a user's files have in place of a missing amount, such as 9999 or -999.
import decimal { Unbounded }

// A cell's value, once it's rounded.
pub type Number = Decimal(6)

// One such as 1e20 is too large to be a Number, and so to be an amount, but is a code all the same.
pub type Code = usual(Number) | huge(Unbounded)

pub Code is Shown {
  fn text(self) -> Text {
    match self {
      :usual(value) => "{value}"
      :huge(value) => "{value}"
    }
  }
}

pub Code is FromText {
  misfit = "has to be a number with at most 6 decimal places"

  fn read(text: Str) -> Code? {
    value = try Unbounded.read(text)
    if value.to<Number>() is some(usual) { return :usual(usual) }
    (_, places) = value.size()
    if places <= Number.places { :huge(value) } else { none }
  }
}

// A cell is one of the codes, or else has its own value, which is none if it isn't a Number.
pub type Lookup = coded | uncoded(Number?)

// A huge code has to equal the cell exactly, and a usual one its rounded value. Rounding waits
// until it's needed, since it would make a file that's full of huge codes a third slower to read.
pub inline fn look_up(cell: Str, codes: [Code], round: fn(Str) -> Number?) -> Lookup {
  if codes.any(code => code is :huge(huge) and Unbounded.read(cell) == huge) { return :coded }
  rounded = round(cell)
  if rounded is some(value) and codes.has(:usual(value)) { :coded } else { :uncoded(rounded) }
}

// Says whether the amount differs from the code by at most one part in a million of the code.
pub fn Code.is_near(self, amount: Number) -> Bool {
  claim if self is :usual(code) and amount >= 0 {
    result == (999_999 * code.units <= 1_000_000 * amount.units <= 1_000_001 * code.units)
  }

  match self {
    :usual(code) => (i128(code.units) - amount.units).abs() * 1_000_000 <= i128(code.units).abs()
    :huge(code) => is_just_below(amount, code)
  }
}

// Says whether the amount is at least 999,999 millionths of a huge code. Such a code is beyond the
// largest Number, about 9.2 trillion, so nearly every amount is ruled out without the slow part.
fn is_just_below(amount: Number, huge: Unbounded) -> Bool {
  if amount < 9_000_000_000_000 or huge.is_negative { return false }
  farthest = decimal.text(i128(amount.units) * 1_000_000 / 999_999, Number.places)
  huge.compare(Unbounded.read(farthest) else panic("it was printed as a number")) <= 0
}
