// Percentages with four decimals, and the limits that a recipe sets in them. All of it is exact.
import big { Integer }
import system

const decimals = 4
const million = 1_000_000

// 100% is a million. Nothing bounds a yield or its limits, so an Int wouldn't do.
pub data Percent { millionths: Integer }

// Accepts only digits, with up to four more after a point.
pub fn Percent.parse(text: Str) -> Percent? {
  (whole, after_point) = text.cut('.')
  fraction = after_point else "0"
  if whole.is_empty() or not 1 <= fraction.size <= decimals { return none }
  digits = whole + fraction.pad_end(decimals, '0')
  Percent { millionths: (try big.Nat.parse_decimal(digits, system.no_limit)).to_integer() }
}

pub fn Percent.hundred() -> Percent { Percent { millionths: Integer.from_int(million) } }

pub fn Percent.is_above(self, other: Percent) -> Bool { @millionths.compare(other.millionths) > 0 }

pub Percent is Shown {
  fn text(self) -> Text {
    digits = @millionths.decimal().pad_start(decimals + 1, '0')
    point = digits.size - decimals
    "{digits[..point]}.{digits[point..]}%".without_trailing_zeros()
  }
}

pub data Limits { min: Percent, max: Percent }

pub Limits is Shown {
  fn text(self) -> Text { "{@min} to {@max}" }
}

// Whether `part`, as a percentage of `whole`, is within the limits or at one of them.
pub spec fn Limits.allows(self, part: Int, whole: Int) -> Bool {
  @min.millionths.value() * whole <= part * 1_000_000 <= @max.millionths.value() * whole
}

// Returns `part` as a percentage of `whole` if that's out of range, and none if it's allowed. It's
// rounded away from the range.
pub fn Limits.outlier(self, part: i128, whole: i128) -> Percent? {
  require whole > 0
  claim (result is none) == @allows(part, whole)

  // What's shown never looks as if it had passed.
  claim if result is some(shown) { not @allows(shown.millionths.value(), 1_000_000) }

  rounded_down = percentage(part, whole, :floor)
  if @min.is_above(rounded_down) { return rounded_down }
  rounded_up = percentage(part, whole, :ceiling)
  if rounded_up.is_above(@max) { rounded_up } else { none }
}

fn percentage(part: i128, whole: i128, rounding: Round) -> Percent {
  require whole > 0

  millionths = (part * million).div_round(whole, rounding) else never
  Percent { millionths: Integer.from_i128(millionths) }
}
