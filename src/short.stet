// Writes big ceilings in short form, such as "4.8 trillion". They're always rounded up, since a
// ceiling that was rounded down could be exceeded.
import big { Nat }

const smallest_shortened: u64 = 1_000_000

// The number `leading` × 10^`zeros`. It has 1,000 in front only when rounding has carried.
data Rounded { leading: u64, zeros: Size }

// Returns none for a ceiling that stays in full.
pub fn form_of(rows: Nat) -> Text? {
  claim (result is none) == (rows.value() < 1_000_000)

  if rows.compare(Nat.from_u64(smallest_shortened)) < 0 { return none }
  rounded = round_up(rows)
  digits = "{rounded.leading}"
  exponent = rounded.zeros + digits.size - 1
  match exponent {
    6..=8 => "{with_point(digits, exponent - 5)} million"
    9..=11 => "{with_point(digits, exponent - 8)} billion"
    12..=14 => "{with_point(digits, exponent - 11)} trillion"
    else => "{with_point(digits, 1)}e{exponent}"
  }
}

// Rounds up to three significant digits.
fn round_up(rows: Nat) -> Rounded {
  require rows.compare(Nat.from_u64(100)) >= 0

  // Whatever stays within the ceiling stays within its short form.
  claim rows.value() <= result.leading * 10.power(result.zeros)

  // It keeps three of the ceiling's digits, and the last of them couldn't be any lower.
  claim 100 * 10.power(result.zeros) <= rows.value() < 1_000 * 10.power(result.zeros)
  claim (result.leading - 1) * 10.power(result.zeros) < rows.value()

  var unit = Nat.from_u64(1), zeros: Size = 0
  while unit.mul(Nat.from_u64(1_000)).compare(rows) <= 0 {
    invariant unit.value() == 10.power(zeros) and 100 * unit.value() <= rows.value()

    unit = unit.mul(Nat.from_u64(10))
    zeros += 1
  }

  division = rows.div_rem(unit) else panic("a power of ten isn't 0")
  kept = division.quotient.to_u64() else panic("the quotient has three digits")
  Rounded { leading: if division.remainder.is_zero() { kept } else { kept + 1 }, zeros }
}

// Puts a decimal point after the first `count` digits, unless only zeros would follow it.
fn with_point(digits: Str, count: Size) -> Text {
  fraction = digits[count..]
  if fraction.is_empty() { return digits }
  "{digits[..count]}.{fraction}".without_trailing_zeros()
}
