import ./printed

fn number(digits: Str) -> Nat {
  Nat.parse_decimal(digits.replace(",", "")) else panic("a ceiling is a number")
}

fn shortened(digits: Str) -> Text { form_of(number(digits)) else "in full" }

test "a ceiling of a million or more gets three digits, and a unit or a power of ten" {
  expect shortened("999,999") == "in full"
  expect shortened("20,000,000") == "20 million"
  expect shortened("94,868,329") == "94.9 million"
  expect shortened("999,600,000") == "1 billion"
  expect shortened("4,800,000,000,000") == "4.8 trillion"
  expect shortened("1,250,000,000,000,000") == "1.25e15"
}

test "rounds up, even by a single row" {
  expect shortened("1,230,000") == "1.23 million"
  expect shortened("1,230,001") == "1.24 million"
  expect shortened("1,234,000") == "1.24 million"
  expect shortened("1" + "0".repeat(400)) == "1e400"
  expect shortened("1" + "0".repeat(399) + "1") == "1.01e400"
}

test "the unit is chosen after rounding" {
  expect shortened("0") == "in full"
  expect shortened("1,000,000") == "1 million"
  expect shortened("9,990,001") == "10 million"
  expect shortened("99,900,001") == "100 million"
  expect shortened("999,000,000") == "999 million"
  expect shortened("999,000,001") == "1 billion"
  expect shortened("999,000,000,000") == "999 billion"
  expect shortened("999,000,000,001") == "1 trillion"
  expect shortened("999,000,000,000,000") == "999 trillion"
  expect shortened("999,000,000,000,001") == "1e15"
  expect shortened("9,990,000,000,000,001") == "1e16"
}

test "drops zeros only from the end of a fraction" {
  expect shortened("1,050,000") == "1.05 million"
  expect shortened("10,500,000") == "10.5 million"
  expect shortened("150,000,000") == "150 million"
  expect shortened("150,000,000,000,000,000,000") == "1.5e20"
}

test "any three digits read back as themselves, and so does all that rounds up to them" {
  one = Nat.from_u64(1)
  for zeros in 4..=22 {
    for leading in 101..=1_000 {
      exact = number("{leading}" + "0".repeat(zeros))
      below = number("{leading - 1}" + "0".repeat(zeros))
      text = form_of(exact) else panic("it's above a million")
      expect printed.read_short_form(text) == exact
      expect form_of(below.add(one)) == text
      expect form_of(exact.checked_sub(one) else panic("it's positive")) == text
    }
  }
}
