// A temperature as a weather record gives it, and the whole degrees that it's planned as.
import ./numbers { Amount, whole_number }

// `places` is how many decimals it was written with. Any Int's worth of degrees can be typed, so
// the hundredths need a wider number.
pub type Temperature { pub readonly hundredths: i128, pub readonly places: Int }
  claim 100 * Int.min_value() <= @hundredths <= 100 * Int.max_value()
  claim @places == 2
    or (@places == 1 and @hundredths % 10 == 0)
    or (@places == 0 and @hundredths % 100 == 0)

pub fn Temperature.whole(degrees: Int) -> Temperature {
  Temperature { hundredths: 100 * i128(degrees), places: 0 }
}

// A whole number, which may be followed by a point and one or two digits.
pub fn Temperature.read(typed: Str) -> Temperature? {
  // Whatever was a temperature before there were decimals is still the same one.
  claim if whole_number(typed) is some(degrees) { result?.hundredths == 100 * degrees }

  if whole_number(typed) is some(degrees) { return Temperature.whole(degrees) }
  (before, some(decimals)) = typed.trim().cut('.') else return none
  if before.trim().size != before.size or decimals.size > 2 { return none }

  degrees = try whole_number(before)
  fraction = (try decimals.parse_digits(10)) * if decimals.size == 1 { 10 } else { 1 }

  // The degrees of "-0.4" don't show that it's below zero.
  is_negative = before.starts_with("-") or before.starts_with("−")
  hundredths = 100 * i128(degrees) + if is_negative { -fraction } else { fraction }
  if not (100 * i128(Int.min_value()) <= hundredths <= 100 * i128(Int.max_value())) { return none }
  Temperature { hundredths, places: decimals.size }
}

// Rounded up, since a runway lifts more in cooler air than it does in the real one.
pub fn Temperature.planned(self) -> Int {
  claim 100 * (result - 1) < @hundredths <= 100 * result

  Int((@hundredths + 99).floor_div(100))
}

pub fn Temperature.is_whole(self) -> Bool { @hundredths % 100 == 0 }

pub fn Temperature.amount(self) -> Amount { Amount { hundredths: @hundredths, places: @places } }

pub fn Temperature.plain(self) -> Text { @amount().plain() }
