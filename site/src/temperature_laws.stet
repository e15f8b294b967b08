// What's proved about reading a temperature that's written in plain digits. None of this runs.
import ./numbers { a_written_number_reads_back, whole_number }
import ./temperature { Temperature }

// The digits after a point are a part of a degree, on the same side of zero as the degrees.
pub proof fn decimals_are_read_as_written(degrees: Int, decimals: Str, fraction: Int) {
  require 0 <= degrees <= 1_000_000 and 0 <= fraction <= 99
  require decimals.size <= 2 and decimals.parse_digits(10) == fraction

  spec value = 100 * degrees + if decimals.size == 1 { 10 * fraction } else { fraction }
  claim reads_as("{degrees}.{decimals}", value, decimals.size)
  claim reads_as("-{degrees}.{decimals}", -value, decimals.size)

  number_reads_back(degrees, 0)
  read_around_the_point("{degrees}", decimals, degrees, fraction)
  read_around_the_point("-{degrees}", decimals, -degrees, fraction)
}

// A day's temperature gets to Route study by being written in a field.
pub proof fn a_written_temperature_reads_back(temperature: Temperature) {
  require temperature.hundredths.abs() <= 100_000_000
  claim Temperature.read(temperature.plain()) == temperature

  (value, places) = (Int(temperature.hundredths), temperature.places)
  if places == 0 {
    a_written_number_reads_back(value / 100)
    prove reads_as(temperature.plain(), value, places)
  } else {
    degrees = value.abs() / 100
    fraction = if places == 1 { value.abs() % 100 / 10 } else { value.abs() % 100 }
    decimals = if places == 1 { "{fraction}" } else { fraction.zero_pad(2) }
    number_reads_back(fraction, 2)
    prove decimals.size == places
    decimals_are_read_as_written(degrees, decimals, fraction)
    if value < 0 {
      prove temperature.plain() == "-{degrees}.{decimals}"
    } else {
      prove temperature.plain() == "{degrees}.{decimals}"
    }

    prove reads_as(temperature.plain(), value, places)
  }
}

spec fn reads_as(typed: Str, hundredths: Int, places: Int) -> Bool {
  typed.size <= 30
    and Temperature.read(typed) is some(found)
    and found.hundredths == hundredths
    and found.places == places
}

proof fn read_around_the_point(before: Str, decimals: Str, degrees: Int, fraction: Int) {
  require is_plain(before) and not before.has('.') and before.to_int() == degrees
  require before.size <= 20 and degrees.abs() <= 1_000_000 and 0 <= fraction <= 99
  require is_plain(decimals) and decimals.size <= 2 and decimals.parse_digits(10) == fraction

  spec part = if decimals.size == 1 { 10 * fraction } else { fraction }
  spec value = 100 * degrees + if before.starts_with("-") { -part } else { part }
  claim reads_as("{before}.{decimals}", value, decimals.size)

  typed = "{before}.{decimals}"
  plain_text_is_read_as_it_is(before)
  plain_text_is_read_as_it_is(typed)
  prove typed.to_int() is none
  cut_join(before, '.', decimals)
}

spec fn is_plain(text: Str) -> Bool {
  every byte in text.bytes { byte is '0'..='9' | '-' | '.' }
}

proof fn plain_text_is_read_as_it_is(text: Str) {
  require is_plain(text)
  claim text.trim() == text and not text.starts_with("−")
  claim whole_number(text) == text.to_int()

  prove text.replace("−", "-") == text
}
