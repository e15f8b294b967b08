// Reads a number as people type it, and writes it back. The route, the days, the share and the
// sheet's cells all go by this.

// Commas have to be all in thousands or all Indian, since "42,5" isn't meant as 425.
pub fn whole_number(typed: Str) -> Int? {
  text = typed.trim().replace("−", "-")
  number = try text.replace(",", "").to_int()
  if not text.has(',') { return number }
  if text == number.with_commas() or text == with_indian_commas(number) { number } else { none }
}

// The last three digits are a group, and those before them go in pairs, as in 1,23,45,678.
fn with_indian_commas(number: Int) -> Text {
  plain = "{number}"
  var text = "", left = Int(plain.size)
  for character in plain.chars {
    text.push_char(character)
    left -= 1
    if character.is_digit() and left >= 3 and left % 2 == 1 { text.push(',') }
  }

  text
}

// The sliders, the diagram and the airports all fill in a field by writing a number there.
pub proof fn a_written_number_reads_back(number: Int) {
  require number.abs() <= 1_000_000
  claim whole_number("{number}") == number
}

// A number of any unit, with the `places` decimals that it was typed with. It's how a whole number
// and a temperature are both held against the table's range, and shown in a warning.
pub data Amount { hundredths: i128, places: Int }

pub fn Amount.whole(number: Int) -> Amount { Amount { hundredths: 100 * i128(number), places: 0 } }

// With its decimals, and no commas.
pub fn Amount.plain(self) -> Text { @written(units => "{units}") }

pub fn Amount.with_commas(self) -> Text { @written(units => units.with_commas()) }

fn Amount.written(self, write: fn(Int) -> Text) -> Text {
  before = if -100 < @hundredths < 0 { "-0" } else { write(Int(@hundredths / 100)) }
  fraction = Int(@hundredths % 100).abs()
  match @places {
    0 => before
    1 => "{before}.{fraction / 10}"
    else => "{before}.{fraction.zero_pad(2)}"
  }
}
