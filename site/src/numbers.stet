// Reads a number as people type it, for the route, the days, the share and the sheet's cells.

// Commas have to be all in thousands or all Indian, since "42,5" isn't meant as 425.
pub fn whole_number(typed: Str) -> Int? {
  text = typed.trim().replace("−", "-")
  number = try text.replace(",", "").to_int()
  if not text.has(',') { return number }
  if text == number.with_commas() or text == with_indian_commas(number) { number } else { none }
}

// The last three digits are a group, and those before them go in pairs, as in 1,23,45,678.
fn with_indian_commas(number: Int) -> Text {
  plain = "{number}"
  var text = "", left = Int(plain.size)
  for character in plain.chars {
    text.push_char(character)
    left -= 1
    if character.is_digit() and left >= 3 and left % 2 == 1 { text.push(',') }
  }

  text
}

// The sliders, the diagram and the airports all fill in a field by writing a number there.
pub proof fn a_written_number_reads_back(number: Int) {
  require number.abs() <= 1_000_000
  claim whole_number("{number}") == number
}
