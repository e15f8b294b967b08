import ./test_helpers/sample_days { heat }

test "a temperature is planned as the next whole degree up" {
  expect ["43.6", "45.75", "43.5", "43.2", "43.01", "44", "44.0", "44.00"].map(
    typed => heat(typed).planned()
  ) == [44, 46, 44, 44, 44, 44, 44, 44]
  expect ["-5.6", "−5.01", "-5.0", "-0.4", "0.4"].map(typed => heat(typed).planned())
    == [-5, -5, -5, 0, 1]
}

test "its degrees are read as any whole number is, and it keeps its decimals" {
  expect [" 43.6 ", "+43.60", "043.05", "32.0", "−0.4", "-0.0", "1,00,000.5"].map(
    typed => heat(typed).plain()
  ) == ["43.6", "43.60", "43.05", "32.0", "-0.4", "0.0", "100000.5"]
  expect heat("-1234.50").amount().with_commas() == "-1,234.50"
}

test "anything else isn't guessed at" {
  expect Temperature.read(
    each(
      "",
      ".",
      "43.",
      ".6",
      "-.6",
      "43,6",
      "43.625",
      "43.600",
      "4.3.6",
      "43..6",
      "43 .6",
      "43. 6",
      "43.-6",
      "43.+6",
      "43.6e",
      "4,3.6",
      "43.६",
      "43.6°",
      "--0.4",
      "99999999999999999999.5",
      "9223372036854775807.5",
      "-9223372036854775808.5",
    )
  ) is none
}

test "every figure near zero or a summer's heat reads as its own value, and is written back" {
  (sign, degrees) = (each("", "-"), each(0, 1, 9, 10, 43))
  for fraction in 1..100 {
    typed = "{sign}{degrees}.{fraction.zero_pad(2)}"
    hundredths = (100 * degrees + fraction) * if sign == "" { 1 } else { -1 }
    expect (heat(typed).hundredths, heat(typed).plain()) == (i128(hundredths), typed)
    if fraction % 10 == 0 {
      short = typed[..typed.size - 1]
      expect (heat(short).hundredths, heat(short).plain()) == (i128(hundredths), short)
    }
  }
}

test "a whole temperature of any size is itself, with or without a point" (drawn: Int) {
  for degrees in [drawn, Int.min_value(), Int.max_value()] {
    for decimals in ["", ".0", ".00"] {
      found = heat("{degrees.with_commas()}{decimals}")
      expect found.is_whole() and found.planned() == degrees
      expect found.plain() == "{degrees}{decimals}"
    }
  }
}
