test "whole numbers are read as people write them" {
  expect [" 2240 ", "2,240", "+40", "-40", "−40"].map(text => whole_number(text))
    == [2240, 2240, 40, -40, -40]
}

test "a number is read with its commas, and not with one anywhere else" (number: i32, at: u8) {
  expect whole_number(Int(number).with_commas()) == Int(number)
  digits = "{number}"
  cut = Int(at) % (digits.size + 1)
  typed = "{digits[..cut]},{digits[cut..]}"
  expect (whole_number(typed) is none) == (typed != Int(number).with_commas())
}

// Whether the last group has three digits, the first has from one to `size`, and the rest have
// `size`.
fn is_grouped_by(size: Int, groups: [Int]) -> Bool {
  last = groups.size - 1
  groups[last] == 3 and 1 <= groups[0] <= size and groups[1..last].all(group => group == size)
}

test "wherever its commas are, a number is read just if they're all Indian or all in thousands" {
  (sign, digits) = (each("", "-", "−"), "9081726354"[..each(1..=10)])
  value = (digits.to_int() else panic("those are digits")) * if sign == "" { 1 } else { -1 }

  // Each bit puts a comma before a digit, or after the last.
  for commas in 1..2.pow(digits.size + 1) {
    var typed = ""
    for at in 0..=digits.size {
      if (commas >> at) & 1 == 1 { typed.push(',') }
      if at < digits.size { typed.add(digits[at..at + 1]) }
    }

    groups = typed.split(',').list().map(group => Int(group.size))
    is_right = is_grouped_by(2, groups) or is_grouped_by(3, groups)
    expect (typed, whole_number("{sign}{typed}")) == (typed, if is_right { value } else { none })
  }
}

test "anything else isn't guessed at" {
  expect whole_number(
    each("", "-", "42.5", "42,5", "2,24", "4 4", "1e3", "hot", "99999999999999999999")
  ) is none
}

test "a whole amount of any size is written as its number is" (drawn: Int) {
  for number in [drawn, Int.min_value(), Int.max_value()] {
    expect Amount.whole(number).with_commas() == number.with_commas()
  }
}
