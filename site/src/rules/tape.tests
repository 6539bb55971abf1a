// Reads written lengths back as a quilter would, for the other tests to share.

// A length such as "2½ in" or "1.1 m", in marks.
pub fn marks_in(length: Str) -> Int {
  (number, some(symbol)) = length.cut(' ') else panic("a length has a symbol")
  match symbol {
    "in" => eighths_in(number)
    "yd" => eighths_in(number) * 36
    "cm" => tenths_in(number)
    "m" => tenths_in(number) * 100
    else => panic("that isn't a length's symbol")
  }
}

pub fn digits(text: Str) -> Int { text.parse_digits(10) else panic("those aren't digits") }

fn eighths_in(number: Str) -> Int {
  for (sign, count) in [("½", 4), ("¼", 2), ("¾", 6), ("⅛", 1), ("⅜", 3), ("⅝", 5), ("⅞", 7)] {
    if number.strip_suffix(sign) is some(whole) { return digits("0{whole}") * 8 + count }
  }

  digits(number) * 8
}

fn tenths_in(number: Str) -> Int {
  (whole, tenth) = number.cut('.')
  digits(whole) * 10 + digits(tenth else "0")
}
