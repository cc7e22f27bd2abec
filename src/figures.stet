// Writes exact numbers for the report, without an exponent.
import big { Integer }

// Writes `number` with its last `places` digits after the decimal point.
pub fn with_places(number: i128, places: Size) -> Text {
  if places == 0 { return number.text() }
  digits = number.text().trim_prefix("-").pad_start(places + 1, '0')
  whole = digits.first_bytes(digits.size - places)
  "{if number < 0 { "-" } else { "" }}{whole}.{digits.last_bytes(places)}"
}

// Writes a fraction to three significant figures.
pub fn three_significant(numerator: Integer, denominator: Integer) -> Text {
  if denominator.sign() <= 0 { panic("the denominator is above 0") }
  if numerator.is_zero() { return "0.00" }

  // Scale it down to three digits at most, and then up for as long as it still rounds to three.
  var top = numerator, bottom = denominator, zeros = "", places: Size = 0
  while not has_three_digits_at_most(top, bottom) {
    bottom = bottom.mul_int(10)
    zeros.add("0")
  }

  while has_three_digits_at_most(top.mul_int(10), bottom) {
    top = top.mul_int(10)
    places += 1
  }

  digits = top.div_rounded(bottom, :half_even)?.to_i128() else panic("it has three digits")
  with_places(digits, places) + zeros
}

// From 999.5, it would round to 1,000.
fn has_three_digits_at_most(top: Integer, bottom: Integer) -> Bool {
  top.abs().mul_int(2).compare(bottom.mul_int(1999)) < 0
}
