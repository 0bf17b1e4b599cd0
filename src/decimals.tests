import random

test "a number goes to the nearest, and an exact tie goes away from zero" {
  expect format(23.340250651041664, 4) == "23.3403" and format(9.996, 2) == "10"
  expect format(0.125, 2) == "0.13" and format(-0.125, 2) == "-0.13"
  expect format(2.5, 0) == "3" and format(-0.5, 0) == "-1"
  expect format(0.49999999999999994, 0) == "0"
}

test "there are no trailing zeros, no bare point, no minus zero and no exponent" {
  expect format(140, each(0, 2)) == "140" and format(52.5, 2) == "52.5"
  expect format(each(-0.004, -0.0, -1e-300), 2) == "0"
  expect format(2e-6, 6) == "0.000002" and format(-6e-7, 6) == "-0.000001"
  expect format(1e100, 6) == "1" + "0".repeat(100)
}

test "a large number gains no digits that it wasn't written with" {
  expect format(1000000000000.1, 6) == "1000000000000.1"
}

test "with no places, a number is written in full" {
  expect format(23.340250651041664, none) == "23.340250651041664" and format(2e-9, none) == "2e-9"
}

test "a number of any size is written plainly, and reads back rounded" (seed: u32, places: Places) {
  var rng = random.new(seed)
  number = (rng.float() - 0.5) * F64(10).powi(rng.below(32) - 8)
  text = format(number, places)

  (whole, fraction) = text.trim_prefix("-").cut('.')
  expect text != "-0" and whole.size > 0 and whole.bytes.all(byte => byte.is_digit())
  if fraction is some(digits) {
    expect digits.size <= places and digits.to_u64() is some(value) and value % 10 != 0
  }

  read = text.to_float() else panic("it isn't a number")
  expect (read - number).abs() <= 0.5 / F64(10).powi(places) + number.abs() * F64.epsilon()
  expect read == rounded(number, places) and format(read, places) == text
}
