import big { Integer }
import random

test "a difference has the errors of both sides" {
  before = Estimate { value: 100, error: 2 }
  expect Estimate { value: 106, error: 3 }.minus(before).sign() == :positive
  expect Estimate { value: 94, error: 3 }.minus(before).sign() == :negative
  expect Estimate { value: each(95.0, 96.0, 100.0, 104.0, 105.0), error: 3 }.minus(before).sign()
    == :inconclusive
}

test "no change is inconclusive even with no error" {
  expect Estimate { value: 0, error: 0 }.sign() == :inconclusive
}

test "the text never understates the error, or hides that a value exceeds it" {
  expect "{Estimate { value: -12345.678, error: 0.011 }}" == "-12,345.68 ± 0.02"
  expect "{Estimate { value: 1.004, error: 0.009 }}" == "1.00 ± 0.02"
  expect "{Estimate { value: 0.0003, error: 0.00001 }}" == "0.0003 ± 0.0001"
  expect "{Estimate { value: -0.0003, error: 0.001 }}" == "0.00 ± 0.01"
}

test "the printed range holds the true one, and gives the same verdict" (seed: u32) {
  var rng = random.new(seed)
  scale = 10.0.powi(if rng.chance(0.9) { rng.between(-20, 20) } else { rng.between(-300, 300) })
  value = rng.normal() * scale
  size = value.abs()
  for error in [0, size * 1e-13, size * rng.float(), size.nextafter(0), size, size * 3] {
    expect_faithful(Estimate { value, error })
  }
}

test "the printed range holds the true one for the largest and smallest numbers, and for a tie" {
  size = each(0.0, 5e-324, 1e-20, 0.005, 0.125, 1.005, 123456789012345.67, 1e23, F64.max_value())
  expect_faithful(Estimate { value: each(size, -size), error: each(0.0, 1e-20, 0.005, size) })
}

// Reads the text back, and compares it with the estimate in whole numbers, so nothing is rounded.
fn expect_faithful(estimate: Estimate) {
  (value_text, some(error_text)) = "{estimate}".cut_text(" ± ") else panic("there's no ±")
  places = places_in(value_text)
  expect places >= 2 and places_in(error_text) == places

  (value, error) = (digits_of(value_text), digits_of(error_text))
  sign = if value.abs().compare(error) > 0 { value.sign() } else { 0 }
  expect [Sign.negative, :inconclusive, :positive][sign + 1] == estimate.sign()

  // The error has grown by enough to cover the value's rounding, and by under 2 in its last place.
  moved = value.shl(1074).sub(scaled(estimate.value, places)).abs()
  growth = error.shl(1074).sub(scaled(estimate.error, places))
  expect moved.compare(growth) <= 0 and growth.shr(1075).is_zero()
}

fn places_in(number: Str) -> Size { number.cut('.').1?.size else 0 }

fn digits_of(number: Str) -> Integer {
  Integer.parse_decimal(number.replace(",", "").replace(".", "")) else panic("it isn't a number")
}

// Returns number * 10^places * 2^1074, which is always whole.
fn scaled(number: F64, places: Size) -> Integer {
  bits = Int(number.abs().bits())
  (exponent, fraction) = (bits >> 52, bits % (1 << 52))
  significand = if exponent == 0 { fraction } else { fraction + (1 << 52) }
  Integer.from_int(if number < 0 { -significand } else { significand })
    .shl(max(exponent - 1, 0))
    .mul(Integer.from_int(10).pow(places))
}

test "a value that exceeds its error is shown to, even if that takes more than 15 places" {
  expect "{Estimate { value: 1e-20, error: 1e-33 }}"
    == "0.000000000000000000010 ± 0.000000000000000000001"
}

test "a number that isn't finite is named" {
  expect "{Estimate { value: 1, error: F64.infinity() }}" == "1 ± Infinity"
}
