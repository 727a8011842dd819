// A number that's only known to within some error.
import big { Integer }

// The true number is no further from `value` than `error`.
pub data Estimate { value: F64, error: F64 }

pub type Sign = negative | positive | inconclusive

pub fn Estimate.minus(self, other: Estimate) -> Estimate {
  claim identical(result.value, @value - other.value)
  claim identical(result.error, @error + other.error)

  Estimate { value: @value - other.value, error: @error + other.error }
}

pub fn Estimate.sign(self) -> Sign {
  // A value has a sign exactly when it's larger than its error.
  claim (result != :inconclusive) == (@value.abs() > @error)

  // The sign is never wrong, wherever within the error the truth lies.
  claim every truth: F64 {
    if @error >= 0 and @value - @error <= truth <= @value + @error {
      (if result == :negative { truth < 0 }) and (if result == :positive { truth > 0 })
    }
  }

  if @value > @error { :positive } else if @value < -@error { :negative } else { :inconclusive }
}

// This has two decimal places, or more if it takes more to show that the value exceeds its error.
Estimate is Shown {
  fn text(self) -> Text {
    (some(value), some(error)) =
      (specks_in(@value), specks_in(@error)) else return "{@value} ± {@error}"
    specks_in_one = Integer.from_int(1).shl(speck_bits)
    var places = 2
    loop {
      scale = Integer.from_int(10).pow(places)
      shown = rounded(value.mul(scale), error.mul(scale), specks_in_one)
      if @sign() == :inconclusive or shown.value.abs().compare(shown.error) > 0 {
        return "{with_point(shown.value, places)} ± {with_point(shown.error, places)}"
      }

      places += 1
    }
  }
}

// Rounding in floats would add an error of its own, so it's done in specks of 2^-speck_bits. These
// are so small that every finite float is a whole number of them.
const speck_bits = 1200
const fraction_bits = 53

fn specks_in(number: F64) -> Integer? {
  (fraction, exponent) = number.frexp()
  whole = try Integer.from_float(fraction.ldexp(fraction_bits))
  whole.shl(exponent - fraction_bits + speck_bits)
}

data Rounded { value: Integer, error: Integer }

// Returns the value and the error as whole numbers of `unit`.
fn rounded(value: Integer, error: Integer, unit: Integer) -> Rounded {
  require unit.sign() > 0

  // The error is rounded up, and also covers the rounding of the value.
  spec moved = (result.value.value() * unit.value() - value.value()).abs()
  claim moved + error.value() <= result.error.value() * unit.value()

  // It's never made much wider than that takes.
  claim result.error.value() * unit.value() < error.value() + 2 * unit.value()

  Rounded {
    value: value.div_rounded(unit, :half_up) else panic("the unit isn't 0"),
    error: error.add(unit.shr(1)).div_rounded(unit, :ceiling) else panic("the unit isn't 0"),
  }
}

// Writes the number with its last digits after a decimal point.
fn with_point(number: Integer, places: Size) -> Text {
  digits = number.abs().decimal().pad_start(places + 1, '0')
  point = digits.size - places
  sign = if number.negative { "-" } else { "" }
  "{sign}{digits[..point].with_commas()}.{digits[point..]}"
}
