// A number that's only known to within some error.

// The true number is no further from `value` than `error`.
pub data Estimate { value: F64, error: F64 }

pub type Sign = negative | positive | inconclusive

pub fn Estimate.minus(self, other: Estimate) -> Estimate {
  claim identical(result.value, @value - other.value)
  claim identical(result.error, @error + other.error)

  Estimate { value: @value - other.value, error: @error + other.error }
}

pub fn Estimate.sign(self) -> Sign {
  // A value has a sign exactly when it's larger than its error.
  claim (result != :inconclusive) == (@value.abs() > @error)

  // The sign is never wrong, wherever within the error the truth lies.
  claim every truth: F64 {
    if @error >= 0 and @value - @error <= truth <= @value + @error {
      (if result == :negative { truth < 0 }) and (if result == :positive { truth > 0 })
    }
  }

  if @value > @error { :positive } else if @value < -@error { :negative } else { :inconclusive }
}
