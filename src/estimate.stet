// A number that's only known to within some error.

// The true number is no further from `value` than `error`.
pub data Estimate { value: F64, error: F64 }

pub type Sign = negative | positive | inconclusive

pub fn Estimate.minus(self, other: Estimate) -> Estimate {
  claim identical(result.value, @value - other.value)
  claim identical(result.error, @error + other.error)

  Estimate { value: @value - other.value, error: @error + other.error }
}

pub fn Estimate.sign(self) -> Sign {
  // A value has a sign exactly when it's larger than its error.
  claim (result != :inconclusive) == (@value.abs() > @error)

  // The sign is never wrong, wherever within the error the truth lies.
  claim every truth: F64 {
    if @error >= 0 and @value - @error <= truth <= @value + @error {
      (if result == :negative { truth < 0 }) and (if result == :positive { truth > 0 })
    }
  }

  if @value > @error { :positive } else if @value < -@error { :negative } else { :inconclusive }
}

// This has two decimal places, or more if it takes more to show that the value exceeds its error.
Estimate is Shown {
  fn text(self) -> Text {
    var places = 2
    while places < 15 and @rounded(places).sign() != @sign() { places += 1 }
    shown = @rounded(places)
    "{shown.value.to_fixed(places).with_commas()} ± {shown.error.to_fixed(places).with_commas()}"
  }
}

// The error is rounded up, and also covers the rounding of the value.
fn Estimate.rounded(self, places: Int) -> Estimate {
  scale = 10.0.powi(places)
  units = (@value * scale).round() + 0.0  // Adding zero turns -0 into 0.
  Estimate { value: units / scale, error: (@error * scale + 0.5).ceil() / scale }
}
