// How a road slows down as it fills. This is the Bureau of Public Roads formula:
//
//     travel time = minutes + delay * (flow / capacity) ^ power

// These ranges are far wider than any real road needs. They keep every time and total finite, even
// if the largest possible number of trips all take the same road.
pub type Minutes = F64 where 0 <= it <= 1e6
pub type Capacity = F64 where 1 <= it <= 1e9
pub type Power = Int where 1 <= it <= 10

const usual_delay_share = 0.15

pub data Curve {
  minutes: Minutes,  // the travel time when the road is empty
  capacity: Capacity,
  delay: Minutes? = none,  // the extra time at capacity, if it isn't the usual share of `minutes`
  power: Power = 4,
}

pub fn Curve.delay_at_capacity(self) -> F64 { @delay else usual_delay_share * @minutes }

// Writing out the usual delay changes no setting, though it may round differently.
pub fn Curve.has_same_settings(self, other: Curve) -> Bool {
  claim if self == other { result }
  claim if result { other == Curve { ..self, delay: other.delay } }

  delay = @delay_at_capacity()
  (@minutes, @capacity, @power) == (other.minutes, other.capacity, other.power)
    and (delay - other.delay_at_capacity()).abs() <= 2 * F64.epsilon() * delay
}

pub fn Curve.delay_at(self, flow: F64) -> F64 {
  @delay_at_capacity() * (flow / @capacity).powi(@power)
}

// Returns the minutes that one more trip would add to the travel time.
pub fn Curve.slope_at(self, flow: F64) -> F64 {
  @delay_at_capacity() * F64(@power) * (flow / @capacity).powi(@power - 1) / @capacity
}

// Returns the average delay over all the flows from one to the other. It doesn't subtract two
// integrals, so it stays accurate when the flows are almost equal.
pub fn Curve.mean_delay(self, from: F64, to: F64) -> F64 {
  (start, end) = (from / @capacity, to / @capacity)
  var sum = 1.0, end_power = 1.0
  for _ in 0..@power {
    end_power *= end
    sum = sum * start + end_power
  }

  @delay_at_capacity() * sum / F64(@power + 1)
}
