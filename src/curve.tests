test "a road is 15% slower at capacity, and much slower beyond it" {
  curve = Curve { minutes: 10, capacity: 1000 }
  expect curve.time_at(0) == 10 and curve.time_at(1000) == 11.5 and curve.time_at(2000) == 34
}

test "a road can have its own delay and power" {
  curve = Curve { minutes: 0, capacity: 4000, delay: 40, power: 1 }
  expect curve.time_at(2000) == 20 and curve.slope_at(0) == 0.01
}

test "the slope is how fast the time rises" (power: Power, trips: u8) {
  curve = Curve { minutes: 3, capacity: 100, power }
  flow = F64(trips) + 1
  rise = (curve.delay_at(flow + 1e-5) - curve.delay_at(flow - 1e-5)) / 2e-5
  expect (rise / curve.slope_at(flow)).is_near(1, 1e-6)
}

test "the largest flow has a finite total time on any road" (curve: Curve) {
  flow = F64(Int.max_value())
  expect (flow * flow * curve.time_at(flow)).is_finite()
}

test "the mean delay is the area under the curve, over its width" (power: Power) {
  curve = Curve { minutes: 3, capacity: 1, delay: 1, power }
  area = (3.0.powi(power + 1) - 1) / F64(power + 1)
  expect curve.mean_delay(1, 3).is_near(area / 2, 1e-9)
  expect curve.mean_delay(3, 1).is_near(area / 2, 1e-9)
  expect curve.mean_delay(2, 2).is_near(curve.delay_at(2), 1e-9)
}

test "settings are the same if the usual delay is written out, and not if any differs" (
  tenths: u16,
) {
  curve = Curve { minutes: F64(tenths) / 10, capacity: 100 }
  expect curve.has_same_settings(Curve { ..curve, delay: F64(15 * Int(tenths)) / 1000 })
  for other in [
    Curve { ..curve, minutes: curve.minutes + 1, delay: curve.delay_at_capacity() },
    Curve { ..curve, capacity: 101 },
    Curve { ..curve, delay: curve.delay_at_capacity() + 1e-9 },
    Curve { ..curve, power: 3 },
  ] {
    expect not curve.has_same_settings(other)
  }
}
