test "the slope is how fast the time rises" (power: Power, trips: u8) {
  curve = Curve { minutes: 3, capacity: 100, power }
  flow = F64(trips) + 1
  rise = (curve.delay_at(flow + 1e-5) - curve.delay_at(flow - 1e-5)) / 2e-5
  expect (rise / curve.slope_at(flow)).is_near(1, 1e-6)
}

test "the mean delay is the area under the curve, over its width" (power: Power) {
  curve = Curve { minutes: 3, capacity: 1, delay: 1, power }
  area = (3.0.powi(power + 1) - 1) / F64(power + 1)
  expect curve.mean_delay(1, 3).is_near(area / 2, 1e-9)
  expect curve.mean_delay(3, 1).is_near(area / 2, 1e-9)
  expect curve.mean_delay(2, 2).is_near(curve.delay_at(2), 1e-9)
}

test "settings are the same if the usual delay is written out, and not if any differs" (
  tenths: u16,
) {
  curve = Curve { minutes: F64(tenths) / 10, capacity: 100 }
  expect curve.has_same_settings(Curve { ..curve, delay: F64(15 * Int(tenths)) / 1000 })
  for other in [
    Curve { ..curve, minutes: curve.minutes + 1, delay: curve.delay_at_capacity() },
    Curve { ..curve, capacity: 101 },
    Curve { ..curve, delay: curve.delay_at_capacity() + 1e-9 },
    Curve { ..curve, power: 3 },
  ] {
    expect not curve.has_same_settings(other)
  }
}
