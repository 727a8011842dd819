test "a difference has the errors of both sides" {
  before = Estimate { value: 100, error: 2 }
  expect Estimate { value: 106, error: 3 }.minus(before).sign() == :positive
  expect Estimate { value: 94, error: 3 }.minus(before).sign() == :negative
  expect Estimate { value: each(95.0, 96.0, 100.0, 104.0, 105.0), error: 3 }.minus(before).sign()
    == :inconclusive
}

test "no change is inconclusive even with no error" {
  expect Estimate { value: 0, error: 0 }.sign() == :inconclusive
}

test "the text never understates the error, or hides that a value exceeds it" {
  expect "{Estimate { value: -12345.678, error: 0.011 }}" == "-12,345.68 ± 0.02"
  expect "{Estimate { value: 1.004, error: 0.009 }}" == "1.00 ± 0.02"
  expect "{Estimate { value: 0.0003, error: 0.00001 }}" == "0.0003 ± 0.0001"
  expect "{Estimate { value: -0.0003, error: 0.001 }}" == "0.00 ± 0.01"
}
