test "a difference has the errors of both sides" {
  before = Estimate { value: 100, error: 2 }
  expect Estimate { value: 106, error: 3 }.minus(before).sign() == :positive
  expect Estimate { value: 94, error: 3 }.minus(before).sign() == :negative
  expect Estimate { value: each(95.0, 96.0, 100.0, 104.0, 105.0), error: 3 }.minus(before).sign()
    == :inconclusive
}

test "no change is inconclusive even with no error" {
  expect Estimate { value: 0, error: 0 }.sign() == :inconclusive
}
