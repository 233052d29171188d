fn verdict_of(blocked: Size, free: Size) -> Verdict {
  Tally { blocked, free }.verdict(Thresholds {})
}

test "too little evidence is uncertain" {
  expect verdict_of(0, 0) == :uncertain
  expect verdict_of(1, 0) == :uncertain
  expect verdict_of(0, 1) == :uncertain
  expect verdict_of(2, 0) == :blocked
  expect verdict_of(0, 2) == :free
}

test "closely balanced evidence is uncertain, however much there is" {
  expect verdict_of(2, 1) == :uncertain
  expect verdict_of(69, 31) == :uncertain
  expect verdict_of(31, 69) == :uncertain
  expect verdict_of(70, 30) == :blocked
  expect verdict_of(30, 70) == :free
  expect verdict_of(1 << 56, 1 << 55) == :uncertain
}

test "the loosest thresholds leave a tie uncertain" (count: Size) {
  loosest = Thresholds { min_observations: 1, majority: 51 }
  expect Tally { blocked: count, free: count }.verdict(loosest) == :uncertain
}
