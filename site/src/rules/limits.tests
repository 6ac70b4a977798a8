import ./helpers { usual_limits }

test "the band follows the cable's length" {
  expect usual_limits.expected() == 10.00
  expect usual_limits.band() == Band { low: 8.80, high: 11.20 }

  // 620 m at 12.1 Ω/km is 7.502 Ω, give or take 0.7502 Ω and 0.2 Ω.
  longer = Limits { ..usual_limits, length: 620, ohms_per_km: 12.10 }
  expect longer.expected() == 7.50
  expect longer.band() == Band { low: 6.56, high: 8.45 }
}

test "a very short cable can still pass" {
  short = Limits { ..usual_limits, length: 1, ohms_per_km: 3.08, tolerance: 0, allowance: 0.01 }
  expect short.band() == Band { low: 0.00, high: 0.01 }
}

test "a reading gives the length that would explain it" {
  expect usual_limits.length_for(15.00) == 750
}
