import ./samples { day }

const class = Class {
  name: "C",
  rest_years: 0,
  inspections: 0,
  min_germination: 85,
  test_months: 6,
}

test "a test is current until the day that it expires" {
  latest = Test { date: day("2026-09-15"), percent: 85 }
  expect latest.expiry(class) == day("2027-03-15")
  expect judge(latest, class, day("2026-09-15")) == :current
  expect judge(latest, class, day("2027-03-14")) == :current
  expect judge(latest, class, day("2027-03-15")) == :expired
}

test "a lot needs a test that meets its class's minimum" {
  on = day("2026-09-15")
  expect judge(none, class, on) == :untested
  expect judge(Test { date: on, percent: 84 }, class, on) == :too_low
}
