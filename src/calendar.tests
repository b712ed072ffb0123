import ./samples { day }

test "a period is over on the same day of a later month" {
  expect not has_passed(6, day("2026-09-15"), day("2027-03-14"))
  expect has_passed(6, day("2026-09-15"), day("2027-03-15"))
  expect has_passed(0, day("2026-09-15"), day("2026-09-15"))
}

test "a period that ends in a shorter month is over on its last day" {
  expect not has_passed(6, day("2026-08-31"), day("2027-02-27"))
  expect has_passed(6, day("2026-08-31"), day("2027-02-28"))
  expect has_passed(12, day("2024-02-29"), day("2025-02-28"))
}

expect not has_passed(12, day("9999-01-01"), day("9999-12-31"))
