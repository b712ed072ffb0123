// Whether a lot's latest germination test lets it be sold.
import time { Date }
import ./calendar
import ./ladder { Class, Percent }

// `date` is the day that it was made, which may be before it was logged.
pub data Test { date: Date, percent: Percent }

// Of two tests that were made on one day, the one that was logged later counts.
pub spec fn made_last(on_record: Test?, logged: Test) -> Test {
  if on_record is some(test) and test.date > logged.date { test } else { logged }
}

// Whether this test counts in place of one that was logged before it.
pub fn Test.replaces(self, earlier: Test?) -> Bool {
  if earlier is some(test) { test.date <= @date } else { true }
}

pub table Verdict | meaning: Str {
  current         | "its test is current"
  untested        | "it hasn't been tested"
  expired         | "its test has expired"
  too_low         | "its germination is too low"
}

// Judges a test by the class that its lot holds now.
pub fn judge(latest: Test?, class: Class, on: Date) -> Verdict {
  claim (result == :current)
    == (latest is some(test)
      and test.percent >= class.min_germination
      and not calendar.has_passed(class.test_months, test.date, on))

  test = latest else return :untested
  if test.percent < class.min_germination { return :too_low }
  if calendar.has_passed(class.test_months, test.date, on) { :expired } else { :current }
}

// The first day that the test is too old, or none if that's after the year 9999.
pub fn Test.expiry(self, class: Class) -> Date? {
  claim every on: Date {
    (result is some(end) and on >= end) == calendar.has_passed(class.test_months, @date, on)
  }

  @date.plus_months(class.test_months)
}

// Waiting never makes a lot fit for sale again.
pub proof fn never_revives(latest: Test?, class: Class, on: Date, later: Date) {
  require on <= later
  claim if judge(latest, class, later) == :current { judge(latest, class, on) == :current }
}
