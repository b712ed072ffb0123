// Periods that are counted in calendar months, such as a test's life and a field's rest.
import time { Date }

// Whether `months` whole months have gone by. A period that starts on the 31st, and ends in a
// shorter month, is over on that month's last day.
pub fn has_passed(months: Size, since: Date, on: Date) -> Bool {
  spec apart = (on.year - since.year) * 12 + on.month - since.month
  spec last_day = time.days_in_month(on.year, on.month)

  claim result == (apart > months or (apart == months and on.day >= min(since.day, last_day)))

  // With no such date, the period ends after the year 9999.
  since.plus_months(months) is some(end) and on >= end
}
