// Values that several modules' tests share.
import time { Date }
import ./book { Book }
import ./events { Action, Event, Portion }
import ./ladder { Class, Ladder, Rank }

pub const breeder: Rank = 4
pub const foundation: Rank = 3
pub const registered: Rank = 2
pub const certified: Rank = 1

pub fn day(text: Str) -> Date { Date.read(text) else panic("a test's dates are valid") }

pub fn usual_classes() -> List<Class> {
  [
    Class { name: "Breeder", rest_years: 0, inspections: 0, min_germination: 70, test_months: 24 },
    Class {
      name: "Foundation",
      rest_years: 3,
      inspections: 2,
      min_germination: 80,
      test_months: 12,
    },
    Class {
      name: "Registered",
      rest_years: 2,
      inspections: 1,
      min_germination: 85,
      test_months: 9,
    },
    Class { name: "Certified", rest_years: 1, inspections: 1, min_germination: 85, test_months: 6 },
  ]
}

pub fn usual_ladder() -> Ladder {
  Ladder.new(usual_classes()) catch _ { panic("the usual classes make a ladder") }
}

pub fn log(edit book: Book, date: Str, action: Action) {
  book.record(Event { date: day(date), action })
}

pub fn part(lot: Str, weight: Int) -> Portion { Portion { lot, weight } }

// It has 1,000 g each of Breeder seed, B, and Registered seed, R.
pub fn stocked() -> Book {
  var book = Book.new(usual_ladder())
  log(edit book, "2020-01-01", :receive(part("B", 1000), "Breeder"))
  log(edit book, "2020-01-01", :receive(part("R", 1000), "Registered"))
  book
}

// It also has a field, North, whose rest began on 2020-01-01.
pub fn farm() -> Book {
  var book = stocked()
  log(edit book, "2020-01-01", :open_field("North", day("2020-01-01")))
  book
}

// Grows 500 g in North from 10 g of seed, with two inspections that pass.
pub fn grow(edit book: Book, year: Int, lot: Str, seed: Str) {
  log(edit book, "{year}-04-01", :plant(lot, "North", part(seed, 10)))
  log(edit book, "{year}-06-01", :inspect(lot, :passed))
  log(edit book, "{year}-07-01", :inspect(lot, :passed))
  log(edit book, "{year}-09-01", :harvest(part(lot, 500)))
}
