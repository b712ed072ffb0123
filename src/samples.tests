// Values that several modules' tests share.
import time { Date }
import ./ladder { Class, Ladder, Rank }

pub const breeder: Rank = 4
pub const foundation: Rank = 3
pub const registered: Rank = 2
pub const certified: Rank = 1

pub fn day(text: Str) -> Date { Date.read(text) else panic("a test's dates are valid") }

pub fn usual_classes() -> List<Class> {
  [
    Class { name: "Breeder", rest_years: 0, inspections: 0, min_germination: 70, test_months: 24 },
    Class {
      name: "Foundation",
      rest_years: 3,
      inspections: 2,
      min_germination: 80,
      test_months: 12,
    },
    Class {
      name: "Registered",
      rest_years: 2,
      inspections: 1,
      min_germination: 85,
      test_months: 9,
    },
    Class { name: "Certified", rest_years: 1, inspections: 1, min_germination: 85, test_months: 6 },
  ]
}

pub fn usual_ladder() -> Ladder {
  Ladder.new(usual_classes()) catch _ { panic("the usual classes make a ladder") }
}
