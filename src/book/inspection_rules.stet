// What a finding leaves of a class, and when a lot was inspected. Only claims use this.
part of book

spec fn Book.rank_after_finding(self, rank: Int, finding: Finding) -> Int {
  match finding {
    :passed => rank
    :failed => uncertified
    :no_better_than(class) => min(rank, @ladder.rank_of(class) else rank)
  }
}

pub spec fn Book.last_inspection_day(self, lot: Str) -> Date? {
  if @ids.get(lot) is some(id) { @lots[id].last_inspected } else { none }
}

pub spec fn Book.was_inspected(self, lot: Str, on: Date) -> Bool {
  any event in @events {
    event.date == on and event.action is :inspect(name, _) and name == lot
  }
}
