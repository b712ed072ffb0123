// The sale rule, and which test it goes by. Only claims use this.
part of book

spec fn Book.can_supply(self, portion: Portion, on: Date) -> Bool {
  @ids.get(portion.lot) is some(id)
    and portion.weight <= @stock.held[id]
    and @is_fit_for_sale(id, on)
}

// Whether a lot is seed with a class, whose latest test meets that class's minimum and hasn't
// expired.
pub spec fn Book.is_fit_for_sale(self, id: LotId, on: Date) -> Bool {
  require id < @lots.size

  rank = @pedigree.ranks[id]
  @lots[id].is_seed()
    and rank != uncertified
    and @lots[id].latest_test is some(test)
    and @ladder.lowest_first.get(rank - 1) is some(class)
    and test.percent >= class.min_germination
    and not calendar.has_passed(class.test_months, test.date, on)
}

// A lot that isn't in the book yet has none.
pub spec fn Book.test_of(self, lot: Str) -> Test? {
  if @ids.get(lot) is some(id) { @lots[id].latest_test } else { none }
}

// The test that covers a lot once this event has been logged.
pub spec fn Book.test_after(self, lot: Str, event: Event) -> Test? {
  match event.action {
    :germination(tested, percent) if lot == tested => Test { date: event.date, percent }
    :split(source, pieces) if names(pieces, lot) => @test_of(source)
    :blend(mixture, _) if lot == mixture => none
    :receive(portion, _) | :harvest(portion) if lot == portion.lot => none
    else => @test_of(lot)
  }
}

spec fn names(portions: [Portion], lot: Str) -> Bool {
  any portion in portions { portion.lot == lot }
}
