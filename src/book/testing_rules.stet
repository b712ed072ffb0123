// Which germination test a lot goes by, and how early one can have been made. Only claims use this.
part of book

// A lot that isn't in the book yet has none.
pub spec fn Book.test_of(self, lot: Str) -> Test? {
  if @ids.get(lot) is some(id) { @lots[id].latest_test } else { none }
}

// The test that covers a lot once this event has been logged.
pub spec fn Book.test_after(self, lot: Str, event: Event) -> Test? {
  match event.action {
    :germination(tested, percent, made) if @covers(tested, made else event.date, lot) =>
      made_last(@test_of(lot), Test { date: made else event.date, percent })
    :split(source, pieces) if names(pieces, lot) => @test_of(source)
    :blend(new, _) | :take_back(_, _, new) if lot == new => none
    :receive(portion, _) | :harvest(portion) if lot == portion.lot => none
    else => @test_of(lot)
  }
}

// Whether a test that's logged now, and was made on that day, covers this lot.
spec fn Book.covers(self, tested: Str, made: Date, lot: Str) -> Bool {
  @ids.get(tested) is some(source)
    and @ids.get(lot) is some(id)
    and @splits.covers(source, made, id)
}

spec fn Lot.is_testable_on(self, day: Date) -> Bool {
  if @testable_since is some(since) { since <= day } else { true }
}

proof fn pieces_share_testable_since(book: Book, tested: LotId, made: Date, id: LotId) {
  require id < book.lots.size, book.splits.covers(tested, made, id)
  decreases id
  claim tested <= id and book.lots[id].testable_since == book.lots[tested].testable_since

  if id != tested {
    pieces_share_testable_since(book, tested, made, book.splits.origins[id].parent)
  }
}

// The earliest day that a lot's test can have been made. Received seed has none.
spec fn Book.testable_since(self, lot: Str) -> Date? {
  if @ids.get(lot) is some(id) { @lots[id].testable_since } else { none }
}

// The same, once this event has been logged.
spec fn Book.testable_since_after(self, lot: Str, event: Event) -> Date? {
  match event.action {
    :harvest(portion) if lot == portion.lot => event.date
    :blend(new, _) | :take_back(_, _, new) if lot == new => event.date
    :split(source, pieces) if names(pieces, lot) => @testable_since(source)
    :receive(portion, _) if lot == portion.lot => none
    else => @testable_since(lot)
  }
}

// Other projects' claims know those two by these names. Nothing here uses them.
pub spec fn Book.first_test_day(self, lot: Str) -> Date? { @testable_since(lot) }

pub spec fn Book.first_test_day_after(self, lot: Str, event: Event) -> Date? {
  @testable_since_after(lot, event)
}
