// All that an event does to a book. Only claims use this.
part of book

// Whether this book is what `was` becomes by this action. Each action's function proves it of
// itself, which keeps the proof of `record` short.
pub spec fn Book.follows(self, was: Book, date: Date, action: Action) -> Bool {
  opaque

  event = Event { date, action }

  // The grams leave and reach just the lots that were named, and the totals follow.
  has_weights = is_counted(action, was.stock.totals, @stock.totals) and every lot: Text {
    @grams_in(lot) == was.grams_in(lot) + grams_gained(lot, action)
  }

  // The test on record is the most recently made of those that cover the lot.
  has_tests = every lot: Text { @test_of(lot) == was.test_after(lot, event) }

  // A piece keeps its parent and its day, which say what later tests cover it.
  has_splits = every lot: Text { @split_of(lot) == was.split_after(lot, event) }

  // A lot's seed can be tested from the day that it was harvested, blended or returned.
  has_testable_since = every lot: Text {
    @testable_since(lot) == was.testable_since_after(lot, event)
  }

  // A crop is judged by a true count of its inspections, and by all that has come off its field.
  has_stages = every lot: Text { was.is_next_stage(lot, event, @stage_of(lot)) }
  has_visits = every lot: Text {
    @last_inspection_day(lot)
      == if action is :inspect(name, _) and name == lot {
        date
      } else {
        was.last_inspection_day(lot)
      }
  }

  has_fields = every field: Text { was.is_next_field(field, event, @fields.get(field)) }

  // No limit is set without an event to show for it.
  has_evidence = if was.is_shown_by(was.events) { @is_shown_by(was.events + [event]) } else { true }

  has_weights
    and has_tests
    and has_splits
    and has_testable_since
    and has_stages
    and has_visits
    and has_fields
    and has_evidence
    and @has_sales_after(was, event)
    and @has_returns_after(was, action)
}

proof fn logging_changes_nothing_else(was: Book, done: Book, logged: Book, event: Event) {
  require done.follows(was, event.date, event.action)
  require identical(logged.ids, done.ids),
    identical(logged.fields, done.fields),
    identical(logged.lots, done.lots)
  require identical(logged.pedigree, done.pedigree),
    identical(logged.stock, done.stock),
    identical(logged.ladder, done.ladder)
  require identical(logged.splits, done.splits), identical(logged.ledger, done.ledger)
  claim logged.follows(was, event.date, event.action)
}
