// The rules for seed that a buyer returns. Only claims use this.
part of book

// Whether the returns are what those of `was` become by this action.
pub spec fn Book.has_returns_after(self, was: Book, action: Action) -> Bool {
  if action is :take_back(portion, buyer, _) {
    was.ids.get(portion.lot) is some(lot)
      and @ledger.returns == was.ledger.returns + [Return { buyer, lot, weight: portion.weight }]
  } else {
    @ledger.returns == was.ledger.returns
  }
}

// Returned seed is fit for sale only by a test that was made on or after the day that it came back,
// and no sale of it is ever judged by an older one.
pub proof fn returned_seed_needs_a_new_test(book: Book, event: Event, id: LotId, on: Date) {
  require book.events.has(event), id < book.lots.size
  require event.action is :take_back(_, _, into)
    and book.ids.get(into) is some(whole)
    and book.is_part_of(id, whole)
  decreases id

  claim book.lots[id].testable_since == event.date
  claim if book.is_fit_for_sale(id, on) {
    book.lots[id].latest_test is some(test) and event.date <= test.date
  }

  claim every sold, sale in book.ledger.sales {
    if sale.lot == id { event.date <= book.ledger.test_of(sold).date }
  }

  if event.action is :take_back(_, _, into) and book.ids.get(into) != id {
    returned_seed_needs_a_new_test(book, event, book.splits.origins[id].parent, on)
  }
}

// Sending seed back never gets it a better class than any sale of its lot went out as.
pub proof fn no_return_outranks_its_label(book: Book, event: Event, sale: Sale) {
  require book.events.has(event), book.ledger.sales.has(sale)

  claim if event.action is :take_back(portion, _, into) and book.ids.get(portion.lot) == sale.lot {
    book.rank_held(into) is some(rank) and rank <= sale.sold_as
  }
}
