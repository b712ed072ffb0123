// When a lot may be sold, and what each event does to the sales on record. Only claims use this.
part of book

spec fn Book.can_supply(self, portion: Portion, on: Date) -> Bool {
  @ids.get(portion.lot) is some(id)
    and portion.weight <= @stock.held[id]
    and @is_fit_for_sale(id, on)
}

// Whether a lot is seed with a class, whose latest test meets that class's minimum and hasn't
// expired.
pub spec fn Book.is_fit_for_sale(self, id: LotId, on: Date) -> Bool {
  require id < @lots.size

  rank = @pedigree.ranks[id]
  @lots[id].is_seed()
    and rank != uncertified
    and @lots[id].latest_test is some(test)
    and @ladder.lowest_first.get(rank - 1) is some(class)
    and test.percent >= class.min_germination
    and not calendar.has_passed(class.test_months, test.date, on)
}

// Whether the sales are what those of `was` become by this event.
pub spec fn Book.has_sales_after(self, was: Book, event: Event) -> Bool {
  count = was.ledger.sales.size
  was.ledger.sales.is_prefix_of(@ledger.sales)
    and (every id in 0..count {
      @ledger.test_of(id) == was.sale_test_after(id, event)
        and @ledger.told[id] == was.told_after(id, event.action)
    })
    and if event.action is :sell(portion, buyer) {
      @ledger.sales.size == count + 1 and @has_new_sale(was, event.date, portion, buyer)
    } else {
      @ledger.sales.size == count
    }
}

// A sale goes out with the class and the test that its lot had, and that class is what's told.
spec fn Book.has_new_sale(self, was: Book, date: Date, portion: Portion, buyer: Text?) -> Bool {
  id = was.ledger.sales.size
  @ledger.sales.get(id) is some(sale)
    and sale.event == was.events.size
    and sale.date == date
    and sale.buyer == buyer
    and was.ids.get(portion.lot) == sale.lot
    and sale.weight == portion.weight
    and was.rank_held(portion.lot) == sale.sold_as
    and was.test_of(portion.lot) == @ledger.test_of(id)
    and @ledger.told[id] == :good_as(sale.sold_as)
}

// A sale's test gives way only to one that covers its lot, and was made by the sale's day.
spec fn Book.sale_test_after(self, id: SaleId, event: Event) -> Test {
  require id < @ledger.sales.size

  sale = @ledger.sales[id]
  if event.action is :germination(tested, percent, made)
      and @ids.get(tested) is some(source)
      and @splits.covers(source, made else event.date, sale.lot)
      and (made else event.date) <= sale.date {
    made_last(@ledger.test_of(id), Test { date: made else event.date, percent })
  } else {
    @ledger.test_of(id)
  }
}
