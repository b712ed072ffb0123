// The rules for a sale's standing, and for who must be told of it. Only claims use this.
part of book

// The class that a sale's lot holds now, if the sale's test meets that class's minimum and was
// within that class's life on the sale's day.
pub spec fn Book.standing_by_rule(self, id: SaleId) -> Standing {
  require id < @ledger.sales.size

  sale = @ledger.sales[id]
  test = @ledger.test_of(id)
  if @pedigree.ranks.get(sale.lot) is some(rank)
      and @ladder.lowest_first.get(rank - 1) is some(class)
      and test.percent >= class.min_germination
      and not calendar.has_passed(class.test_months, test.date, sale.date) {
    :good_as(rank)
  } else {
    :withdrawn
  }
}

pub spec fn Book.needs_recall(self, id: SaleId) -> Bool {
  id < @ledger.sales.size and @standing_by_rule(id) != @ledger.told[id]
}

// Whether this is the first that fits, of the things that a buyer can be told.
pub spec fn Book.is_remedy(self, id: SaleId, remedy: Remedy) -> Bool {
  require id < @ledger.sales.size

  standing = @standing_by_rule(id)
  match remedy {
    :withdraw(fault) => standing == :withdrawn and @is_fault(id, fault)
    :release(rank) => standing == :good_as(rank) and @ledger.told[id] == :withdrawn
    :relabel(rank) => standing == :good_as(rank) and @ledger.told[id] != :withdrawn
  }
}

spec fn Book.is_fault(self, id: SaleId, fault: Fault) -> Bool {
  require id < @ledger.sales.size

  test = @ledger.test_of(id)
  rank = @pedigree.ranks.get(@ledger.sales[id].lot) else return false
  class = @ladder.lowest_first.get(rank - 1) else return fault == :uncertified
  if test.percent < class.min_germination { return fault == :too_low(test) }
  fault is :expired(end) and every on: Date {
    (on >= end) == calendar.has_passed(class.test_months, test.date, on)
  }
}

// Whether this is a listed sale of that very lot, to that buyer or with none.
spec fn Book.is_due_notice(self, id: SaleId, lot: Str, buyer: Text?) -> Bool {
  @needs_recall(id) and @ids.get(lot) == @ledger.sales[id].lot and @ledger.sales[id].buyer == buyer
}

// Whether the sales are what those of `was` become by this event.
pub spec fn Book.has_sales_after(self, was: Book, event: Event) -> Bool {
  count = was.ledger.sales.size
  was.ledger.sales.is_prefix_of(@ledger.sales)
    and (every id in 0..count {
      @ledger.test_of(id) == was.sale_test_after(id, event)
        and @ledger.told[id] == was.told_after(id, event.action)
    })
    and if event.action is :sell(portion, buyer) {
      @ledger.sales.size == count + 1 and @has_new_sale(was, event.date, portion, buyer)
    } else {
      @ledger.sales.size == count
    }
}

// A sale goes out with the class and the test that its lot had, and that class is what's told.
spec fn Book.has_new_sale(self, was: Book, date: Date, portion: Portion, buyer: Text?) -> Bool {
  id = was.ledger.sales.size
  @ledger.sales.get(id) is some(sale)
    and sale.event == was.events.size
    and sale.date == date
    and sale.buyer == buyer
    and was.ids.get(portion.lot) == sale.lot
    and sale.weight == portion.weight
    and was.rank_held(portion.lot) == sale.sold_as
    and was.test_of(portion.lot) == @ledger.test_of(id)
    and @ledger.told[id] == :good_as(sale.sold_as)
}

// A sale's test gives way only to one that covers its lot, and was made by the sale's day.
spec fn Book.sale_test_after(self, id: SaleId, event: Event) -> Test {
  require id < @ledger.sales.size

  sale = @ledger.sales[id]
  if event.action is :germination(tested, percent, made)
      and @ids.get(tested) is some(source)
      and @splits.covers(source, made else event.date, sale.lot)
      and (made else event.date) <= sale.date {
    made_last(@ledger.test_of(id), Test { date: made else event.date, percent })
  } else {
    @ledger.test_of(id)
  }
}

spec fn Book.told_after(self, id: SaleId, action: Action) -> Standing {
  require id < @ledger.sales.size

  if action is :notice(lot, buyer) and @is_due_notice(id, lot, buyer) {
    @standing_by_rule(id)
  } else {
    @ledger.told[id]
  }
}
