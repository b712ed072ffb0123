// The rules for a sale's standing, and for who must be told of it. Only claims use this.
part of book

// The class that a sale's lot holds now, if the sale's test meets that class's minimum and was
// within that class's life on the sale's day.
pub spec fn Book.standing_by_rule(self, id: SaleId) -> Standing {
  require id < @ledger.sales.size

  sale = @ledger.sales[id]
  test = @ledger.test_of(id)
  if @pedigree.ranks.get(sale.lot) is some(rank)
      and @ladder.lowest_first.get(rank - 1) is some(class)
      and test.percent >= class.min_germination
      and not calendar.has_passed(class.test_months, test.date, sale.date) {
    :good_as(rank)
  } else {
    :withdrawn
  }
}

pub spec fn Book.needs_recall(self, id: SaleId) -> Bool {
  id < @ledger.sales.size and @standing_by_rule(id) != @ledger.told[id]
}

// Whether this is the first that fits, of the things that a buyer can be told.
pub spec fn Book.is_remedy(self, id: SaleId, remedy: Remedy) -> Bool {
  require id < @ledger.sales.size

  standing = @standing_by_rule(id)
  match remedy {
    :withdraw(fault) => standing == :withdrawn and @is_fault(id, fault)
    :release(rank) => standing == :good_as(rank) and @ledger.told[id] == :withdrawn
    :relabel(rank) => standing == :good_as(rank) and @ledger.told[id] != :withdrawn
  }
}

spec fn Book.is_fault(self, id: SaleId, fault: Fault) -> Bool {
  require id < @ledger.sales.size

  test = @ledger.test_of(id)
  rank = @pedigree.ranks.get(@ledger.sales[id].lot) else return false
  class = @ladder.lowest_first.get(rank - 1) else return fault == :uncertified
  if test.percent < class.min_germination { return fault == :too_low(test) }
  fault is :expired(end) and every on: Date {
    (on >= end) == calendar.has_passed(class.test_months, test.date, on)
  }
}

// Whether this is a listed sale of that very lot, to that buyer or with none.
spec fn Book.is_due_notice(self, id: SaleId, lot: Str, buyer: Text?) -> Bool {
  @needs_recall(id) and @ids.get(lot) == @ledger.sales[id].lot and @ledger.sales[id].buyer == buyer
}

spec fn Book.told_after(self, id: SaleId, action: Action) -> Standing {
  require id < @ledger.sales.size

  if action is :notice(lot, buyer) and @is_due_notice(id, lot, buyer) {
    @standing_by_rule(id)
  } else {
    @ledger.told[id]
  }
}
