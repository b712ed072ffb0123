// The rules for a sale's standing, and for who must be told of it. Only claims use this.
part of book

// The class that a sale's lot holds now, if the sale's test meets that class's minimum and was
// within that class's life on the sale's day.
pub spec fn Book.standing_by_rule(self, id: SaleId) -> Standing {
  require id < @ledger.sales.size

  sale = @ledger.sales[id]
  test = @ledger.test_of(id)
  if @pedigree.ranks.get(sale.lot) is some(rank)
      and @ladder.lowest_first.get(rank - 1) is some(class)
      and test.percent >= class.min_germination
      and not calendar.has_passed(class.test_months, test.date, sale.date) {
    :good_as(rank)
  } else {
    :withdrawn
  }
}

pub spec fn Book.needs_recall(self, id: SaleId) -> Bool {
  id < @ledger.sales.size and @standing_by_rule(id) != @ledger.told[id]
}

// Whether this is a listed sale of that very lot, to that buyer or with none.
spec fn Book.is_due_notice(self, id: SaleId, lot: Str, buyer: Text?) -> Bool {
  @needs_recall(id) and @ids.get(lot) == @ledger.sales[id].lot and @ledger.sales[id].buyer == buyer
}
