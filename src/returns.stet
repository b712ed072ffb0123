// The rules for seed that a buyer returns. Only claims use this.
part of book

// Whether the returns are what those of `was` become by this action.
pub spec fn Book.has_returns_after(self, was: Book, action: Action) -> Bool {
  if action is :take_back(portion, buyer, _) {
    was.ids.get(portion.lot) is some(lot)
      and @ledger.returns == was.ledger.returns + [Return { buyer, lot, weight: portion.weight }]
  } else {
    @ledger.returns == was.ledger.returns
  }
}
