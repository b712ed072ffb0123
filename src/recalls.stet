// Judges each sale again, on all that has been logged since.
part of book

// Why sold seed has to be withdrawn.
pub type Fault = uncertified | too_low(Test) | expired(on: Date)

// What a sale's buyer must be told.
pub type Remedy = withdraw(Fault) | release(Rank) | relabel(Rank)

pub fn Remedy.standing(self) -> Standing {
  match self {
    :withdraw(_) => :withdrawn
    :release(rank) | :relabel(rank) => :good_as(rank)
  }
}

// Returns none if the buyer already knows the sale's standing.
pub fn Book.remedy(self, id: SaleId) -> Remedy? {
  require id < @ledger.sales.size

  told = @ledger.told[id]
  rank = @pedigree.ranks[@ledger.sales[id].lot]
  remedy: Remedy = if @fault(id) is some(fault) {
    :withdraw(fault)
  } else if told == :withdrawn {
    :release(rank)
  } else {
    :relabel(rank)
  }

  if remedy.standing() == told { none } else { remedy }
}

// A sale goes by the class that its lot holds now, but by its own test and its own day.
fn Book.fault(self, id: SaleId) -> Fault? {
  sale = @ledger.sales[id]
  test = @ledger.test_of(id)
  class = @ladder.class(@pedigree.ranks[sale.lot]) else return Fault.uncertified
  match germination.judge(test, class, sale.date) {
    :current => none
    :too_low => Fault.too_low(test)
    :expired => Fault.expired(test.expiry(class) else panic("it expired by the sale's day"))
    :untested => panic("every sale has a test")
  }
}
