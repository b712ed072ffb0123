// Each sale as it went out, the test that it's judged by, and what its buyer was last told.
import time { Date }
import ./germination { Test }
import ./ladder { Rank }
import ./pedigree { EventId, LotId }
import ./stock { Weight }

// Sales are numbered from 0, in the order that they were logged.
pub type SaleId = Size

pub data Sale {
  event: EventId,
  date: Date,
  buyer: Text?,
  lot: LotId,
  weight: Weight,
  sold_as: Rank,
}

pub type Standing = good_as(Rank) | withdrawn

// A lot's sales on one day share a test, so a late result costs no more for a busy day.
data SaleDay { date: Date, test: Test }

data Account { lot: LotId, buyer: Text? }

pub type Ledger {
  pub readonly sales: List<Sale> = [],
  pub readonly told: List<Standing> = [],   // for each sale
  days: Map<LotId, List<SaleDay>> = Map(),  // the days that each lot was sold on, oldest first
  day_of: List<Size> = [],                  // each sale's position among its lot's days
  accounts: Map<Account, List<SaleId>> = Map(),
}

internal fn Ledger.new() -> Ledger { Ledger {} }

// Of the tests that cover a sale's lot and were made by its day, the one that counts.
pub fn Ledger.test_of(self, id: SaleId) -> Test {
  require id < @sales.size

  @days[@sales[id].lot][@day_of[id]].test
}

// The sales of this very lot to this buyer, or with none, those that have no buyer.
pub fn Ledger.sales_to(self, lot: LotId, buyer: Text?) -> [SaleId] {
  if @accounts.get(Account { lot, buyer }) is some(ids) { ids } else { [] }
}

// A lot's sales have to be added in date order. `test` is the one that the lot has on record.
internal fn Ledger.add(edit self, take sale: Sale, test: Test) {
  require if @days.get(sale.lot) is some(days) and days.last() is some(last) {
    last.date <= sale.date
  } else {
    true
  }

  today = SaleDay { date: sale.date, test }
  edit days = @days.get_or_insert(sale.lot, [])
  if days.last() != today { days.push(today) }
  @day_of.push(days.size - 1)
  @told.push(:good_as(sale.sold_as))
  @accounts.get_or_insert(Account { lot: sale.lot, buyer: sale.buyer }, []).push(@sales.size)
  @sales.push(sale)
}

// Call this when a test that covers the lot is logged.
internal fn Ledger.add_test(edit self, lot: LotId, test: Test) {
  edit days = @days.get(lot) else return
  for at in reverse 0..days.size {
    if days[at].date < test.date { break }
    if test.replaces(days[at].test) { days[at].test = test }
  }
}

internal fn Ledger.tell(edit self, id: SaleId, standing: Standing) { @told[id] = standing }
