// Each sale as it went out, the test that it's judged by, what its buyer was last told, and what
// has come back.
import time { Date }
import ./germination { Test, made_last }
import ./ladder { Rank }
import ./pedigree { EventId, LotId }
import ./stock { Grams, Weight }

// Sales are numbered from 0, in the order that they were logged.
pub type SaleId = Size

pub data Sale {
  event: EventId,
  date: Date,
  buyer: Text?,
  lot: LotId,
  weight: Weight,
  sold_as: Rank,
}

// `lot` is the one that the seed was sold from.
pub data Return { buyer: Text?, lot: LotId, weight: Weight }

pub type Standing = good_as(Rank) | withdrawn

// A lot's sales on one day share a test, so a late result costs no more for a busy day.
data SaleDay { date: Date, test: Test }

data Account { lot: LotId, buyer: Text? }

data Dealings { sales: List<SaleId> = [], returnable: Grams = 0 }

pub type Ledger {
  pub readonly sales: List<Sale> = [],
  pub readonly told: List<Standing> = [],  // for each sale
  pub readonly returns: List<Return> = [],
  days: Map<LotId, List<SaleDay>> = Map(),  // the days that each lot was sold on, oldest first
  day_of: List<Size> = [],                  // each sale's position among its lot's days
  accounts: Map<Account, Dealings> = Map(),
}
  claim @told.size == @sales.size and @day_of.size == @sales.size
  claim every id, sale in @sales {
    @days.get(sale.lot) is some(days)
      and @day_of[id] < days.size
      and days[@day_of[id]].date == sale.date
  }

  claim every _, days in @days { are_in_order(days) }

  // An account has all of its own sales, and no others.
  claim every id, sale in @sales {
    @accounts.get(Account { lot: sale.lot, buyer: sale.buyer }) is some(dealings)
      and dealings.sales.has(id)
  }

  claim every account, dealings in @accounts {
    every id in dealings.sales {
      id < @sales.size and @sales[id].lot == account.lot and @sales[id].buyer == account.buyer
    }
  }

  // Its balance is never out of date.
  claim every account: Account {
    @still_out(account.lot, account.buyer)
      == if @accounts.get(account) is some(dealings) { dealings.returnable } else { 0 }
  }

  // No buyer returns more of a lot than they bought of it.
  claim every back in @returns {
    returned_by(@returns, back.lot, back.buyer) <= sold_to(@sales, back.lot, back.buyer)
  }

spec fn sold_to(sales: [Sale], lot: LotId, buyer: Text?) -> Int {
  sales.sum(sale => if sale.lot == lot and sale.buyer == buyer { sale.weight } else { 0 })
}

spec fn returned_by(returns: [Return], lot: LotId, buyer: Text?) -> Int {
  returns.sum(back => if back.lot == lot and back.buyer == buyer { back.weight } else { 0 })
}

// What a buyer has bought of this very lot, less what they've returned of it.
pub spec fn Ledger.still_out(self, lot: LotId, buyer: Text?) -> Int {
  sold_to(@sales, lot, buyer) - returned_by(@returns, lot, buyer)
}

spec fn are_in_order(days: [SaleDay]) -> Bool {
  every later, day in days {
    every earlier in 0..later { days[earlier].date <= day.date }
  }
}

internal fn Ledger.new() -> Ledger {
  claim result.sales.is_empty() and result.returns.is_empty()

  Ledger {}
}

// Of the tests that cover a sale's lot and were made by its day, the one that counts.
pub fn Ledger.test_of(self, id: SaleId) -> Test {
  require id < @sales.size

  @days[@sales[id].lot][@day_of[id]].test
}

// The sales of this very lot to this buyer, or with none, those that have no buyer.
pub fn Ledger.sales_to(self, lot: LotId, buyer: Text?) -> [SaleId] {
  claim every id: SaleId {
    result.has(id) == (@sales.get(id) is some(sale) and sale.lot == lot and sale.buyer == buyer)
  }

  if @accounts.get(Account { lot, buyer }) is some(dealings) { dealings.sales } else { [] }
}

// What those sales weigh, less what has come back of them.
pub fn Ledger.returnable(self, lot: LotId, buyer: Text?) -> Grams {
  claim result == @still_out(lot, buyer)

  if @accounts.get(Account { lot, buyer }) is some(dealings) { dealings.returnable } else { 0 }
}

// A lot's sales have to be added in date order. `test` is the one that the lot has on record.
internal fn Ledger.add(edit self, take sale: Sale, test: Test) {
  require if @days.get(sale.lot) is some(days) and days.last() is some(last) {
    last.date <= sale.date
  } else {
    true
  }

  claim @sales == old @sales + [old sale] and @told == old @told + [:good_as(old sale.sold_as)]
  claim @test_of(old @sales.size) == test
  claim every id in 0..old @sales.size { @test_of(id) == (old self).test_of(id) }

  today = SaleDay { date: sale.date, test }
  edit days = @days.get_or_insert(sale.lot, [])
  if days.last() != today { days.push(today) }
  @day_of.push(days.size - 1)
  @told.push(:good_as(sale.sold_as))

  edit dealings = @accounts.get_or_insert(Account { lot: sale.lot, buyer: sale.buyer }, Dealings {})
  dealings.sales.push(@sales.size)
  dealings.returnable += sale.weight
  @sales.push(sale)
}

internal fn Ledger.add_return(edit self, take back: Return) {
  require back.weight <= @returnable(back.lot, back.buyer)
  claim @returns == old @returns + [old back] and @sales == old @sales and @told == old @told
  claim every id in 0..@sales.size { @test_of(id) == (old self).test_of(id) }

  @accounts[Account { lot: back.lot, buyer: back.buyer }].returnable -= back.weight
  @returns.push(back)
}

// Call this when a test that covers the lot is logged.
internal fn Ledger.add_test(edit self, lot: LotId, test: Test) {
  claim @sales == old @sales and @told == old @told
  claim every id, sale in @sales {
    @test_of(id)
      == if sale.lot == lot and test.date <= sale.date {
        made_last((old self).test_of(id), test)
      } else {
        (old self).test_of(id)
      }
  }

  edit days = @days.get(lot) else return
  spec before = days
  for at in reverse 0..days.size {
    invariant days.size == before.size and every each, was in before {
      days[each].date == was.date
        and days[each].test
          == if each >= at and test.date <= was.date { made_last(was.test, test) } else { was.test }
    }

    if days[at].date < test.date { break }
    if test.replaces(days[at].test) { days[at].test = test }
  }
}

internal fn Ledger.tell(edit self, id: SaleId, standing: Standing) {
  claim @sales == old @sales and @told == (old @told).with_item_at(id, standing)
  claim every each in 0..@sales.size { @test_of(each) == (old self).test_of(each) }

  @told[id] = standing
}
