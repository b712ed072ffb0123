// Judges each sale again, on all that has been logged since, and records who has been told.
part of book

// Why sold seed has to be withdrawn.
pub type Fault = uncertified | too_low(Test) | expired(on: Date)

// What a sale's buyer must be told.
pub type Remedy = withdraw(Fault) | release(Rank) | relabel(Rank)

// Returns none if the buyer already knows the sale's standing.
pub fn Book.remedy(self, id: SaleId) -> Remedy? {
  require id < @ledger.sales.size
  claim (result is not none) == @needs_recall(id)
  claim if result is some(remedy) { @is_remedy(id, remedy) }

  standing = @standing(id)
  if standing == @ledger.told[id] { return none }

  match standing {
    :withdrawn => Remedy.withdraw(@fault(id) else panic("a withdrawn sale has a fault"))
    :good_as(rank) if @ledger.told[id] == :withdrawn => Remedy.release(rank)
    :good_as(rank) => Remedy.relabel(rank)
  }
}

pub fn Book.standing(self, id: SaleId) -> Standing {
  require id < @ledger.sales.size
  claim result == @standing_by_rule(id)

  if @fault(id) is none { :good_as(@pedigree.ranks[@ledger.sales[id].lot]) } else { :withdrawn }
}

// A sale goes by the class that its lot holds now, but by its own test and its own day.
fn Book.fault(self, id: SaleId) -> Fault? {
  sale = @ledger.sales[id]
  test = @ledger.test_of(id)
  class = @ladder.class(@pedigree.ranks[sale.lot]) else return Fault.uncertified
  match germination.judge(test, class, sale.date) {
    :current => none
    :too_low => Fault.too_low(test)
    :expired => Fault.expired(test.expiry(class) else panic("it expired by the sale's day"))
    :untested => panic("every sale has a test")
  }
}

fn Book.log_notice(edit self, lot: Str, buyer: Text?) {
  claim succeeds == any id in 0..old @ledger.sales.size { (old self).is_due_notice(id, lot, buyer) }
  claim if fails { identical(self, old self) }
  claim if succeeds {
    every date: Date { @follows(old self, date, :notice(lot, buyer)) }
  }

  listed = @ledger.sales_to(@id_of(lot), buyer).filter(id => @standing(id) != @ledger.told[id])
  prove every id: SaleId { listed.has(id) == @is_due_notice(id, lot, buyer) }
  if listed.is_empty() { fail Refusal.nothing_to_tell(lot, buyer) }

  for at, id in listed {
    invariant @ledger.sales == old @ledger.sales and @ledger.returns == old @ledger.returns
    invariant every each in 0..@ledger.sales.size {
      @ledger.test_of(each) == (old @ledger).test_of(each)
        and @ledger.told[each]
          == if listed[..at].has(each) {
            (old self).standing_by_rule(each)
          } else {
            (old @ledger.told)[each]
          }
    }

    @ledger.tell(id, @standing(id))
  }

  prove every id in 0..@ledger.sales.size {
    @ledger.told[id] == (old self).told_after(id, :notice(lot, buyer))
  }
}
