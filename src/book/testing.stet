// Logs germination tests, and judges the one that a lot has on record.
part of book

fn Book.log_test(edit self, lot: Str, percent: Percent, made: Date?, logged: Date) {
  claim succeeds == (old self).can_test(lot, made else logged, logged)
  claim if fails { identical(self, old self) }
  claim if succeeds { @follows(old self, logged, :germination(lot, percent, made)) }
  claim if succeeds {
    @test_of(lot) is some(kept) and (made else logged) <= kept.date
  }

  claim if succeeds {
    every sold, sale in @ledger.sales {
      if @ids.get(lot) == sale.lot and (made else logged) <= sale.date {
        (made else logged) <= @ledger.test_of(sold).date
      }
    }
  }

  id = @id_of_seed(lot)
  test = Test { date: made else logged, percent }
  if test.date > logged { fail Refusal.not_yet_tested(lot) }
  if @lots[id].testable_since is some(since) and test.date < since {
    fail @early_test_refusal(id, since)
  }

  covered = @splits.covered_by(id, test.date)
  prove every each in covered { @lots[each].testable_since == @lots[id].testable_since } by {
    pieces_share_testable_since(self, id, test.date, each)
  }

  for at, each in covered {
    invariant @lots.size == old @lots.size and every other, was in old @lots {
      @lots[other]
        == if covered[..at].has(other) {
          Lot { ..was, latest_test: made_last(was.latest_test, test) }
        } else {
          was
        }
    }

    invariant @ledger.sales == old @ledger.sales and @ledger.told == old @ledger.told
    invariant @ledger.returns == old @ledger.returns
    invariant every sold, sale in @ledger.sales {
      @ledger.test_of(sold)
        == if covered[..at].has(sale.lot) and test.date <= sale.date {
          made_last((old @ledger).test_of(sold), test)
        } else {
          (old @ledger).test_of(sold)
        }
    }

    if test.replaces(@lots[each].latest_test) { @lots[each].latest_test = test }
    @ledger.add_test(each, test)
  }
}

// This only chooses the message for a test that was made before its lot's `testable_since`, since
// the rule is the same for all seed. A piece's goes by the lot that it was first split from.
fn Book.early_test_refusal(self, id: LotId, testable_since: Date) -> Refusal {
  var whole = id
  while @splits.origins.get(whole) is some(split) { whole = split.parent }

  if @pedigree.limits[whole][0].cause is :returned_from(_) {
    :tested_before_return(@lots[id].name, testable_since)
  } else {
    :tested_too_early(@lots[id].name, testable_since)
  }
}

// Returns none if the lot is uncertified, since then no test would let it be sold.
pub fn Book.test_verdict(self, id: LotId, on: Date) -> Verdict? fails Refusal {
  claim succeeds == @is_in_order(on)
  claim if succeeds { (result is none) == (@pedigree.ranks[id] == uncertified) }
  claim if succeeds { (result is some(:current)) == @is_fit_for_sale(id, on) }

  @check_date(on)
  @judge_test(id, on)
}

// The same, for a caller that has already checked the date.
internal fn Book.judge_test(self, id: LotId, on: Date) -> Verdict? {
  germination.judge(@lots[id].latest_test, try @ladder.class(@pedigree.ranks[id]), on)
}
