// Sells seed, and records each sale in the ledger.
part of book

fn Book.sell(edit self, portion: Portion, buyer: Text?, date: Date) {
  claim if succeeds { @follows(old self, date, :sell(portion, buyer)) }

  draw = @draw(portion)
  verdict = @judge_test(draw.lot, date) else fail Refusal.uncertified(portion.lot)
  if verdict != :current { fail Refusal.needs_test(portion.lot, verdict) }

  test = @lots[draw.lot].latest_test else panic("a lot whose test is current has one")
  sold_as = @pedigree.ranks[draw.lot]
  sale = Sale { event: @events.size, date, buyer, lot: draw.lot, weight: draw.weight, sold_as }
  @ledger.add(sale, test)
  @stock.take_out(draw, :sold)
}
