// Takes back seed that a buyer returns.
part of book

// The new lot holds the class of the one that it was sold from. That's the class on its labels,
// unless that lot has been lowered since. Nobody knows how it was stored, so it has no test.
fn Book.take_back(edit self, portion: Portion, buyer: Text?, into: Str, date: Date) {
  claim succeeds == (old self).can_take_back(portion, buyer, into)
  claim if fails { identical(self, old self) }
  claim every id, rank in old @pedigree.ranks { @pedigree.ranks[id] == rank }
  claim @pedigree.keeps_falls_of(old @pedigree) and @pedigree.keeps_lowered_by_of(old @pedigree)
  claim if succeeds {
    @is_returned(into, portion.lot) and @testable_since(into) == date
  }

  claim if succeeds { @follows(old self, date, :take_back(portion, buyer, into)) }

  source = @id_of(portion.lot)
  @check_is_new(into)
  returnable = @ledger.returnable(source, buyer)
  if portion.weight > returnable {
    fail Refusal.more_than_bought(portion.lot, buyer, returnable)
  }

  if not @stock.has_room_for(portion.weight) { fail Refusal.too_heavy }

  id = @add_lot(Lot { name: into, testable_since: date }, [@limit(:returned_from(source))], [])
  @stock.put_in(id, portion.weight, :returned)
  @ledger.add_return(Return { buyer, lot: source, weight: portion.weight })

  spec event = Event { date, action: :take_back(portion, buyer, into) }
  prove is_counted(event.action, old @stock.totals, @stock.totals)
  prove every name: Text {
    @grams_in(name) == (old self).grams_in(name) + grams_gained(name, event.action)
  }

  proof evidence_lasts(old self, self, event)
  prove if (old self).is_shown_by(@events) { @is_shown_by(@events + [event]) }
}
