// Rules that take several calls to state. The program never runs these.
import time { Date }
import ./book { Book }
import ./downgrades
import ./events { Event, Portion }
import ./ladder { Rank, uncertified }
import ./ledger { SaleId }
import ./lists

// A lot that's listed for a field can be planted there, and its crop starts with the listed class.
// The crop of any other lot is uncertified.
pub fn a_planting_gets_the_listed_class(
  book: Book,
  date: Date,
  field: Text,
  seed: Portion,
  crop: Text,
) -> Bool {
  proved require book.is_in_order(date) and book.is_free(field)
  proved require book.is_new(crop) and seed.weight <= book.grams_in(seed.lot)
  claim succeeds and result

  id = book.id_of(seed.lot)
  listed = lists.plantable(book, date, field).first_where(prospect => prospect.seed == id)

  var planted = copy book
  planted.record(Event { date, action: :plant(crop, field, seed) })
  planted.pedigree.ranks[planted.id_of(crop)] == (listed?.produces else uncertified)
}

// Each downgrade names a logged event, and that's the one that set its limit. A new book meets the
// `require`, and so does every book that's made from one.
pub proof fn each_downgrade_has_its_event(book: Book) {
  require book.is_shown_by(book.events)

  claim every downgrade in downgrades.all(book.pedigree) {
    book.is_evidence(downgrade.found_in, downgrade.limit, book.events)
  }
}

// A buyer who hasn't been told to withdraw, and isn't on the list, holds no seed that's labeled
// above a finding on its lot.
pub proof fn no_finding_is_kept_from_a_buyer(book: Book, event: Event, id: SaleId, label: Rank) {
  require book.events.has(event), id < book.ledger.sales.size
  require book.ledger.told[id] == :good_as(label), not book.needs_recall(id)

  spec sold = book.lots[book.ledger.sales[id].lot].name

  claim event.action != :inspect(sold, :failed)
  claim if event.action is :inspect(lot, :no_better_than(class)) and lot == sold {
    book.ladder.rank_of(class) is some(best) and label <= best
  }
}
