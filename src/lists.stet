// What may be sold or replanted, and what needs testing or recalling, in the order it was logged.
// A book can't look back, so a list for a day refuses one that's before its last event.
import time { Date }
import ./book { Book, Remedy }
import ./ladder { Rank, next_generation, uncertified }
import ./ledger { SaleId }
import ./pedigree { LotId }

pub fn for_sale(book: Book, on: Date) -> List<LotId> {
  claim succeeds == book.is_in_order(on)
  claim if succeeds {
    every id in 0..book.lots.size {
      result.has(id) == (book.stock.held[id] > 0 and book.is_fit_for_sale(id, on))
    }
  }

  book.check_date(on)
  in_stock(book).filter(id => book.judge_test(id, on) == :current)
}

// The lots that only a new germination test is keeping from sale.
pub fn needing_tests(book: Book, on: Date) -> List<LotId> {
  claim succeeds == book.is_in_order(on)
  claim if succeeds {
    every id in 0..book.lots.size {
      result.has(id)
        == (book.stock.held[id] > 0
          and book.lots[id].is_seed()
          and book.pedigree.ranks[id] != uncertified
          and not book.is_fit_for_sale(id, on))
    }
  }

  book.check_date(on)
  in_stock(book).filter(id => book.judge_test(id, on) is some(verdict) and verdict != :current)
}

pub data Prospect { seed: LotId, produces: Rank }

// The lots whose crop would have a class, if it passed its inspections. With no field, this takes
// it that the field has had all the rest that it needs.
pub fn plantable(book: Book, on: Date, field: Str? = none) -> List<Prospect> {
  claim succeeds == (book.is_in_order(on) and (if field is some(name) { book.is_free(name) }))
  claim if succeeds {
    every prospect in result {
      prospect.seed < book.lots.size
        and prospect.produces == book.would_produce(prospect.seed, field, on)
    }
  }

  claim if succeeds {
    every id in 0..book.lots.size {
      result.any(prospect => prospect.seed == id)
        == (book.stock.held[id] > 0 and book.would_produce(id, field, on) != uncertified)
    }
  }

  book.check_date(on)
  field_allows = if field is some(name) { book.best_in_field(name, on) } else { book.ladder.top() }

  in_stock(book)
    .map(seed => Prospect {
      seed,
      produces: min(next_generation(book.pedigree.ranks[seed]), field_allows),
    })
    .filter(prospect => prospect.produces != uncertified)
}

pub data Recall { sale: SaleId, remedy: Remedy }

// The sales whose standing isn't what their buyer was last told.
pub fn recalls(book: Book) -> List<Recall> {
  claim every id in 0..book.ledger.sales.size {
    result.any(recall => recall.sale == id) == book.needs_recall(id)
  }

  claim every recall in result {
    recall.sale < book.ledger.sales.size and book.is_remedy(recall.sale, recall.remedy)
  }

  // They're in the order that they were logged, and none is there twice.
  claim every later, recall in result {
    every earlier in 0..later { result[earlier].sale < recall.sale }
  }

  var found = List<Recall>()
  for sale in 0..book.ledger.sales.size {
    if book.remedy(sale) is some(remedy) { found.push(Recall { sale, remedy }) }
  }

  found
}

pub fn in_stock(book: Book) -> List<LotId> {
  claim every id in result { id < book.lots.size }
  claim every id in 0..book.lots.size {
    result.has(id) == (book.lots[id].is_seed() and book.stock.held[id] > 0)
  }

  var ids = List<LotId>()
  for id, lot in book.lots {
    if lot.is_seed() and book.stock.held[id] > 0 { ids.push(id) }
  }

  ids
}
