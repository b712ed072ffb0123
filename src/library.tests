// `import seedlot` sees only what another project does.
import seedlot { Book, Event, LotId, Portion }
import time { Date }

const barley: [u8] = embed "../examples/barley.txt"
const today = Date { year: 2027, month: 1, day: 7 }

fn barley_book() -> Book { seedlot.parse_journal(barley.utf8_lossy()).book_on(today) }

fn names(book: Book, ids: [LotId]) -> Text { ids.map(id => book.lots[id].name).join(" ") }

test "a user can get each of the lists" {
  book = barley_book()
  expect names(book, seedlot.for_sale(book, today)) == "R1 M1"
  expect names(book, seedlot.needing_tests(book, today)) == "B1 F1 R2a R3"
  expect book.test_verdict(book.id_of("R3"), today) == :too_low
  expect seedlot.plantable(book, today).map(each => book.ladder.name_of(each.produces)).join(" ")
    == "Foundation Registered Certified"
  expect seedlot.plantable(book, today, "Hill")
      .map(each => book.ladder.name_of(each.produces))
      .join(" ")
    == "Certified Certified Certified"

  found = seedlot.all_downgrades(book)
  expect names(book, found.map(each => each.lot)) == "R2 R2a R3 M1 M1"
  expect book.events[found[0].limit.event].action == :inspect("R2", :no_better_than("Certified"))
}

test "a user can log an event, and tell why one was refused" {
  var book = barley_book()
  sale = Event { date: today, action: :sell(Portion { lot: "M1", weight: 1_000_000 }, none) }
  book.record(sale)
  expect book.stock.held[book.id_of("M1")] == 500_000
  expect book.record(sale) fails :not_enough("M1", 500_000)
  expect seedlot.parse_journal("class") fails seedlot.JournalError { line_number: 1, .. }
}

test "a user can see which buyers must be told, and what" {
  var book = barley_book()
  expect seedlot.recalls(book).is_empty()
  book.record(Event { date: today, action: :sell(Portion { lot: "R1", weight: 500 }, "Coop") })
  book.record(Event { date: today, action: :inspect("R1", :no_better_than("Certified")) })

  [recall] = seedlot.recalls(book) else panic("one sale is listed")
  sale = book.ledger.sales[recall.sale]
  expect sale.buyer == "Coop" and book.ladder.name_of(sale.sold_as) == "Registered"
  expect recall.remedy is :relabel(rank) and book.ladder.name_of(rank) == "Certified"
}
