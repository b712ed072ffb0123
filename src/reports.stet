// The tables that the command prints.
import time { Date }
import unicode
import ./book { Book, Remedy }
import ./downgrades { Downgrade }
import ./journal { Entry, Kilograms }
import ./lists
import ./pedigree { LotId }

// Every lot, and then where the seed came from and went.
pub fn lots(book: Book) -> Text {
  var rows = List<List<Text>>()
  for id, lot in book.lots {
    state = match lot.stage {
      :stored | :harvested => if book.stock.held[id] == 0 { "used up" } else { "in stock" }
      :growing(field, _) => "growing in {field}"
      :abandoned => "abandoned"
    }

    rows.push(lot_cells(book, id) + [state])
  }

  totals = book.stock.totals
  var balance: List<List<Text>> = [
    ["received", kilograms(totals.received)],
    ["harvested", kilograms(totals.harvested)],
    ["planted", kilograms(-totals.planted)],
    ["sold", kilograms(-totals.sold)],
  ]

  if totals.returned > 0 { balance.push(["returned", kilograms(totals.returned)]) }
  balance.push(["discarded", kilograms(-totals.discarded)])
  balance.push(["in stock", kilograms(book.stock.held.sum())])

  lot_table(["STATE"], rows, "There are no lots.")
    + "\n"
    + unicode.format_table(balance, [:left, :right])
}

pub fn saleable(book: Book, on: Date) -> Text {
  rows = lists.for_sale(book, on).map(id => lot_cells(book, id) + test_cells(book, id))
  lot_table(["LAST TEST", "EXPIRY"], rows, "Nothing may be sold.")
}

pub fn retest(book: Book, on: Date) -> Text {
  rows = lists.needing_tests(book, on).map(id => {
    verdict = book.test_verdict(id, on) else panic("only a lot with a class needs a test")
    lot_cells(book, id) + test_cells(book, id) + ["{verdict.meaning}"]
  })

  lot_table(["LAST TEST", "EXPIRY", "WHY"], rows, "Nothing needs testing.")
}

pub fn plantable(book: Book, on: Date, field: Str?) -> Text {
  rows = lists.plantable(book, on, field).map(each => {
    lot_cells(book, each.seed) + [book.ladder.name_of(each.produces), last_test(book, each.seed)]
  })

  lot_table(["PRODUCES", "LAST TEST"], rows, "Nothing would produce certified seed.")
}

// Each downgrade takes two lines: what happened, and the journal's line that's behind it. A
// blend's ingredients share that line, which is as long as they are many, so it follows the last.
pub fn downgrade_list(book: Book, entries: [Entry]) -> Text {
  var rows = List<List<Text>>()
  found = downgrades.all(book.pedigree)
  for at, each in found {
    change = "{book.ladder.name_of(each.from)} to {book.ladder.name_of(each.to)}"
    rows.push([book.lots[each.lot].name, "{change}: {reason(book, each)}"])
    if found.get(at + 1) is some(next)
        and next.lot == each.lot
        and next.limit.event == each.limit.event {
      continue
    }

    entry = entries[each.limit.event]
    rows.push(["", "  line {entry.line_number}: {entry.text.words().list().join(" ")}"])
  }

  if rows.is_empty() { "No lot has been downgraded.\n" } else { unicode.format_table(rows, []) }
}

fn reason(book: Book, downgrade: Downgrade) -> Text {
  what = match downgrade.limit.cause {
    :ingredient(lot) => "blended with {book.lots[lot].name}"
    :earlier_crop(lot, _) =>
      "planted too soon after {book.lots[lot].name}, which is {book.class_name(lot)}"
    :other_crop(_) => "planted before the field had rested"
    :inspection(_) => "lowered by an inspection"
    :few_inspections(_) => "harvested with too few inspections"
    :received_as(_) | :split_from(_) | :returned_from(_) | :grown_from(_) =>
      panic("a lot's only origin can't lower it")
  }

  if downgrade.found_in == downgrade.lot { return what }
  "it comes from {book.lots[downgrade.found_in].name}, which was {what}"
}

pub fn recall(book: Book, entries: [Entry]) -> Text {
  found = lists.recalls(book)
  if found.is_empty() { return "Nothing needs recalling.\n" }

  var rows: List<List<Text>> = [["LINE", "DATE", "BUYER", "LOT", "WEIGHT", "SOLD AS", "ACTION"]]
  for each in found {
    sale = book.ledger.sales[each.sale]
    rows.push([
      "{entries[sale.event].line_number}",
      "{sale.date}",
      sale.buyer else "-",
      book.lots[sale.lot].name,
      kilograms(sale.weight),
      book.ladder.name_of(sale.sold_as),
      remedy_text(book, each.remedy),
    ])
  }

  unicode.format_table(rows, [:left, :left, :left, :left, :right])
}

fn remedy_text(book: Book, remedy: Remedy) -> Text {
  match remedy {
    :withdraw(:uncertified) => "withdraw: uncertified"
    :withdraw(:too_low(test)) => "withdraw: tested {test.percent}% on {test.date}"
    :withdraw(:expired(date)) => "withdraw: test expired on {date}"
    :release(rank) => "release as {book.ladder.name_of(rank)}"
    :relabel(rank) => "relabel as {book.ladder.name_of(rank)}"
  }
}

fn kilograms(grams: Int) -> Text { "{Kilograms.units(grams).text()} kg" }

fn lot_cells(book: Book, id: LotId) -> List<Text> {
  [book.lots[id].name, book.class_name(id), kilograms(book.stock.held[id])]
}

fn last_test(book: Book, id: LotId) -> Text {
  if book.lots[id].latest_test is some(test) { "{test.percent}% on {test.date}" } else { "-" }
}

fn test_cells(book: Book, id: LotId) -> List<Text> {
  test = book.lots[id].latest_test else return ["-", "-"]
  class = book.ladder.class(book.pedigree.ranks[id]) else panic("only a lot with a class is listed")
  expiry = if test.expiry(class) is some(date) { "{date}" } else { "after 9999" }
  [last_test(book, id), expiry]
}

// Each row starts with `lot_cells`, and `headings` are for the cells after those.
fn lot_table(headings: List<Text>, rows: List<List<Text>>, if_empty: Str) -> Text {
  if rows.is_empty() { return "{if_empty}\n" }
  first: List<Text> = ["LOT", "CLASS", "WEIGHT"]
  unicode.format_table([first + headings] + rows, [:left, :left, :right])
}
