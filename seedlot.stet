// Follows one variety's seed lots, and says what class each holds and what may be done with it.
// This is all that another project can import. The code, and what's proved of it, is in src/.
pub module

import time { Date }
import ./src/book as books
import ./src/downgrades
import ./src/events
import ./src/germination
import ./src/journal
import ./src/ladder
import ./src/ledger
import ./src/lists
import ./src/pedigree
import ./src/stock

// The seed manager's rules.
pub type Ladder = ladder.Ladder
pub type Class = ladder.Class
pub type Years = ladder.Years
pub type Months = ladder.Months
pub type Percent = ladder.Percent
pub type Rank = ladder.Rank
pub type LadderProblem = ladder.LadderProblem

// What's logged.
pub type Event = events.Event
pub type Action = events.Action
pub type Portion = events.Portion
pub type Weight = stock.Weight
pub type Finding = events.Finding
pub type Refusal = events.Refusal

// The record, and what it holds.
pub type Book = books.Book
pub type Lot = books.Lot
pub type LotId = pedigree.LotId
pub type Stage = books.Stage
pub type Test = germination.Test
pub type Verdict = germination.Verdict
pub type Pedigree = pedigree.Pedigree
pub type Limit = pedigree.Limit
pub type Cause = pedigree.Cause
pub type Fall = pedigree.Fall
pub type Stock = stock.Stock
pub type Grams = stock.Grams
pub type Totals = stock.Totals
pub type Ledger = ledger.Ledger
pub type Sale = ledger.Sale
pub type SaleId = ledger.SaleId
pub type Return = ledger.Return
pub type Standing = ledger.Standing

// What the lists give.
pub type Prospect = lists.Prospect
pub type Downgrade = downgrades.Downgrade
pub type Recall = lists.Recall
pub type Remedy = books.Remedy
pub type Fault = books.Fault

// The record as text.
pub type Journal = journal.Journal
pub type Entry = journal.Entry
pub type JournalError = journal.Error

// The lots that may be sold on this day.
pub fn for_sale(book: Book, on: Date) -> List<LotId> fails Refusal { lists.for_sale(book, on) }

// The lots that only a new germination test is keeping from sale.
pub fn needing_tests(book: Book, on: Date) -> List<LotId> fails Refusal {
  lists.needing_tests(book, on)
}

// The lots whose crop would have a class, if it passed its inspections. With no field, this takes
// it that the field has had all the rest that it needs.
pub fn plantable(book: Book, on: Date, field: Str? = none) -> List<Prospect> fails Refusal {
  lists.plantable(book, on, field)
}

// Every lot's downgrades, each with the event behind it.
pub fn all_downgrades(book: Book) -> List<Downgrade> { downgrades.all(book.pedigree) }

// The sales whose standing isn't what their buyer was last told, each with what to tell them.
pub fn recalls(book: Book) -> List<Recall> { lists.recalls(book) }

// Reads the text that README.md describes.
pub fn parse_journal(text: Str) -> Journal fails JournalError { journal.parse(text) }
