# Seed lot class standing

A library, with a small command, that follows one variety's seed lots through plantings, inspections, harvests, splits, blends and germination tests. It says what class each lot still holds, what may be sold or replanted, what needs retesting, and which event is behind each downgrade.

## The command
Build it with `stet build`, which writes tmp/main. It reads a journal that you keep as a text file, and never changes it.

    tmp/main examples/barley.txt lots                    # every lot's class and weight
    tmp/main examples/barley.txt saleable --on 2027-01-07
    tmp/main examples/barley.txt plantable               # what each lot would produce
    tmp/main examples/barley.txt plantable --field Hill  # the same, given that field's history
    tmp/main examples/barley.txt retest --on 2027-07-01  # what will need a test by then
    tmp/main examples/barley.txt downgrades

A downgrade comes with the line that caused it:

    R2a  Registered to Certified: it comes from R2, which was lowered by an inspection
           line 28: 2025-11-03 inspect R2 as Certified # off-types in the grow-out

Reports are for today in UTC, unless you give `--on`. The exit code is 1 if a line of the journal or the `--field` is refused, 2 for a bad command line or a file that can't be read, and 3 if output was lost.

## The journal
The classes come first, highest first. Below the last one, seed is `uncertified`.

    class Foundation  rest-years 3  inspections 2  germination 80%  test-months 12

To grow this class, a field must have gone 3 years without another variety or a lower class of this one, and the crop must be inspected twice while it stands. To be sold, a lot needs a test of at least 80% that's less than 12 months old.

Events follow in date order. Each line starts with a date such as `2026-04-30`, and goes on with one of these:

| Event | What it says |
|-|-|
| `field North clear-since 2019-09-01` | The field hasn't grown this crop since then. |
| `other-crop North` | Another variety, or other seed of this crop that isn't in the journal, came off the field. |
| `receive B1 20kg as Breeder` | A lot arrived with a class. |
| `plant F1 in North from B1 12.5kg` | B1 was planted. Its crop is the new lot F1. |
| `inspect F1 pass`, `inspect F1 fail`, `inspect F1 as Certified` | The crop keeps its class, is uncertified, or is at best that class. |
| `harvest F1 410kg`, `abandon F1` | The crop left its field. |
| `test F1 95%` | A germination result. |
| `split F1 into F1a 100kg F1b 250g` | The pieces are new lots, and the rest stays in F1. |
| `blend M1 from F1a 10kg F2 20kg` | M1 is a new lot. |
| `sell F1 50kg`, `discard F1 2kg` | Seed left the store. A sale is refused unless the lot may be sold that day. |

A name is one word, and a word that begins with `#` starts a comment. [NOTES.md](NOTES.md) has the finer rules, and the questions that the spec leaves open.

## The library
Make a `Book` from a `Ladder`, and `record` events in it. Then ask `lists` and `downgrades` about it. `journal.parse` reads the text form. This is a file in src/:

```stet
import time { Date }
import ./book { Book }
import ./events { Event, Portion }
import ./ladder { Class, Ladder }
import ./lists

fn main() {
  var book = Book.new(Ladder.new([
    Class { name: "Breeder", rest_years: 3, inspections: 2, min_germination: 70, test_months: 24 },
    Class { name: "Certified", rest_years: 1, inspections: 1, min_germination: 85, test_months: 9 },
  ]))

  date = Date { year: 2026, month: 3, day: 1 }
  book.record(Event { date, action: :receive(Portion { lot: "B1", weight: 20_000 }, "Breeder") })
  book.record(Event { date, action: :germination("B1", 97) })

  for id in lists.for_sale(book, date) {
    Console.print("{book.lots[id].name} may be sold as {book.class_name(id)}")
  }
}
```

## What's proved, and what's tested
These are proved for every book and every call that returns:
- A blend never ranks above any of its ingredients, nor a piece above the lot that it was split from. A crop is at least a step below its planted seed, or else uncertified. That stays true whatever is logged later.
- A lot never gets a class back. Only an inspection or a harvest changes the class of an existing lot, so a test never does.
- A sale that's in date order goes through exactly when its lot holds enough seed, has a class, and has a test on record that meets the class's minimum and hasn't expired. The lists for sale and for retesting follow the same rule. That the right test is on record is only tested.
- A split or a blend leaves the total weight unchanged, and each new lot weighs just what was logged. The stock always equals what was received or harvested, less what was planted, sold or discarded. That the seed is taken from the lots that were named is only tested.
- A refused event changes nothing.

These are only tested, by examples and against a slow model over generated seasons: that a class is no lower than it should be, how field history and inspections limit it, which other events are refused, the list of what may be planted, and the events named for downgrades. Reading the journal and printing the reports are tested by examples, and on a journal of 100,000 lots. That no lot's weight goes below zero is also checked at run time.
