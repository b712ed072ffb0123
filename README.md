# Seed lot class standing

This is a library, with a small command, for the seed manager of a breeding program. You keep a journal of what happens to one variety's seed: plantings, inspections, harvests, splits, blends, germination tests, sales and returns. The program works out which certified class each lot still holds, and which event is behind each downgrade. It also lists what may be sold or replanted, what needs retesting, and which buyers must be told of a late finding or result.

## An example
Run `stet build`, which writes the command to tmp/main, and save this as journal.txt. Foundation seed is grown into a Registered crop, and some of that is sold. Then an inspection finds that the seed was only Registered.

```journal
class Foundation  rest-years 3  inspections 2  germination 80%  test-months 12
class Registered  rest-years 2  inspections 1  germination 85%  test-months 9
class Certified   rest-years 1  inspections 1  germination 85%  test-months 9

2025-03-01 field North clear-since 2019-09-01
2025-03-01 receive F1 100kg as Foundation
2025-04-10 plant R1 in North from F1 60kg
2025-07-10 inspect R1 pass
2025-08-20 harvest R1 1800kg
2025-09-10 test R1 95%
2026-03-10 sell R1 50kg to Hillfarm
2026-03-20 inspect F1 as Registered # off-types in the grow-out
```

`lots` gives each lot's class and weight. The crop has fallen to Certified, a step below its seed. `downgrades` quotes the line that caused this, and `recall` says what the buyer must be told.

```console
$ tmp/main journal.txt lots --on 2026-04-01
As of 2026-04-01
LOT  CLASS            WEIGHT  STATE
F1   Registered    40.000 kg  in stock
R1   Certified   1750.000 kg  in stock

received    100.000 kg
harvested  1800.000 kg
planted     -60.000 kg
sold        -50.000 kg
discarded     0.000 kg
in stock   1790.000 kg

$ tmp/main journal.txt downgrades --on 2026-04-01
As of 2026-04-01
F1  Foundation to Registered: lowered by an inspection
      line 12: 2026-03-20 inspect F1 as Registered # off-types in the grow-out
R1  Registered to Certified: it comes from F1, which was lowered by an inspection
      line 12: 2026-03-20 inspect F1 as Registered # off-types in the grow-out

$ tmp/main journal.txt recall --on 2026-04-01
As of 2026-04-01
LINE  DATE        BUYER     LOT     WEIGHT  SOLD AS     ACTION
11    2026-03-10  Hillfarm  R1   50.000 kg  Registered  relabel as Certified
```

[examples/barley.txt](examples/barley.txt) is a longer journal to try.

## The reports
Run `tmp/main JOURNAL REPORT`. The command reads the journal, and never changes it. A report is for today in UTC, unless you give another day with `--on`.

| Report | What it lists |
|-|-|
| `lots` | Every lot's class and weight, and where the seed came from and went. |
| `saleable` | The lots that may be sold. |
| `plantable` | The class that each lot would produce. With `--field North`, it allows for that field's history. |
| `retest` | The lots that need a germination test before they can be sold. |
| `downgrades` | Each fall in class, with the line that caused it. |
| `recall` | The sales whose buyer must be told something, in journal order. |

**`plantable` lists a lot whatever its germination,** so read its `LAST TEST` before you sow. That's the test on record, expired or not, or `-` if there's none.

In `downgrades`, a blend's inherited downgrade goes back through its lowest ingredient. If several tie for lowest, it goes back through the one that's listed first, and **the other ingredients may be at fault too.**

`recall` judges each sale again, on all that's been logged since. Its action is the first of these that fits: `withdraw: uncertified`, `withdraw: tested 60% on 2026-03-05`, `withdraw: test expired on 2026-03-01`, `release as CLASS` if the buyer was last told to withdraw, and `relabel as CLASS`. Once you've told the buyer, log a `notice`.

The exit code is 1 if a line of the journal or the `--field` is refused, 2 for a bad command line or a file that can't be read, and 3 if output was lost.

## The journal
The classes come first, highest first. Below the last one, seed is `uncertified`.

    class Foundation  rest-years 3  inspections 2  germination 80%  test-months 12

To grow this class, a field must have gone 3 years without another variety or a lower class of this one, and the crop must be inspected on two different days while it stands. To be sold, a lot needs a test of at least 80% that's less than 12 months old.

Events follow in date order. Each line starts with a date such as `2026-04-30`, and goes on with one of these:

| Event | What it says |
|-|-|
| `field North clear-since 2019-09-01` | The field hasn't grown this crop since then. |
| `other-crop North` | Another variety, or other seed of this crop that isn't in the journal, came off the field. |
| `receive B1 20kg as Breeder` | A lot arrived with a class. |
| `plant F1 in North from B1 12.5kg` | B1 was planted. Its crop is the new lot F1. |
| `inspect F1 pass`, `inspect F1 fail`, `inspect F1 as Certified` | The lot keeps its class, is uncertified, or is at best that class. It can be any lot, even one that's used up. |
| `harvest F1 410kg`, `abandon F1` | The crop left its field. |
| `test F1 95%`, `test F1 95% made 2025-09-15` | A germination result. Its life runs from the day made, which is the line's own unless you give one. The test made last counts, for the lot and for pieces split off since. |
| `split F1 into F1a 100kg F1b 250g` | The pieces are new lots, and the rest stays in F1. |
| `blend M1 from F1a 10kg F2 20kg` | M1 is a new lot. |
| `sell F1 50kg to Hillfarm`, `sell F1 50kg`, `discard F1 2kg` | Seed left the store. A sale is refused unless the lot may be sold that day. |
| `notice F1 to Hillfarm`, `notice F1` | That buyer was told what `recall` lists for their sales of F1. The second form is for the sales with no buyer. |
| `return F1 20kg from Hillfarm into F1r`, `return F1 20kg into F1r` | That buyer sent back some of what they bought of F1, and it's kept as the new lot F1r. The second form is for the sales with no buyer. |

A finding, which is the result of an inspection, lowers its lot and all that came from it, before or after, but never the seed that the lot itself came from. To lower only what's left in a bin, split that off and inspect the piece.

A buyer can return no more of a lot than they bought of it. Returned seed takes the class that it was sold as, unless the lot that it was sold from is lowered after the sale, and then it follows that lot. It can't be sold until it passes a test made on or after the day of the return. Once anything has come back, the totals under `lots` have a row `returned`. `sold` stays as it was, and `recall` shows each sale at its full weight.

A name is one word. After a class or an event, a comment starts with a `#` that's a word by itself, and the line is refused if any other word before that begins with `#`. So `Bin#3` is a name, and `#3` can't be. A line whose first word begins with `#` is all comment.

Lines end with LF or CR LF, and the file may begin with a byte order mark. A line is refused if it has any other line break within its comment, or any Unicode control, format or separator character outside it, apart from a plain space or a tab. The message gives that character's code, such as `U+00A0` for a no-break space.

Names are otherwise compared exactly, so **two spellings of an accent make two names**. `Müller` with `ü` as one character, and with `u` and a combining mark, are two buyers who look the same.

**A line that's cut short may read as another event,** with no warning, so check the last line after you copy or paste a journal. `test F1 95% made 2025-09-15`, cut after `95%`, is a test made on the line's own day. A cut can also shorten a buyer's name or drop a blend's last ingredient.

[NOTES.md](NOTES.md) has the rules that must always hold, and the finer ones.

## The library
Add it to your own Stet project with `stet add THIS_FOLDER lab/seedlot`, where `lab` is any scope that you like. Make a `Book` from a `Ladder`, and `record` events in it. Then ask `for_sale`, `needing_tests`, `plantable`, `all_downgrades` and `recalls` about it. The last part of `:germination` is the day that the test was made, or `none` for the event's own. The last part of `:sell` and of `:notice` is the buyer, or `none`. A return is `:take_back(portion, buyer, new_lot)`, and `book.ledger.returnable` says how much a buyer can still send back. A recall's `sale` is a position in `book.ledger.sales`. `parse_journal` reads the text form. [seedlot.stet](seedlot.stet) lists all that you can import.

```stet
import lab/seedlot { Book, Class, Event, Ladder, Portion }
import time { Date }

fn main() {
  var book = Book.new(Ladder.new([
    Class { name: "Breeder", rest_years: 3, inspections: 2, min_germination: 70, test_months: 24 },
    Class { name: "Certified", rest_years: 1, inspections: 1, min_germination: 85, test_months: 9 },
  ]))

  date = Date { year: 2026, month: 3, day: 1 }
  book.record(Event { date, action: :receive(Portion { lot: "B1", weight: 20_000 }, "Breeder") })
  book.record(Event { date, action: :germination("B1", 97, none) })

  for id in seedlot.for_sale(book, date) {
    Console.print("{book.lots[id].name} may be sold as {book.class_name(id)}")
  }
}
```

## What's proved, and what's tested
These rules are proved of the library, for every ladder, every book and every call that returns. `stet prove --list-claims` prints the claims in full.

- **Classes.** No lot ranks above a finding on it, or above the seed that it came from. A blend holds the class of its lowest ingredient, unless a finding on it puts it lower. A crop is always at least a step below its seed, or else uncertified, and starts with the best such class that its field allows. Its inspections count once for each day, and too few lower it at harvest. A lot never gets a class back, and a germination test never changes one.
- **Weights.** An event moves just the grams that it names, so splits and blends conserve weight. The stock equals what was received, harvested or returned, less what was planted, sold or discarded.
- **Sales.** A sale in date order goes through exactly when its lot holds enough seed, has a class, and has a passing test that hasn't expired. The test that counts is the last made of those that cover the lot.
- **Recalls.** A sale is listed exactly when its standing differs from what its buyer was last told, with the first action that fits. It's judged by the last test that was made by its day, however late that's logged. A notice changes no lot, and nothing changes the class that a sale went out as.
- **Returns.** No buyer returns more of a lot than they bought. Returned seed never outranks the class that it was sold as, and can't be sold on a test from before its return.
- **Events.** An event is taken exactly when it's in date order and meets the conditions in [admission_rules.stet](src/book/admission_rules.stet). A refused event changes nothing. A journal's book for a day has just the events up to that day.
- **Lists.** The lists for sale, retesting and planting have just the lots that these rules put there. A lot that lost a class by a finding, its field or too few inspections has a downgrade, and so does one that inherits the loss. Each downgrade is a real fall, and names a logged event behind it.

These things are only tested:
- The command reads your journal and prints its reports correctly, and a refusal gives the right reason.
- Every list is in order and has nothing on it twice. That's proved only of the recalls.
- A crop that's already planted falls when an earlier crop in its field is lowered, and no further than it must.
- An inherited downgrade names the right ancestor.
- A second setback is still listed, such as a milder finding after a `fail`.

The tests compare the library with a slow model that shares no code with it, after each event of generated seasons. They also run the reports on journals of 100,000 lots, sales or returns, and run both of the examples above.

It isn't proved that a call never panics. Indexes and sums that the compiler can't prove are checked as the program runs. It also checks then that no lot's weight goes below zero, and that a lot's pieces and sales are kept in date order. An id that isn't in the book panics.

## Finding your way in the code
src/book.stet has `record`, which hands each kind of event to a file in src/book/ that's named for it. A file whose name ends in `_rules` never runs, and states what's proved of the code beside it. The slow model is in src/model/, the command's test cases are in src/cases/, and the scripts in test/ try the built program.
