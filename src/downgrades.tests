import random
import ./book { Book }
import ./model/generators { run_late_findings }
import ./samples { farm, grow, log, part }

// Each downgrade, with the date of the event behind it.
fn summary(book: Book) -> List<Text> {
  all(book.pedigree).map(each => {
    change = "{book.ladder.name_of(each.from)} to {book.ladder.name_of(each.to)}"
    "{book.lots[each.lot].name}: {change}, {book.events[each.limit.event].date} in {book.lots[each.found_in].name}"
  })
}

test "the usual step down isn't a downgrade, and nor is an expired test" {
  var book = farm()
  log(edit book, "2020-01-01", :germination("B", 99, none))
  grow(edit book, 2023, "G1", "B")
  grow(edit book, 2024, "G2", "G1")
  log(edit book, "2024-10-01", :blend("M", [part("G2", 1), part("R", 1)]))
  expect summary(book).is_empty()
}

test "every setback is listed, even one that a worse one hides" {
  var book = farm()
  log(edit book, "2022-04-01", :plant("G", "North", part("B", 10)))
  log(edit book, "2022-06-01", :inspect("G", :no_better_than("Certified")))
  log(edit book, "2022-09-01", :harvest(part("G", 500)))
  expect summary(book) == [
    "G: Foundation to Registered, 2020-01-01 in G",
    "G: Foundation to Certified, 2022-06-01 in G",
    "G: Foundation to Registered, 2022-09-01 in G",
  ]
}

test "a blend is the event behind its own downgrade" {
  var book = farm()
  log(edit book, "2020-02-01", :blend("M", [part("B", 10), part("R", 10)]))
  log(edit book, "2020-03-01", :split("M", [part("S", 1)]))
  expect summary(book) == ["M: Breeder to Registered, 2020-02-01 in M"]
  expect all(book.pedigree)[0].limit.cause == :ingredient(book.id_of("R"))
}

test "an inherited downgrade names the event in the ancestor's record" {
  var book = farm()
  grow(edit book, 2023, "G1", "B")
  log(edit book, "2023-10-01", :split("G1", [part("S", 100)]))
  grow(edit book, 2024, "G2", "S")
  log(edit book, "2024-11-01", :inspect("G1", :no_better_than("Registered")))
  expect summary(book) == [
    "G1: Foundation to Registered, 2024-11-01 in G1",
    "S: Foundation to Registered, 2024-11-01 in G1",
    "G2: Registered to Certified, 2024-11-01 in G1",
  ]
}

test "an inherited downgrade names the worst setback of the nearest ancestor that had one" {
  var book = farm()
  grow(edit book, 2023, "G1", "B")
  grow(edit book, 2024, "G2", "G1")
  log(edit book, "2024-10-01", :split("G2", [part("S", 100)]))
  log(edit book, "2024-11-01", :inspect("G1", :no_better_than("Registered")))
  log(edit book, "2024-11-02", :inspect("G2", :failed))
  log(edit book, "2024-11-03", :inspect("G2", :no_better_than("Certified")))
  expect summary(book) == [
    "G1: Foundation to Registered, 2024-11-01 in G1",
    "G2: Registered to Certified, 2024-11-01 in G1",
    "G2: Certified to uncertified, 2024-11-02 in G2",
    "S: Registered to uncertified, 2024-11-02 in G2",
  ]
}

test "a blend doesn't inherit a downgrade that makes no difference to it" {
  var book = farm()
  grow(edit book, 2022, "G", "B")
  log(edit book, "2022-10-01", :blend("M", [part("G", 10), part("R", 10)]))
  expect summary(book) == ["G: Foundation to Registered, 2020-01-01 in G"]
}

test "what lowered a crop is still listed once its seed has fallen as far" {
  var book = farm()
  grow(edit book, 2023, "G1", "B")
  grow(edit book, 2024, "G2", "G1")
  log(edit book, "2024-10-01", :split("G2", [part("S", 100)]))
  log(edit book, "2024-11-01", :inspect("G2", :failed))
  log(edit book, "2024-12-01", :inspect("G1", :failed))
  expect summary(book) == [
    "G1: Foundation to uncertified, 2024-12-01 in G1",
    "G2: Registered to uncertified, 2024-12-01 in G1",
    "G2: Registered to uncertified, 2024-11-01 in G2",
    "S: Registered to uncertified, 2024-11-01 in G2",
  ]
}

test "a piece still names its crop's missed inspections after the crop before that fails" {
  var book = farm()
  grow(edit book, 2023, "X", "B")
  log(edit book, "2024-04-01", :plant("C", "North", part("B", 10)))
  log(edit book, "2024-09-01", :harvest(part("C", 500)))
  log(edit book, "2024-10-01", :split("C", [part("S", 100)]))
  log(edit book, "2024-11-01", :inspect("X", :failed))
  expect summary(book).last() == "S: Foundation to uncertified, 2024-09-01 in C"
}

test "a finding that lowers a crop by its seed and its field at once is inherited from the seed" {
  var book = farm()
  log(edit book, "2020-02-01", :split("B", [part("Low", 100)]))
  log(edit book, "2020-02-01", :inspect("Low", :no_better_than("Foundation")))
  grow(edit book, 2023, "X", "Low")
  grow(edit book, 2024, "C", "B")
  log(edit book, "2024-10-01", :split("C", [part("S", 100)]))
  expect summary(book).last() == "S: Foundation to Registered, 2023-09-01 in C"

  log(edit book, "2024-11-01", :inspect("B", :failed))
  expect summary(book).last() == "S: Foundation to uncertified, 2024-11-01 in B"
}

test "a finding on a piece falls from what its parent allows, and outlasts the parent's fall" {
  var book = farm()
  log(edit book, "2020-02-01", :split("B", [part("S", 100)]))
  log(edit book, "2020-02-01", :split("S", [part("T", 10)]))
  log(edit book, "2020-03-01", :inspect("B", :no_better_than("Foundation")))
  log(edit book, "2020-03-02", :inspect("S", :no_better_than("Registered")))
  log(edit book, "2020-03-03", :inspect("T", :no_better_than("Registered")))
  log(edit book, "2020-03-04", :inspect("B", :no_better_than("Registered")))
  expect summary(book) == [
    "B: Breeder to Foundation, 2020-03-01 in B",
    "B: Breeder to Registered, 2020-03-04 in B",
    "S: Breeder to Registered, 2020-03-04 in B",
    "S: Foundation to Registered, 2020-03-02 in S",
    "T: Breeder to Registered, 2020-03-02 in S",
  ]

  log(edit book, "2020-03-05", :inspect("B", :failed))
  expect summary(book).has("S: Foundation to Registered, 2020-03-02 in S")
  expect summary(book).last() == "T: Breeder to uncertified, 2020-03-05 in B"
}

test "a finding on a blend falls from its lowest ingredient, and only the finding is inherited" {
  var book = farm()
  log(edit book, "2020-02-01", :blend("M", [part("B", 10), part("R", 10)]))
  log(edit book, "2020-02-02", :split("M", [part("S", 1)]))
  log(edit book, "2020-03-01", :inspect("M", :no_better_than("Foundation")))
  log(edit book, "2020-03-02", :inspect("M", :no_better_than("Certified")))
  expect summary(book) == [
    "M: Breeder to Registered, 2020-02-01 in M",
    "M: Registered to Certified, 2020-03-02 in M",
    "S: Registered to Certified, 2020-03-02 in M",
  ]
}

// At some time, a crop held less than its seed allowed.
data Loss { crop: LotId, allowed: Rank, held: Rank }

test "no later event takes a fall in class off the list" (seed: Int) {
  var rng = random.new(seed)
  var before = List<Rank>(), harmful_events = List<Int>(), losses = List<Loss>()
  run_late_findings(edit rng, trial => {
    book = trial.book
    ranks = book.pedigree.ranks
    for lot, rank in before {
      if ranks[lot] < rank { harmful_events.push_unique(book.events.size - 1) }
    }

    for event in book.events {
      :plant(name, _, portion) = event.action else continue
      crop = book.id_of(name)
      allowed = ranks[book.id_of(portion.lot)] - 1
      if ranks[crop] < allowed {
        losses.push_unique(Loss { crop, allowed, held: ranks[crop] })
      }
    }

    before = ranks

    found = all(book.pedigree)
    for event in harmful_events { expect found.any(each => each.limit.event == event) }

    for loss in losses {
      own = found.filter(each => each.lot == loss.crop and each.found_in == loss.crop)
      expect own.any(each => each.to <= loss.held < each.from)
    }

    // Nothing is listed twice, and a crop is only blamed if it has held less than its seed allowed.
    for each in found {
      expect found.count(other => other.lot == each.lot and other.limit == each.limit) == 1
      if each.found_in == each.lot {
        expect losses.any(loss => loss.crop == each.lot and loss.allowed == each.from)
      }
    }
  })
}

test "a blend inherits from its lowest ingredient, and from the first listed of those that tie" {
  var book = farm()
  on = "2030-10-01"
  grow(edit book, 2023, "G", "B")
  grow(edit book, 2030, "H", "B")
  log(edit book, on, :split("G", [part("S", 100)]))
  log(edit book, on, :blend("M", [part("S", 1), part("H", 1)]))
  log(edit book, on, :inspect("H", :no_better_than("Registered")))
  log(edit book, on, :inspect("G", :no_better_than("Registered")))
  expect summary(book).last() == "M: Foundation to Registered, {on} in G"

  log(edit book, on, :inspect("H", :failed))
  expect summary(book).has("M: Foundation to uncertified, {on} in H")
}
