import ./samples { day, farm, grow, log, part, stocked, usual_classes }

fn Book.class_of(self, lot: Str) -> Text { @class_name(@id_of(lot)) }
fn Book.grams_of(self, lot: Str) -> Int { @stock.held[@id_of(lot)] }

test "a split's pieces hold its class, and the rest stays behind" {
  var book = stocked()
  log(edit book, "2020-02-01", :split("B", [part("B1", 333), part("B2", 1)]))
  expect book.stock.held == [666, 1000, 333, 1]
  expect book.class_of("B1") == "Breeder" and book.class_of("B2") == "Breeder"
}

test "one gram of a lower class lowers a blend" {
  var book = stocked()
  log(edit book, "2020-02-01", :blend("M", [part("B", 1000), part("R", 1)]))
  expect book.stock.held == [0, 999, 1001]
  expect book.class_of("M") == "Registered"
}

test "discarded seed leaves its lot" {
  var book = stocked()
  log(edit book, "2020-02-01", :discard(part("R", 400)))
  expect book.grams_of("R") == 600 and book.stock.totals.discarded == 400
}

test "a lot can't give more than it holds" {
  var book = stocked()
  on = "2020-02-01"
  expect log(edit book, on, :discard(part("B", 1001))) fails :not_enough("B", 1000)
  expect log(edit book, on, :split("B", [part("X", 500), part("Y", 501)])) fails :not_enough(
    "B",
    1000,
  )
  expect log(edit book, on, :blend("M", [part("B", 1), part("R", 1001)])) fails :not_enough(
    "R",
    1000,
  )
  expect log(edit book, on, :blend("M", [part("B", 600), part("B", 600)])) fails :listed_twice("B")

  huge = Int.max_value()
  expect log(edit book, on, :split("B", [part("X", huge), part("Y", huge)])) fails :not_enough(
    "B",
    1000,
  )
  expect log(edit book, on, :receive(part("X", huge), "Breeder")) fails :too_heavy
}

test "an event that makes no sense is refused" {
  var book = stocked()
  on = "2020-02-01"
  expect log(edit book, "2019-12-31", :discard(part("B", 1))) fails :out_of_order(day("2020-01-01"))
  expect log(edit book, on, :discard(part("b", 1))) fails :unknown_lot("b")
  expect log(edit book, on, :receive(part("X", 1), "Elite")) fails :unknown_class("Elite")
  expect log(edit book, on, :receive(part("B", 1), "Breeder")) fails :lot_exists("B")
  expect log(edit book, on, :split("B", [part("X", 1), part("R", 1)])) fails :lot_exists("R")
  expect log(edit book, on, :split("B", [part("X", 1), part("X", 1)])) fails :listed_twice("X")
  expect log(edit book, on, :split("B", [])) fails :no_pieces
  expect log(edit book, on, :blend("R", [part("B", 1), part("R", 1)])) fails :lot_exists("R")
  expect log(edit book, on, :blend("M", [part("B", 1)])) fails :too_few_ingredients
}

test "each generation is a step lower, and may follow its parent in a field" {
  var book = farm()
  grow(edit book, 2023, "G1", "B")
  grow(edit book, 2024, "G2", "G1")
  grow(edit book, 2025, "G3", "G2")
  grow(edit book, 2026, "G4", "G3")
  expect ["G1", "G2", "G3", "G4"].map(lot => book.class_of(lot)).join(" ")
    == "Foundation Registered Certified uncertified"
  expect book.stock.held == [990, 1000, 490, 490, 490, 500]
}

test "a field's unknown past, or another variety, limits the class until it has rested" {
  for (rest, class) in [
    (0, "uncertified"),
    (1, "Certified"),
    (2, "Registered"),
    (3, "Foundation"),
  ] {
    var opened = farm()
    grow(edit opened, 2020 + rest, "G", "B")
    expect opened.class_of("G") == class

    var used = farm()
    log(edit used, "2030-04-01", :other_crop("North"))
    grow(edit used, 2030 + rest, "G", "B")
    expect used.class_of("G") == class
  }
}

test "a field that's taken on later brings the rest that it has already had" {
  var book = stocked()
  log(edit book, "2023-04-01", :open_field("North", day("2021-04-01")))
  grow(edit book, 2023, "G", "B")
  expect book.class_of("G") == "Registered"
}

test "a lower class of the same variety limits the crops after it, and not only the next" {
  var book = farm()
  grow(edit book, 2023, "C", "R")
  grow(edit book, 2024, "G1", "B")
  grow(edit book, 2026, "G2", "B")
  grow(edit book, 2029, "G3", "B")
  expect ["C", "G1", "G2", "G3"].map(lot => book.class_of(lot)).join(" ")
    == "Certified Certified Certified Registered"
}

test "a class that the earlier crop held needs no rest, even as a step to a higher class" {
  var classes = usual_classes()
  classes[3].rest_years = 5  // Certified now needs a longer rest than the classes above it.

  var book = Book.new(Ladder.new(classes))
  log(edit book, "2020-01-01", :open_field("North", day("2000-01-01")))
  log(edit book, "2020-01-01", :receive(part("B", 1000), "Breeder"))
  log(edit book, "2020-01-01", :receive(part("R", 1000), "Registered"))
  grow(edit book, 2020, "C", "R")
  grow(edit book, 2023, "G", "B")
  expect book.class_of("C") == "Certified" and book.class_of("G") == "Registered"

  // Once the earlier crop turns out not to be Certified, that class does need its rest.
  log(edit book, "2023-10-01", :inspect("C", :failed))
  expect book.class_of("G") == "uncertified"
}

test "the worst inspection stands" {
  var book = farm()
  log(edit book, "2023-04-01", :plant("G", "North", part("B", 10)))
  log(edit book, "2023-06-01", :inspect("G", :no_better_than("Breeder")))
  expect book.class_of("G") == "Foundation"
  log(edit book, "2023-06-02", :inspect("G", :no_better_than("Certified")))
  log(edit book, "2023-06-03", :inspect("G", :passed))
  expect book.class_of("G") == "Certified"
  log(edit book, "2023-06-04", :inspect("G", :failed))
  expect book.class_of("G") == "uncertified"
}

test "only inspections of the standing crop count" {
  var book = farm()
  log(edit book, "2023-04-01", :plant("G", "North", part("B", 10)))
  log(edit book, "2023-06-01", :inspect("G", :passed))
  log(edit book, "2023-09-01", :harvest(part("G", 500)))
  log(edit book, "2023-09-01", :inspect("G", :passed))
  expect book.class_of("G") == "Registered"
}

test "a day's inspections count as one, even on the day of the planting or the harvest" {
  for (second, class) in [("2023-04-01", "Registered"), ("2023-09-01", "Foundation")] {
    var book = farm()
    log(edit book, "2023-04-01", :plant("G", "North", part("B", 10)))
    log(edit book, "2023-04-01", :inspect("G", :passed))
    log(edit book, second, :inspect("G", :no_better_than("Foundation")))
    log(edit book, "2023-09-01", :harvest(part("G", 500)))
    expect book.class_of("G") == class
  }
}

test "a finding after the harvest reaches the lots that came from it" {
  var book = farm()
  grow(edit book, 2023, "G1", "B")
  log(edit book, "2023-10-01", :split("G1", [part("S", 100)]))
  log(edit book, "2023-10-01", :blend("M", [part("S", 10), part("B", 10)]))
  grow(edit book, 2024, "G2", "M")
  log(edit book, "2024-10-01", :inspect("G1", :no_better_than("Registered")))
  expect ["B", "G1", "S", "M", "G2"].map(lot => book.class_of(lot)).join(" ")
    == "Breeder Registered Registered Registered Certified"
}

test "a finding after the harvest reaches a later crop in the field, from other seed" {
  var book = farm()
  grow(edit book, 2023, "G1", "B")
  grow(edit book, 2025, "G2", "B")
  expect book.class_of("G2") == "Foundation"
  log(edit book, "2025-10-01", :inspect("G1", :no_better_than("Registered")))
  expect book.class_of("G2") == "Registered"

  // The field had one year's rest, which is enough for Certified after any crop.
  log(edit book, "2025-10-02", :inspect("G1", :failed))
  expect book.class_of("G2") == "Certified"
}

test "if used-up seed fails, its crop's sales stop and are withdrawn, but their weight stays sold" {
  var book = farm()
  on = "2023-10-01"
  grow(edit book, 2023, "G", "B")
  log(edit book, on, :discard(part("B", 990)))
  log(edit book, on, :germination("G", 99, none))
  log(edit book, on, :sell(part("G", 100), none))
  log(edit book, on, :inspect("B", :failed))
  expect log(edit book, on, :sell(part("G", 1), none)) fails :uncertified("G")
  expect book.standing(0) == :withdrawn and book.stock.totals.sold == 100
}

test "a finding on a piece reaches what's made from it before or after, and no other lot" {
  var book = farm()
  on = "2023-10-01"
  grow(edit book, 2023, "G", "B")
  log(edit book, on, :split("G", [part("S", 100), part("Other", 100)]))
  log(edit book, on, :blend("Before", [part("S", 10), part("B", 10)]))
  log(edit book, on, :inspect("S", :no_better_than("Registered")))
  log(edit book, on, :split("S", [part("After", 10)]))
  log(edit book, on, :inspect("Before", :failed))
  expect ["B", "G", "Other", "S", "After", "Before"].map(lot => book.class_of(lot)).join(" ")
    == "Breeder Foundation Foundation Registered Registered uncertified"
}

test "a finding on seed reaches a later crop in the field where that seed was grown" {
  var book = farm()
  log(edit book, "2020-01-01", :split("B", [part("S", 100)]))
  grow(edit book, 2023, "G1", "S")
  grow(edit book, 2025, "G2", "B")
  log(edit book, "2025-10-01", :inspect("S", :failed))
  expect ["B", "G1", "G2"].map(lot => book.class_of(lot)).join(" ")
    == "Breeder uncertified Certified"
}

test "an inspection of the seed isn't one of its crop" {
  var book = farm()
  log(edit book, "2023-03-01", :inspect("B", :passed))
  log(edit book, "2023-04-01", :plant("G", "North", part("B", 10)))
  log(edit book, "2023-06-01", :inspect("B", :passed))
  log(edit book, "2023-09-01", :harvest(part("G", 500)))
  expect book.class_of("G") == "uncertified"
}

test "an abandoned crop frees its field, and stays in its history" {
  var book = farm()
  log(edit book, "2023-03-01", :plant("Lost", "North", part("R", 10)))
  log(edit book, "2023-03-20", :abandon("Lost"))
  grow(edit book, 2023, "G", "B")
  expect book.class_of("G") == "Certified"
  expect log(edit book, "2026-01-01", :harvest(part("Lost", 1))) fails :not_growing("Lost")
}

test "fieldwork that makes no sense is refused" {
  var book = farm()
  on = "2023-04-01"
  expect log(edit book, on, :open_field("North", day(on))) fails :field_exists("North")
  expect log(edit book, on, :open_field("East", day("2023-04-02"))) fails :not_yet_clear("East")
  expect log(edit book, on, :other_crop("Nroth")) fails :unknown_field("Nroth")
  expect log(edit book, on, :plant("G", "Nroth", part("B", 1))) fails :unknown_field("Nroth")
  expect log(edit book, on, :plant("R", "North", part("B", 1))) fails :lot_exists("R")
  expect log(edit book, on, :plant("G", "North", part("B", 1001))) fails :not_enough("B", 1000)
  expect log(edit book, on, :inspect("X", :passed)) fails :unknown_lot("X")
  expect log(edit book, on, :inspect("B", :no_better_than("Elite"))) fails :unknown_class("Elite")
  expect log(edit book, on, :harvest(part("B", 1))) fails :not_growing("B")

  log(edit book, on, :plant("G", "North", part("B", 1)))
  expect log(edit book, on, :plant("H", "North", part("B", 1))) fails :field_in_use("North", "G")
  expect log(edit book, on, :other_crop("North")) fails :field_in_use("North", "G")
  expect log(edit book, on, :split("G", [part("X", 1)])) fails :not_harvested("G")
  expect log(edit book, on, :inspect("G", :no_better_than("Elite"))) fails :unknown_class("Elite")
  expect log(edit book, on, :harvest(part("G", Int.max_value()))) fails :too_heavy
}

test "an expired test blocks sale without changing the class, until there's a new one" {
  var book = stocked()
  expect log(edit book, "2020-01-01", :sell(part("R", 1), none)) fails :needs_test("R", :untested)
  log(edit book, "2020-01-15", :germination("R", 85, none))
  log(edit book, "2020-10-14", :sell(part("R", 1), none))
  expect log(edit book, "2020-10-15", :sell(part("R", 1), none)) fails :needs_test("R", :expired)
  expect book.class_of("R") == "Registered"
  log(edit book, "2020-10-15", :germination("R", 90, none))
  log(edit book, "2020-10-15", :sell(part("R", 999), none))
  expect book.stock.totals.sold == 1000
}

test "the latest test counts, even if an earlier one that day was better" {
  var book = stocked()
  log(edit book, "2020-01-15", :germination("R", 99, none))
  log(edit book, "2020-01-15", :germination("R", 84, none))
  expect log(edit book, "2020-01-15", :sell(part("R", 1), none)) fails :needs_test("R", :too_low)
}

test "a test that was made earlier expires earlier, and is taken even if it has expired" {
  var book = stocked()
  log(edit book, "2020-01-01", :germination("R", 95, day("0001-01-01")))
  expect log(edit book, "2020-01-01", :sell(part("R", 1), none)) fails :needs_test("R", :expired)
  log(edit book, "2020-01-01", :germination("R", 95, day("2019-09-15")))
  log(edit book, "2020-06-14", :sell(part("R", 1), none))
  expect log(edit book, "2020-06-15", :sell(part("R", 1), none)) fails :needs_test("R", :expired)
}

test "a test covers a piece split off since it was made, and a piece's older one doesn't count" {
  var book = stocked()
  on = "2020-03-01"
  log(edit book, "2020-02-01", :split("R", [part("Early", 10)]))
  log(edit book, on, :germination("R", 60, day("2020-01-15")))
  log(edit book, on, :split("R", [part("Late", 10)]))
  log(edit book, on, :germination("Late", 99, day("2020-01-14")))
  expect log(edit book, on, :sell(part("Early", 1), none)) fails :needs_test("Early", :too_low)
  expect log(edit book, on, :sell(part("Late", 1), none)) fails :needs_test("Late", :too_low)
}

test "a late test passes through a piece that has a newer one, and never to a parent" {
  var book = stocked()
  log(edit book, "2020-02-01", :split("R", [part("Bag", 100)]))
  log(edit book, "2020-02-02", :split("Bag", [part("Packet", 10)]))
  log(edit book, "2020-02-03", :germination("Bag", 99, none))
  log(edit book, "2020-02-04", :germination("R", 60, day("2020-01-30")))
  expect book.lots.map(lot => lot.latest_test?.percent else 0) == [0, 60, 99, 60]
  log(edit book, "2020-02-04", :germination("Packet", 90, day("2020-01-31")))
  expect book.lots.map(lot => lot.latest_test?.percent else 0) == [0, 60, 99, 90]
}

test "a sale is judged by the last test that was made by its day, whenever that's logged" {
  var book = stocked()
  log(edit book, "2020-02-01", :germination("R", 95, none))
  for on in ["2020-02-02", "2020-02-03", "2020-02-03", "2020-02-05"] {
    log(edit book, on, :sell(part("R", 1), "Coop"))
  }

  log(edit book, "2020-02-05", :germination("R", 90, none))
  log(edit book, "2020-02-06", :germination("R", 40, none))
  log(edit book, "2020-02-06", :germination("R", 60, day("2020-02-03")))
  expect List.filled_by(4, id => Int(book.ledger.test_of(id).percent)) == [95, 60, 60, 90]
}

test "a sale needs no notice if its standing goes back to what its buyer was told" {
  var book = stocked()
  on = "2020-02-01"
  log(edit book, on, :germination("R", 95, none))
  log(edit book, on, :sell(part("R", 1), "Coop"))
  log(edit book, on, :germination("R", 60, none))
  expect book.remedy(0) == Remedy.withdraw(:too_low(Test { date: day(on), percent: 60 }))
  expect log(edit book, on, :notice("R", "coop")) fails :nothing_to_tell("R", "coop")
  expect log(edit book, on, :notice("R", none)) fails :nothing_to_tell("R", none)
  log(edit book, on, :germination("R", 90, none))
  expect log(edit book, on, :notice("R", "Coop")) fails :nothing_to_tell("R", "Coop")
}

test "a piece of a piece can't have been tested before its blend was made" {
  var book = stocked()
  on = "2020-03-01"
  blended = day("2020-02-01")
  log(edit book, "{blended}", :blend("M", [part("B", 10), part("R", 10)]))
  log(edit book, on, :split("M", [part("S", 10)]))
  log(edit book, on, :split("S", [part("T", 5)]))
  log(edit book, on, :germination("T", 99, blended))
  expect log(edit book, on, :germination("T", 99, day("2020-01-31"))) fails :tested_too_early(
    "T",
    blended,
  )
}

test "a piece keeps the test from before its split, and a blend needs its own" {
  var book = stocked()
  on = "2020-01-15"
  log(edit book, on, :split("B", [part("Early", 10)]))
  log(edit book, on, :germination("B", 99, none))
  log(edit book, on, :germination("R", 99, none))
  log(edit book, on, :split("B", [part("Late", 10)]))
  log(edit book, on, :blend("M", [part("B", 10), part("R", 10)]))
  log(edit book, on, :sell(part("Late", 1), none))
  expect log(edit book, on, :sell(part("Early", 1), none)) fails :needs_test("Early", :untested)
  expect log(edit book, on, :sell(part("M", 1), none)) fails :needs_test("M", :untested)
}

test "a test is judged by the class that the lot holds now" {
  var book = farm()
  on = "2023-10-01"
  grow(edit book, 2023, "G", "B")
  log(edit book, on, :germination("G", 82, none))
  log(edit book, on, :sell(part("G", 1), none))
  log(edit book, on, :inspect("G", :no_better_than("Registered")))
  expect log(edit book, on, :sell(part("G", 1), none)) fails :needs_test("G", :too_low)
  log(edit book, on, :inspect("G", :failed))
  expect log(edit book, on, :sell(part("G", 1), none)) fails :uncertified("G")
}

test "seed with no test may be planted, but its crop can't be tested before the harvest" {
  var book = farm()
  log(edit book, "2023-04-01", :plant("G", "North", part("B", 10)))
  expect log(edit book, "2023-04-01", :germination("G", 99, none)) fails :not_harvested("G")
}

test "a test doesn't cover a day before it was made, and a later crop doesn't spoil a field" {
  var book = farm()
  log(edit book, "2030-01-01", :germination("R", 99, none))
  log(edit book, "2030-01-01", :other_crop("North"))
  last = day("2030-01-01")
  expect book.test_verdict(book.id_of("R"), day("2025-01-01")) fails :out_of_order(last)
  expect book.best_in_field("North", day("2025-01-01")) fails :out_of_order(last)
  expect book.test_verdict(book.id_of("R"), last) == :current
  expect book.best_in_field("North", last) == uncertified
}

// Coop has bought 100 g of the Breeder seed, B.
fn after_a_sale() -> Book {
  var book = farm()
  log(edit book, "2020-02-01", :germination("B", 95, none))
  log(edit book, "2020-02-01", :sell(part("B", 100), "Coop"))
  book
}

test "returned seed is a new lot, with the class that it was sold as and no test" {
  var book = after_a_sale()
  on = "2020-06-01"
  log(edit book, on, :take_back(part("B", 40), "Coop", "Back"))
  expect book.stock.held == [900, 1000, 40] and book.class_of("Back") == "Breeder"
  expect book.stock.totals == Totals { received: 2000, sold: 100, returned: 40 }
  expect log(edit book, on, :sell(part("Back", 1), none)) fails :needs_test("Back", :untested)
}

test "a buyer returns no more than they bought, into a lot whose name is unused" {
  var book = after_a_sale()
  on = "2020-06-01"
  expect log(edit book, on, :take_back(part("b", 1), "Coop", "X")) fails :unknown_lot("b")
  expect log(edit book, on, :take_back(part("B", 1), "Coop", "B")) fails :lot_exists("B")
  expect log(edit book, on, :take_back(part("R", 1), "Coop", "X")) fails :more_than_bought(
    "R",
    "Coop",
    0,
  )
  expect log(edit book, on, :take_back(part("B", 1), "coop", "X")) fails :more_than_bought(
    "B",
    "coop",
    0,
  )
  expect log(edit book, on, :take_back(part("B", 1), none, "X")) fails :more_than_bought(
    "B",
    none,
    0,
  )

  log(edit book, on, :take_back(part("B", 40), "Coop", "X"))
  log(edit book, on, :sell(part("B", 5), "Coop"))
  expect log(edit book, on, :take_back(part("B", 66), "Coop", "Y")) fails :more_than_bought(
    "B",
    "Coop",
    65,
  )
  log(edit book, on, :take_back(part("B", 65), "Coop", "Y"))
}

test "returned seed follows a finding on its lot, before or after, and passes none back" {
  var book = after_a_sale()
  on = "2020-06-01"
  log(edit book, on, :take_back(part("B", 10), "Coop", "Before"))
  log(edit book, on, :take_back(part("B", 10), "Coop", "Wet"))
  log(edit book, on, :inspect("Wet", :failed))
  expect book.class_of("B") == "Breeder" and book.remedy(0) is none

  log(edit book, on, :inspect("B", :no_better_than("Foundation")))
  log(edit book, on, :take_back(part("B", 10), "Coop", "After"))
  grow(edit book, 2023, "G", "After")
  expect ["B", "Before", "Wet", "After", "G"].map(lot => book.class_of(lot)).join(" ")
    == "Foundation Foundation uncertified Foundation Registered"
}

test "no test passes between returned seed and the lot that it was sold from" {
  var book = after_a_sale()
  on = "2020-02-01"
  log(edit book, on, :take_back(part("B", 10), "Coop", "Tested"))
  log(edit book, on, :germination("Tested", 40, none))
  expect book.ledger.test_of(0).percent == 95

  log(edit book, "2020-06-01", :take_back(part("B", 10), "Coop", "Untested"))
  log(edit book, "2020-06-01", :germination("B", 99, day("2020-05-01")))
  expect book.lots.map(lot => lot.latest_test?.percent else 0) == [99, 0, 40, 0]
}

test "returned seed can't have been tested before it came back, however it's split or blended" {
  var book = after_a_sale()
  on = "2020-07-01"
  (eve, returned) = (day("2020-05-31"), day("2020-06-01"))
  log(edit book, "{returned}", :take_back(part("B", 40), "Coop", "Back"))
  log(edit book, on, :split("Back", [part("Bag", 20)]))
  log(edit book, on, :split("Bag", [part("Packet", 10)]))
  for lot in ["Back", "Packet"] {
    expect log(edit book, on, :germination(lot, 99, eve)) fails :tested_before_return(lot, returned)
    log(edit book, on, :germination(lot, 99, returned))
  }

  log(edit book, on, :blend("M", [part("B", 10), part("Bag", 1)]))
  expect log(edit book, on, :germination("M", 99, eve)) fails :tested_too_early("M", day(on))
}

test "seed that goes out and comes back can't make a total too large to count" {
  var book = Book.new(Ladder.new(usual_classes()))
  on = "2020-01-01"
  half = Int.max_value() / 2
  log(edit book, on, :receive(part("A", half), "Breeder"))
  log(edit book, on, :germination("A", 99, none))
  log(edit book, on, :sell(part("A", half), none))
  log(edit book, on, :take_back(part("A", half), none, "B"))
  log(edit book, on, :germination("B", 99, none))
  log(edit book, on, :sell(part("B", half), none))
  expect log(edit book, on, :take_back(part("B", 2), none, "C")) fails :too_heavy
  expect log(edit book, on, :receive(part("C", 2), "Breeder")) fails :too_heavy
  log(edit book, on, :take_back(part("B", 1), none, "C"))
}
