import ./samples { day, usual_ladder }

fn Book.log(edit self, date: Str, action: Action) { @record(Event { date: day(date), action }) }
fn Book.class_of(self, lot: Str) -> Text { @ladder.name_of(@pedigree.ranks[@id_of(lot)]) }
fn Book.grams_of(self, lot: Str) -> Int { @stock.held[@id_of(lot)] }
fn part(lot: Str, weight: Int) -> Portion { Portion { lot, weight } }

// It has 1,000 g each of Breeder seed, B, and Registered seed, R.
fn stocked() -> Book {
  var book = Book.new(usual_ladder())
  book.log("2020-01-01", :receive(part("B", 1000), "Breeder"))
  book.log("2020-01-01", :receive(part("R", 1000), "Registered"))
  book
}

test "a split's pieces hold its class, and the rest stays behind" {
  var book = stocked()
  book.log("2020-02-01", :split("B", [part("B1", 333), part("B2", 1)]))
  expect book.stock.held == [666, 1000, 333, 1]
  expect book.class_of("B1") == "Breeder" and book.class_of("B2") == "Breeder"
}

test "one gram of a lower class lowers a blend" {
  var book = stocked()
  book.log("2020-02-01", :blend("M", [part("B", 1000), part("R", 1)]))
  expect book.stock.held == [0, 999, 1001]
  expect book.class_of("M") == "Registered"
}

test "discarded seed leaves its lot" {
  var book = stocked()
  book.log("2020-02-01", :discard(part("R", 400)))
  expect book.grams_of("R") == 600 and book.stock.totals.discarded == 400
}

test "a lot can't give more than it holds" {
  var book = stocked()
  on = "2020-02-01"
  expect book.log(on, :discard(part("B", 1001))) fails :not_enough("B", 1000)
  expect book.log(on, :split("B", [part("X", 500), part("Y", 501)])) fails :not_enough("B", 1000)
  expect book.log(on, :blend("M", [part("B", 1), part("R", 1001)])) fails :not_enough("R", 1000)
  expect book.log(on, :blend("M", [part("B", 600), part("B", 600)])) fails :listed_twice("B")

  huge = Int.max_value()
  expect book.log(on, :split("B", [part("X", huge), part("Y", huge)])) fails :not_enough("B", 1000)
  expect book.log(on, :receive(part("X", huge), "Breeder")) fails :too_heavy
}

test "an event that makes no sense is refused" {
  var book = stocked()
  on = "2020-02-01"
  expect book.log("2019-12-31", :discard(part("B", 1))) fails :out_of_order(day("2020-01-01"))
  expect book.log(on, :discard(part("b", 1))) fails :unknown_lot("b")
  expect book.log(on, :receive(part("X", 1), "Elite")) fails :unknown_class("Elite")
  expect book.log(on, :receive(part("B", 1), "Breeder")) fails :lot_exists("B")
  expect book.log(on, :split("B", [part("X", 1), part("R", 1)])) fails :lot_exists("R")
  expect book.log(on, :split("B", [part("X", 1), part("X", 1)])) fails :listed_twice("X")
  expect book.log(on, :split("B", [])) fails :no_pieces
  expect book.log(on, :blend("R", [part("B", 1), part("R", 1)])) fails :lot_exists("R")
  expect book.log(on, :blend("M", [part("B", 1)])) fails :too_few_ingredients
}

// It also has a field, North, whose rest began on 2020-01-01.
fn farm() -> Book {
  var book = stocked()
  book.log("2020-01-01", :open_field("North"))
  book
}

// Grows 500 g in North from 10 g of seed, with two inspections that pass.
fn Book.grow(edit self, year: Int, lot: Str, seed: Str) {
  @log("{year}-04-01", :plant(lot, "North", part(seed, 10)))
  @log("{year}-06-01", :inspect(lot, :passed))
  @log("{year}-07-01", :inspect(lot, :passed))
  @log("{year}-09-01", :harvest(part(lot, 500)))
}

test "each generation is a step lower, and may follow its parent in a field" {
  var book = farm()
  book.grow(2023, "G1", "B")
  book.grow(2024, "G2", "G1")
  book.grow(2025, "G3", "G2")
  book.grow(2026, "G4", "G3")
  expect ["G1", "G2", "G3", "G4"].map(lot => book.class_of(lot)).join(" ")
    == "Foundation Registered Certified uncertified"
  expect book.stock.held == [990, 1000, 490, 490, 490, 500]
}

test "a field's unknown past, or another variety, limits the class until it has rested" {
  for (rest, class) in [
    (0, "uncertified"),
    (1, "Certified"),
    (2, "Registered"),
    (3, "Foundation"),
  ] {
    var opened = farm()
    opened.grow(2020 + rest, "G", "B")
    expect opened.class_of("G") == class

    var used = farm()
    used.log("2030-04-01", :other_crop("North"))
    used.grow(2030 + rest, "G", "B")
    expect used.class_of("G") == class
  }
}

test "a lower class of the same variety limits the crops after it, and not only the next" {
  var book = farm()
  book.grow(2023, "C", "R")
  book.grow(2024, "G1", "B")
  book.grow(2026, "G2", "B")
  book.grow(2029, "G3", "B")
  expect ["C", "G1", "G2", "G3"].map(lot => book.class_of(lot)).join(" ")
    == "Certified Certified Certified Registered"
}

test "the worst inspection stands" {
  var book = farm()
  book.log("2023-04-01", :plant("G", "North", part("B", 10)))
  book.log("2023-06-01", :inspect("G", :no_better_than("Breeder")))
  expect book.class_of("G") == "Foundation"
  book.log("2023-06-02", :inspect("G", :no_better_than("Certified")))
  book.log("2023-06-03", :inspect("G", :passed))
  expect book.class_of("G") == "Certified"
  book.log("2023-06-04", :inspect("G", :failed))
  expect book.class_of("G") == "uncertified"
}

test "only inspections of the standing crop count" {
  var book = farm()
  book.log("2023-04-01", :plant("G", "North", part("B", 10)))
  book.log("2023-06-01", :inspect("G", :passed))
  book.log("2023-09-01", :harvest(part("G", 500)))
  book.log("2023-09-01", :inspect("G", :passed))
  expect book.class_of("G") == "Registered"
}

test "a finding after the harvest reaches the lots that came from it" {
  var book = farm()
  book.grow(2023, "G1", "B")
  book.log("2023-10-01", :split("G1", [part("S", 100)]))
  book.log("2023-10-01", :blend("M", [part("S", 10), part("B", 10)]))
  book.grow(2024, "G2", "M")
  book.log("2024-10-01", :inspect("G1", :no_better_than("Registered")))
  expect ["B", "G1", "S", "M", "G2"].map(lot => book.class_of(lot)).join(" ")
    == "Breeder Registered Registered Registered Certified"
}

test "an abandoned crop frees its field, and stays in its history" {
  var book = farm()
  book.log("2023-03-01", :plant("Lost", "North", part("R", 10)))
  book.log("2023-03-20", :abandon("Lost"))
  book.grow(2023, "G", "B")
  expect book.class_of("G") == "Certified"
  expect book.log("2026-01-01", :harvest(part("Lost", 1))) fails :not_growing("Lost")
}

test "fieldwork that makes no sense is refused" {
  var book = farm()
  on = "2023-04-01"
  expect book.log(on, :open_field("North")) fails :field_exists("North")
  expect book.log(on, :other_crop("Nroth")) fails :unknown_field("Nroth")
  expect book.log(on, :plant("G", "Nroth", part("B", 1))) fails :unknown_field("Nroth")
  expect book.log(on, :plant("R", "North", part("B", 1))) fails :lot_exists("R")
  expect book.log(on, :plant("G", "North", part("B", 1001))) fails :not_enough("B", 1000)
  expect book.log(on, :inspect("B", :passed)) fails :not_planted("B")
  expect book.log(on, :harvest(part("B", 1))) fails :not_growing("B")

  book.log(on, :plant("G", "North", part("B", 1)))
  expect book.log(on, :plant("H", "North", part("B", 1))) fails :field_in_use("North", "G")
  expect book.log(on, :other_crop("North")) fails :field_in_use("North", "G")
  expect book.log(on, :split("G", [part("X", 1)])) fails :not_harvested("G")
  expect book.log(on, :inspect("G", :no_better_than("Elite"))) fails :unknown_class("Elite")
  expect book.log(on, :harvest(part("G", Int.max_value()))) fails :too_heavy
}

test "an expired test blocks sale without changing the class, until there's a new one" {
  var book = stocked()
  expect book.log("2020-01-01", :sell(part("R", 1))) fails :needs_test("R", :untested)
  book.log("2020-01-15", :germination("R", 85))
  book.log("2020-10-14", :sell(part("R", 1)))
  expect book.log("2020-10-15", :sell(part("R", 1))) fails :needs_test("R", :expired)
  expect book.class_of("R") == "Registered"
  book.log("2020-10-15", :germination("R", 90))
  book.log("2020-10-15", :sell(part("R", 999)))
  expect book.stock.totals.sold == 1000
}

test "the latest test counts, even if an earlier one that day was better" {
  var book = stocked()
  book.log("2020-01-15", :germination("R", 99))
  book.log("2020-01-15", :germination("R", 84))
  expect book.log("2020-01-15", :sell(part("R", 1))) fails :needs_test("R", :too_low)
}

test "a piece keeps the test from before its split, and a blend needs its own" {
  var book = stocked()
  on = "2020-01-15"
  book.log(on, :split("B", [part("Early", 10)]))
  book.log(on, :germination("B", 99))
  book.log(on, :germination("R", 99))
  book.log(on, :split("B", [part("Late", 10)]))
  book.log(on, :blend("M", [part("B", 10), part("R", 10)]))
  book.log(on, :sell(part("Late", 1)))
  expect book.log(on, :sell(part("Early", 1))) fails :needs_test("Early", :untested)
  expect book.log(on, :sell(part("M", 1))) fails :needs_test("M", :untested)
}

test "a test is judged by the class that the lot holds now" {
  var book = farm()
  on = "2023-10-01"
  book.grow(2023, "G", "B")
  book.log(on, :germination("G", 82))
  book.log(on, :sell(part("G", 1)))
  book.log(on, :inspect("G", :no_better_than("Registered")))
  expect book.log(on, :sell(part("G", 1))) fails :needs_test("G", :too_low)
  book.log(on, :inspect("G", :failed))
  expect book.log(on, :sell(part("G", 1))) fails :uncertified("G")
}

test "seed with no test may be planted, but its crop can't be tested before the harvest" {
  var book = farm()
  book.log("2023-04-01", :plant("G", "North", part("B", 10)))
  expect book.log("2023-04-01", :germination("G", 99)) fails :not_harvested("G")
}
