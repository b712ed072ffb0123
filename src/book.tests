import ./samples { day, usual_ladder }

fn Book.log(edit self, date: Str, action: Action) { @record(Event { date: day(date), action }) }
fn Book.class_of(self, lot: Str) -> Text { @ladder.name_of(@pedigree.ranks[@id_of(lot)]) }
fn Book.grams_of(self, lot: Str) -> Int { @stock.held[@id_of(lot)] }
fn part(lot: Str, weight: Int) -> Portion { Portion { lot, weight } }

// It has 1,000 g each of Breeder seed, B, and Registered seed, R.
fn stocked() -> Book {
  var book = Book.new(usual_ladder())
  book.log("2020-01-01", :receive(part("B", 1000), "Breeder"))
  book.log("2020-01-01", :receive(part("R", 1000), "Registered"))
  book
}

test "a split's pieces hold its class, and the rest stays behind" {
  var book = stocked()
  book.log("2020-02-01", :split("B", [part("B1", 333), part("B2", 1)]))
  expect book.stock.held == [666, 1000, 333, 1]
  expect book.class_of("B1") == "Breeder" and book.class_of("B2") == "Breeder"
}

test "one gram of a lower class lowers a blend" {
  var book = stocked()
  book.log("2020-02-01", :blend("M", [part("B", 1000), part("R", 1)]))
  expect book.stock.held == [0, 999, 1001]
  expect book.class_of("M") == "Registered"
}

test "discarded seed leaves its lot" {
  var book = stocked()
  book.log("2020-02-01", :discard(part("R", 400)))
  expect book.grams_of("R") == 600 and book.stock.totals.discarded == 400
}

test "a lot can't give more than it holds" {
  var book = stocked()
  on = "2020-02-01"
  expect book.log(on, :discard(part("B", 1001))) fails :not_enough("B", 1000)
  expect book.log(on, :split("B", [part("X", 500), part("Y", 501)])) fails :not_enough("B", 1000)
  expect book.log(on, :blend("M", [part("B", 1), part("R", 1001)])) fails :not_enough("R", 1000)
  expect book.log(on, :blend("M", [part("B", 600), part("B", 600)])) fails :listed_twice("B")

  huge = Int.max_value()
  expect book.log(on, :split("B", [part("X", huge), part("Y", huge)])) fails :not_enough("B", 1000)
  expect book.log(on, :receive(part("X", huge), "Breeder")) fails :too_heavy
}

test "an event that makes no sense is refused" {
  var book = stocked()
  on = "2020-02-01"
  expect book.log("2019-12-31", :discard(part("B", 1))) fails :out_of_order(day("2020-01-01"))
  expect book.log(on, :discard(part("b", 1))) fails :unknown_lot("b")
  expect book.log(on, :receive(part("X", 1), "Elite")) fails :unknown_class("Elite")
  expect book.log(on, :receive(part("B", 1), "Breeder")) fails :lot_exists("B")
  expect book.log(on, :split("B", [part("X", 1), part("R", 1)])) fails :lot_exists("R")
  expect book.log(on, :split("B", [part("X", 1), part("X", 1)])) fails :listed_twice("X")
  expect book.log(on, :split("B", [])) fails :no_pieces
  expect book.log(on, :blend("R", [part("B", 1), part("R", 1)])) fails :lot_exists("R")
  expect book.log(on, :blend("M", [part("B", 1)])) fails :too_few_ingredients
}
