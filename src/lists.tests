import ./samples { certified, day, farm, foundation, grow, log, part, registered }

fn names(book: Book, ids: [LotId]) -> Text { ids.map(id => book.lots[id].name).join(" ") }

test "a lot moves from the sale list to the test list when its test expires" {
  var book = farm()
  log(edit book, "2020-01-15", :germination("R", 90, none))
  expect names(book, for_sale(book, day("2020-10-14"))) == "R"
  expect names(book, needing_tests(book, day("2020-10-14"))) == "B"
  expect names(book, for_sale(book, day("2020-10-15"))) == ""
  expect names(book, needing_tests(book, day("2020-10-15"))) == "B R"
}

test "empty, growing and uncertified lots are on no list" {
  var book = farm()
  on = "2023-04-01"
  log(edit book, on, :germination("R", 90, none))
  log(edit book, on, :sell(part("R", 1000), none))
  log(edit book, on, :plant("G", "North", part("B", 1000)))
  log(edit book, on, :receive(part("U", 10), "uncertified"))
  log(edit book, on, :germination("U", 100, none))
  expect for_sale(book, day(on)).is_empty() and needing_tests(book, day(on)).is_empty()
  expect plantable(book, day(on)).is_empty()
}

test "seed may be planted to produce the next class, as far as its field allows" {
  var book = farm()
  expect plantable(book, day("2020-04-01")).map(each => each.produces) == [foundation, certified]
  expect plantable(book, day("2020-04-01"), "North").is_empty()
  expect plantable(book, day("2022-04-01"), "North").map(each => each.produces)
    == [registered, certified]

  // The lowest class has no next generation.
  grow(edit book, 2023, "C", "R")
  expect names(book, plantable(book, day("2024-04-01")).map(each => each.seed)) == "B R"
}

test "a list is refused for a past date, or a field that can't be planted" {
  var book = farm()
  on = day("2023-04-01")
  log(edit book, "{on}", :plant("G", "North", part("B", 1)))
  expect for_sale(book, day("2023-03-31")) fails :out_of_order(on)
  expect needing_tests(book, day("2023-03-31")) fails :out_of_order(on)
  expect plantable(book, day("2023-03-31")) fails :out_of_order(on)
  expect plantable(book, on, "North") fails :field_in_use("North", "G")
  expect plantable(book, on, "South") fails :unknown_field("South")
}
