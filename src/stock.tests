fn stock_of(weights: [Weight]) -> Stock {
  var stock = Stock.new()
  for lot, weight in weights {
    stock.gather([])
    stock.put_in(lot, weight, :received)
  }

  stock
}

test "gathering moves just what's drawn" {
  var stock = stock_of([1000, 7, 50])
  stock.gather([Draw { lot: 0, weight: 333 }, Draw { lot: 1, weight: 7 }])
  expect stock.held == [667, 0, 50, 340]
  expect stock.totals == Totals { received: 1057 }
}

test "the totals say where seed came from and went" {
  var stock = stock_of([1000])
  stock.put_in(0, 20, :harvested)
  stock.take_out(Draw { lot: 0, weight: 1 }, :planted)
  stock.take_out(Draw { lot: 0, weight: 2 }, :sold)
  stock.take_out(Draw { lot: 0, weight: 4 }, :discarded)
  expect stock.held == [1013]
  expect stock.totals == Totals { received: 1000, harvested: 20, planted: 1, sold: 2, discarded: 4 }
}

test "there's room until the total can't be counted" {
  stock = stock_of([Int.max_value() - 1])
  expect stock.has_room_for(1) and not stock.has_room_for(2)
}
