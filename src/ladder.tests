import ./samples { breeder, certified, day, foundation, registered, usual_classes, usual_ladder }

test "names and ranks lead to each other" {
  ladder = usual_ladder()
  for rank, name in ["uncertified", "Certified", "Registered", "Foundation", "Breeder"] {
    expect ladder.rank_of(name) == rank and ladder.name_of(rank) == name
  }

  expect ladder.rank_of("breeder") is none
}

test "a ladder needs classes with names of their own" {
  class = usual_classes()[0]
  expect Ladder.new([]) fails :no_classes
  expect Ladder.new([class, class]) fails :name_taken("Breeder")
  expect Ladder.new([Class { ..class, name: "uncertified" }]) fails :name_taken("uncertified")
}

test "a longer rest allows a better class" {
  ladder = usual_ladder()
  cleared = day("2020-09-01")
  expect ladder.best_after_rest(cleared, day("2021-08-31")) == uncertified
  expect ladder.best_after_rest(cleared, day("2021-09-01")) == certified
  expect ladder.best_after_rest(cleared, day("2023-08-31")) == registered
  expect ladder.best_after_rest(cleared, day("2023-09-01")) >= foundation
}

test "a class that asks for no inspections still needs those of the classes below it" {
  ladder = usual_ladder()
  expect ladder.best_after_inspections(0) == uncertified
  expect ladder.best_after_inspections(1) == registered
  expect ladder.best_after_inspections(2) == breeder
}
