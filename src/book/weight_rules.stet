// What each event does to the weights, in the seed manager's terms. Only claims use this.
part of book

// A lot that isn't in the book yet holds nothing.
pub spec fn Book.grams_in(self, lot: Str) -> Int {
  if @ids.get(lot) is some(id) { @stock.held[id] } else { 0 }
}

// What an action adds to a lot, less what it takes from it.
pub spec fn grams_gained(lot: Str, action: Action) -> Int {
  match action {
    :receive(portion, _) | :harvest(portion) => share_of(lot, portion)
    :sell(portion, _) | :discard(portion) | :plant(_, _, portion) => -share_of(lot, portion)
    :take_back(portion, _, into) => if lot == into { portion.weight } else { 0 }
    :split(source, pieces) => gained_by_split(lot, source, pieces)
    :blend(mixture, ingredients) => gained_by_blend(lot, mixture, ingredients)
    :open_field(_, _) | :other_crop(_) | :inspect(_, _) | :abandon(_) | :germination(_, _, _) => 0
    :notice(_, _) => 0
  }
}

spec fn gained_by_split(lot: Str, source: Str, pieces: [Portion]) -> Int {
  shares_of(lot, pieces) - (if lot == source { total(pieces) } else { 0 })
}

spec fn gained_by_blend(lot: Str, mixture: Str, ingredients: [Portion]) -> Int {
  (if lot == mixture { total(ingredients) } else { 0 }) - shares_of(lot, ingredients)
}

// Whether the weight that an action moved in or out of the store was added to the right total.
pub spec fn is_counted(action: Action, was: Totals, now: Totals) -> Bool {
  now.received - was.received == (if action is :receive(portion, _) { portion.weight } else { 0 })
    and now.harvested - was.harvested
      == (if action is :harvest(portion) { portion.weight } else { 0 })
    and now.planted - was.planted == (if action is :plant(_, _, seed) { seed.weight } else { 0 })
    and now.sold - was.sold == (if action is :sell(portion, _) { portion.weight } else { 0 })
    and now.returned - was.returned
      == (if action is :take_back(portion, _, _) { portion.weight } else { 0 })
    and now.discarded - was.discarded
      == (if action is :discard(portion) { portion.weight } else { 0 })
}

spec fn share_of(lot: Str, portion: Portion) -> Int {
  if portion.lot == lot { portion.weight } else { 0 }
}

spec fn shares_of(lot: Str, portions: [Portion]) -> Int {
  portions.sum(portion => share_of(lot, portion))
}

spec fn total(portions: [Portion]) -> Int { portions.sum(portion => portion.weight) }
