// Which events a book takes. Only claims use this.
part of book

pub spec fn Book.is_in_order(self, date: Date) -> Bool {
  if @events.last() is some(last) { last.date <= date } else { true }
}

// An event that's in date order is logged just when this is true.
pub spec fn Book.allows(self, event: Event) -> Bool {
  match event.action {
    :receive(portion, class) => @is_new(portion.lot) and @is_class(class) and @can_count(portion)
    :split(lot, pieces) => @can_split(lot, pieces)
    :blend(lot, ingredients) => @can_blend(lot, ingredients)
    :discard(portion) => @holds(portion)
    :open_field(field, clear_since) => not @fields.has(field) and clear_since <= event.date
    :other_crop(field) => @is_free(field)
    :plant(lot, field, seed) => @is_new(lot) and @is_free(field) and @holds(seed)
    :inspect(lot, finding) =>
      not @is_new(lot) and (if finding is :no_better_than(class) { @is_class(class) })
    :harvest(portion) => @stage_of(portion.lot) is some(:growing(_, _)) and @can_count(portion)
    :abandon(lot) => @stage_of(lot) is some(:growing(_, _))
    :germination(lot, _, made) => @can_test(lot, made else event.date, event.date)
    :sell(portion, _) => @can_supply(portion, event.date)
    :notice(lot, buyer) => any id in 0..@ledger.sales.size { @is_due_notice(id, lot, buyer) }
    :take_back(portion, buyer, into) => @can_take_back(portion, buyer, into)
  }
}

spec fn Book.can_split(self, lot: Str, pieces: [Portion]) -> Bool {
  pieces.size >= 1
    and are_distinct(pieces)
    and (every piece in pieces { @is_new(piece.lot) })
    and total(pieces) <= @grams_in(lot)
}

spec fn Book.can_blend(self, lot: Str, ingredients: [Portion]) -> Bool {
  @is_new(lot)
    and ingredients.size >= 2
    and are_distinct(ingredients)
    and (every portion in ingredients { @holds(portion) })
}

spec fn Book.can_test(self, lot: Str, made: Date, logged: Date) -> Bool {
  @stage_of(lot) is some(:stored | :harvested)
    and made <= logged
    and (if @testable_since(lot) is some(since) { since <= made })
}

spec fn Book.can_take_back(self, portion: Portion, buyer: Text?, into: Str) -> Bool {
  @is_new(into)
    and @can_count(portion)
    and @ids.get(portion.lot) is some(id)
    and portion.weight <= @ledger.still_out(id, buyer)
}

pub spec fn Book.is_new(self, lot: Str) -> Bool { not @ids.has(lot) }

spec fn Book.holds(self, portion: Portion) -> Bool { portion.weight <= @grams_in(portion.lot) }

spec fn Book.is_class(self, name: Str) -> Bool {
  name == uncertified_name or any class in @ladder.lowest_first { class.name == name }
}

spec fn Book.can_count(self, portion: Portion) -> Bool {
  @stock.totals.received + @stock.totals.harvested + @stock.totals.returned + portion.weight
    <= Int.max_value()
}

spec fn are_distinct(portions: [Portion]) -> Bool {
  every later, portion in portions {
    every earlier in 0..later { portions[earlier].lot != portion.lot }
  }
}
