// Ties the logged events to the pedigree, so that what's proved of one holds of the other.
part of book

// Whether the pedigree has the links between lots that this action made.
spec fn is_linked(action: Action, ids: Ids, limits: [List<Limit>]) -> Bool {
  match action {
    :blend(lot, ingredients) => is_blend(lot, ingredients, ids, limits)
    :split(lot, pieces) => is_split(lot, pieces, ids, limits)
    :plant(lot, _, seed) => is_crop(lot, seed.lot, ids, limits)
    else => true
  }
}

spec fn is_blend(lot: Str, ingredients: [Portion], ids: Ids, limits: [List<Limit>]) -> Bool {
  every portion in ingredients {
    ids.get(portion.lot) is some(source) and has_cause(ids.get(lot), :ingredient(source), limits)
  }
}

spec fn is_split(lot: Str, pieces: [Portion], ids: Ids, limits: [List<Limit>]) -> Bool {
  every piece in pieces {
    ids.get(lot) is some(source) and has_cause(ids.get(piece.lot), :split_from(source), limits)
  }
}

spec fn is_crop(lot: Str, seed: Str, ids: Ids, limits: [List<Limit>]) -> Bool {
  ids.get(seed) is some(source) and has_cause(ids.get(lot), :grown_from(source), limits)
}

spec fn has_cause(lot: LotId?, cause: Cause, limits: [List<Limit>]) -> Bool {
  lot is some(id) and id < limits.size and any limit in limits[id] { limit.cause == cause }
}

spec fn Book.ranks_at_most(self, lot: Str, source: Str, steps_lower: Int) -> Bool {
  @ids.get(lot) is some(id)
    and @ids.get(source) is some(source_id)
    and @pedigree.ranks[id] <= max(@pedigree.ranks[source_id] - steps_lower, uncertified)
}

// This is about every book and every event in it, so it holds whatever was logged afterward.
pub proof fn no_lot_outranks_its_seed(book: Book, event: Event) {
  require book.events.has(event)

  claim if event.action is :blend(lot, ingredients) {
    every portion in ingredients { book.ranks_at_most(lot, portion.lot, 0) }
  }

  claim if event.action is :split(lot, pieces) {
    every piece in pieces { book.ranks_at_most(piece.lot, lot, 0) }
  }

  claim if event.action is :plant(lot, _, seed) { book.ranks_at_most(lot, seed.lot, 1) }
}
