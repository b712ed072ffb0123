// Ties the logged events to the pedigree, so that what's proved of one holds of the other. Only
// claims use this.
part of book

// Whether the pedigree has the links between lots that this action made, and heeds what it found.
spec fn Book.is_linked(self, action: Action) -> Bool {
  match action {
    :receive(portion, class) => @is_received(portion.lot, class)
    :blend(lot, ingredients) => @is_blend(lot, ingredients)
    :split(lot, pieces) => @is_split(lot, pieces)
    :take_back(portion, _, into) => @is_returned(into, portion.lot)
    :plant(lot, _, seed) => @is_crop(lot, seed.lot)
    :inspect(lot, finding) => @heeds(lot, finding)
    else => true
  }
}

spec fn Book.is_received(self, lot: Str, class: Str) -> Bool {
  @ids.get(lot) is some(id)
    and @is_stored(id, 1)
    and @pedigree.limits[id][0].cause is :received_as(rank)
    and @ladder.rank_of(class) == rank
}

spec fn Book.is_blend(self, lot: Str, ingredients: [Portion]) -> Bool {
  @ids.get(lot) is some(id)
    and @is_stored(id, ingredients.size)
    and (every at, portion in ingredients {
      @pedigree.limits[id][at].cause is :ingredient(source) and @ids.get(portion.lot) == source
    })
}

spec fn Book.is_split(self, lot: Str, pieces: [Portion]) -> Bool {
  every piece in pieces {
    @ids.get(piece.lot) is some(id)
      and @is_stored(id, 1)
      and @pedigree.limits[id][0].cause is :split_from(source)
      and @ids.get(lot) == source
  }
}

spec fn Book.is_returned(self, lot: Str, sold: Str) -> Bool {
  @ids.get(lot) is some(id)
    and @is_stored(id, 1)
    and @pedigree.limits[id][0].cause is :returned_from(source)
    and @ids.get(sold) == source
}

spec fn Book.is_crop(self, lot: Str, seed: Str) -> Bool {
  @ids.get(lot) is some(id)
    and id < @pedigree.limits.size
    and @pedigree.limits[id].size > 0
    and @pedigree.limits[id][0].cause is :grown_from(source)
    and @ids.get(seed) == source
}

spec fn Book.heeds(self, lot: Str, finding: Finding) -> Bool {
  @ids.get(lot) is some(id) and id < @pedigree.ranks.size and match finding {
    :passed => true
    :failed => @pedigree.ranks[id] == uncertified
    :no_better_than(class) => @ladder.rank_of(class) is some(best) and @pedigree.ranks[id] <= best
  }
}

// Whether a lot never stood in a field, and has no limits but those of its origins and findings.
spec fn Book.is_stored(self, id: LotId, origins: Int) -> Bool {
  id < @lots.size
    and id < @pedigree.limits.size
    and @lots[id].stage is :stored
    and @pedigree.limits[id].size >= origins
    and (every at, limit in @pedigree.limits[id] { at < origins or limit.cause is :inspection(_) })
}

// The rank that a lot holds now, or none if there's no such lot.
pub spec fn Book.rank_held(self, lot: Str) -> Rank? {
  if @ids.get(lot) is some(id) { @pedigree.ranks[id] } else { none }
}

spec fn Book.ranks_at_most(self, lot: Str, source: Str, steps_lower: Int) -> Bool {
  @ids.get(lot) is some(id)
    and @ids.get(source) is some(source_id)
    and @pedigree.ranks[id] <= max(@pedigree.ranks[source_id] - steps_lower, uncertified)
}

spec fn Book.is_at_best(self, lot: Str, class: Str) -> Bool {
  @rank_held(lot) is some(held) and @ladder.rank_of(class) is some(best) and held <= best
}

// Whether a finding that was logged on this very lot gave it the class that it holds.
spec fn Book.is_as_found(self, lot: Str) -> Bool {
  @rank_held(lot) is some(rank) and any event in @events {
    event.action is :inspect(name, finding) and name == lot and @is_finding_of(rank, finding)
  }
}

// This is about every book and every event in it, so it holds whatever was logged afterward.
pub proof fn no_lot_outranks_its_seed(book: Book, event: Event) {
  require book.events.has(event)

  claim if event.action is :receive(portion, class) { book.is_at_best(portion.lot, class) }

  claim if event.action is :blend(lot, ingredients) {
    every portion in ingredients { book.ranks_at_most(lot, portion.lot, 0) }
  }

  claim if event.action is :split(lot, pieces) {
    every piece in pieces { book.ranks_at_most(piece.lot, lot, 0) }
  }

  claim if event.action is :plant(lot, _, seed) { book.ranks_at_most(lot, seed.lot, 1) }
  claim if event.action is :take_back(portion, _, into) { book.ranks_at_most(into, portion.lot, 0) }
}

pub proof fn no_lot_outranks_a_finding(book: Book, event: Event) {
  require book.events.has(event)

  claim if event.action is :inspect(lot, :failed) { book.rank_held(lot) == uncertified }
  claim if event.action is :inspect(lot, :no_better_than(class)) { book.is_at_best(lot, class) }
}

// Seed that never stood in a field has nothing of its own to lose a class by, but a finding. Every
// book that's made from a new one is shown by its events.
pub proof fn stored_seed_holds_its_class(book: Book, event: Event) {
  require book.events.has(event), book.is_shown_by(book.events)

  claim if event.action is :receive(portion, class) {
    (book.rank_held(portion.lot) is some(rank) and book.ladder.name_of(rank) == class)
      or book.is_as_found(portion.lot)
  }

  claim if event.action is :blend(lot, ingredients) {
    (any portion in ingredients { book.rank_held(lot) == book.rank_held(portion.lot) })
      or book.is_as_found(lot)
  }

  claim if event.action is :split(lot, pieces) {
    every piece in pieces {
      book.rank_held(piece.lot) == book.rank_held(lot) or book.is_as_found(piece.lot)
    }
  }

  claim if event.action is :take_back(portion, _, into) {
    book.rank_held(into) == book.rank_held(portion.lot) or book.is_as_found(into)
  }
}
