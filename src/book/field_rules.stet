// What each event adds to a field's past, and which class that past allows. Only claims use this.
part of book

pub spec fn Book.is_free(self, field: Str) -> Bool {
  @fields.get(field) is some(found) and found.growing is none
}

// A field as it is once this event has been logged.
spec fn Book.is_next_field(self, field: Str, event: Event, next: Field?) -> Bool {
  match event.action {
    :open_field(name, since) if field == name =>
      is_cleared(next, [], Clearing { date: since, event: @events.size })
    :other_crop(name) if field == name =>
      is_cleared(next, @past_of(field), Clearing { date: event.date, event: @events.size })
    :harvest(Portion { lot, .. }) | :abandon(lot) if @stands_in(lot, field) => is_cleared(
      next,
      @past_of(field),
      Clearing { date: event.date, event: @events.size, lot: @ids.get(lot) },
    )
    :plant(_, name, _) if field == name =>
      next is some(now) and now.clearings == @past_of(field) and now.growing == @lots.size
    else => identical(next, @fields.get(field))
  }
}

// Whether a field is free, and its past has grown by this clearing alone.
spec fn is_cleared(field: Field?, past: [Clearing], clearing: Clearing) -> Bool {
  field is some(now) and now.growing is none and now.clearings == past + [clearing]
}

spec fn Book.past_of(self, field: Str) -> [Clearing] {
  if @fields.get(field) is some(found) { found.clearings } else { [] }
}

spec fn Book.stands_in(self, lot: Str, field: Str) -> Bool {
  @stage_of(lot) is some(:growing(name, _)) and name == field
}

// Whether a class may follow what came off a field. That either held this class or a higher one, or
// left long enough ago.
spec fn Clearing.suits(self, class: Int, planted: Date, rules: Ladder, ranks: [Rank]) -> Bool {
  rules.lowest_first.get(class - 1) is some(rule)
    and ((@lot is some(lot) and ranks.get(lot) is some(held) and held >= class)
      or calendar.has_passed(rule.rest_years * 12, @date, planted))
}

// The rank below the first class that something in a field's past doesn't suit.
spec fn Field.best_class(self, planted: Date, rules: Ladder, ranks: [Rank]) -> Int {
  opaque

  claim 0 <= result <= rules.lowest_first.size
  claim every class in 1..result + 1 {
    every clearing in @clearings { clearing.suits(class, planted, rules, ranks) }
  }

  claim result == rules.lowest_first.size
    or any clearing in @clearings { not clearing.suits(result + 1, planted, rules, ranks) }

  var best = 0
  for class in 1..rules.lowest_first.size + 1 {
    if any clearing in @clearings { not clearing.suits(class, planted, rules, ranks) } { break }
    best = class
  }

  best
}

pub spec fn Book.field_allows(self, field: Str, on: Date) -> Int {
  if @fields.get(field) is some(found) { found.best_class(on, @ladder, @pedigree.ranks) } else { 0 }
}

spec fn Field.is_within(self, lot_count: Int) -> Bool {
  (if @growing is some(lot) { lot < lot_count })
    and (every clearing in @clearings {
      if clearing.lot is some(lot) { lot < lot_count }
    })
}

// Whether these limits stand for a field's past, leaving out only what's too long ago to matter.
spec fn Field.is_told_by(self, limits: [Limit], planted: Date, rules: Ladder) -> Bool {
  opaque
  (every limit in limits {
    any clearing in @clearings { clearing.sets(limit, planted, rules) }
  })
    and (every clearing in @clearings {
      rules.best_after_rest(clearing.date, planted) == rules.lowest_first.size
        or any limit in limits { clearing.sets(limit, planted, rules) }
    })
}

spec fn Clearing.sets(self, limit: Limit, planted: Date, rules: Ladder) -> Bool {
  limit.event == @event and match limit.cause {
    :earlier_crop(lot, rested) => @lot == lot
      and rested.size == rules.lowest_first.size
      and (every at, class in rules.lowest_first {
        rested[at] == calendar.has_passed(class.rest_years * 12, @date, planted)
      })
    :other_crop(allows) => @lot is none and allows == rules.best_after_rest(@date, planted)
    else => false
  }
}

// The lowest of a field's limits is the best class that its past suits.
proof fn limits_keep_the_rest_rule(
  field: Field,
  limits: [Limit],
  planted: Date,
  rules: Ladder,
  ranks: [Rank],
) {
  require field.is_within(ranks.size), field.is_told_by(limits, planted, rules)
  require every rank in ranks { rank <= rules.lowest_first.size }

  spec best = field.best_class(planted, rules, ranks)

  claim every limit in limits {
    limit.cause.precedes(ranks.size)
      and best <= limit.cause.ceiling(ranks) <= rules.lowest_first.size
  }

  claim best == rules.lowest_first.size
    or any limit in limits { limit.cause.ceiling(ranks) == best }
}
