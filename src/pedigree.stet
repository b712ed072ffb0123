// Derives each lot's class. Everything in a lot's ancestry and its own record sets a limit on its
// class, and the lot holds the lowest of those.
part pedigree_rules

import ./ladder { Rank, best_after_crop, next_generation }

// Lots and events are both numbered from 0, in the order that they were logged.
pub type LotId = Size
pub type EventId = Size

pub type Cause =
  | received_as(Rank)
  | split_from(LotId)
  | returned_from(LotId)  // It was sold from that lot.
  | ingredient(LotId)
  | grown_from(LotId)
  | earlier_crop(lot: LotId, rested: List<Bool>)  // It grew in the same field.
  | other_crop(rest_allows: Rank)                 // Another variety did, or may have.
  | inspection(allows: Rank)
  | few_inspections(allow: Rank)

pub data Limit { cause: Cause, event: EventId }

// The other lot whose class this depends on.
pub fn Cause.source(self) -> LotId? {
  match self {
    :split_from(lot) | :returned_from(lot) | :ingredient(lot) | :grown_from(lot) => lot
    :earlier_crop(lot, _) => lot
    :received_as(_) | :other_crop(_) | :inspection(_) | :few_inspections(_) => none
  }
}

// Whether this says where a lot's seed came from, and not what happened to it since.
pub fn Cause.is_origin(self) -> Bool {
  claim result
    == (self is :received_as(_)
      | :split_from(_)
      | :returned_from(_)
      | :ingredient(_)
      | :grown_from(_))

  match self {
    :received_as(_) | :split_from(_) | :returned_from(_) | :ingredient(_) | :grown_from(_) => true
    :earlier_crop(_, _) | :other_crop(_) | :inspection(_) | :few_inspections(_) => false
  }
}

// Whether it depends only on the lots before this one.
pub fn Cause.precedes(self, lot: LotId) -> Bool {
  if @source() is some(source) { source < lot } else { true }
}

// The best class that this allows, given each lot's rank.
pub fn Cause.ceiling(self, ranks: [Rank]) -> Rank {
  require @precedes(ranks.size)

  match self {
    :split_from(lot) | :returned_from(lot) | :ingredient(lot) => ranks[lot]
    :grown_from(seed) => next_generation(ranks[seed])
    :earlier_crop(lot, rested) => best_after_crop(ranks[lot], rested)
    :received_as(rank) | :other_crop(rank) | :inspection(rank) | :few_inspections(rank) => rank
  }
}

// Those of a lot's limits that say where its seed came from.
pub fn origins_of(limits: [Limit]) -> List<Limit> {
  claim result == origin_limits(limits)

  limits.filter(limit => limit.cause.is_origin())
}

pub fn lowest_ceiling(limits: [Limit], ranks: [Rank]) -> Rank {
  require not limits.is_empty(), limits.all(limit => limit.cause.precedes(ranks.size))
  claim is_lowest(result, limits, ranks)

  var lowest = limits[0].cause.ceiling(ranks)
  for limit in limits { lowest = min(lowest, limit.cause.ceiling(ranks)) }

  lowest
}

// A limit that took a lot below what its seed allowed at the time, which was `from`. The ranks
// alone can't show that once the seed has fallen as far.
pub data Fall { from: Rank, limit: Limit }

// Call this when a lot gets a new rank. If that's not its seed's doing, it notes what did it, and
// returns that.
fn note_fall(edit falls: List<Fall>, limits: [Limit], ranks: [Rank]) -> Limit? {
  proved require are_real(falls, limits, ranks),
    every limit in limits { limit.cause.precedes(ranks.size) }
  claim (old falls).is_prefix_of(falls)
  claim LotRecord {
    limits,
    rank: lowest_ceiling(limits, ranks),
    falls,
    lowered_by: result,
  }.is_accounted_for(ranks)

  claim every at in old falls.size..falls.size {
    is_lowest(falls[at].from, origin_limits(limits), ranks)
  }

  from = lowest_ceiling(origins_of(limits), ranks)
  worst = limits.min_by(limit => limit.cause.ceiling(ranks)) else panic("every lot has a limit")
  if worst.cause.ceiling(ranks) >= from { return none }

  if not falls.any(fall => fall.limit == worst) { falls.push(Fall { from, limit: worst }) }
  worst
}

// Each list has an item for each lot.
pub type Pedigree {
  pub readonly limits: List<List<Limit>> = [],
  pub readonly ranks: List<Rank> = [],
  pub readonly falls: List<List<Fall>> = [],

  // What brought each lot down to the rank that it holds, or none if that came from its seed. Other
  // limits may have caught up since, so the ranks alone can't show it.
  pub readonly lowered_by: List<Limit?> = [],
}
  claim @limits.size == @ranks.size == @falls.size == @lowered_by.size

  // No lot is its own ancestor.
  claim every lot, limits in @limits {
    every limit in limits { limit.cause.precedes(lot) }
  }

  // No rank is out of date.
  claim every lot, limits in @limits { is_lowest(@ranks[lot], limits, @ranks) }

  // No lot holds less than its seed allows without a fall to show for it, and none is forgotten.
  claim every lot in 0..@ranks.size { @record_of(lot).is_accounted_for(@ranks) }
  claim every method { @keeps_falls_of(old self) and @keeps_lowered_by_of(old self) }

internal fn Pedigree.new() -> Pedigree {
  claim result.ranks.is_empty()

  Pedigree {}
}

internal fn Pedigree.add_lot(edit self, take limits: List<Limit>) {
  require not limits.is_empty(), limits.all(limit => limit.cause.precedes(@ranks.size))
  claim @limits == old @limits + [old limits]
  claim @ranks[..old @ranks.size] == old @ranks

  var falls = List<Fall>()
  @lowered_by.push(note_fall(edit falls, limits, @ranks))
  @falls.push(falls)
  @ranks.push(lowest_ceiling(limits, @ranks))
  @limits.push(limits)
  prove every each in 0..old @ranks.size { @record_of(each).is_accounted_for(@ranks) } by {
    stays_accounted_for(@record_of(each), old @ranks, @limits[each], @ranks)
  }
}

// Adds to a lot's record. If that lowers its class, the lots that depend on it follow.
internal fn Pedigree.add_limit(edit self, lot: LotId, limit: Limit) {
  require lot < @ranks.size, limit.cause.precedes(lot)
  claim @ranks.size == old @ranks.size
  claim every id, limits in old @limits {
    @limits[id] == if id == lot { limits + [limit] } else { limits }
  }

  // No lot gets a class back.
  claim every id, rank in old @ranks { @ranks[id] <= rank }

  // The lot falls as far as this limit, and another lot only falls with one that it depends on.
  claim @ranks[lot] == min(old @ranks[lot], limit.cause.ceiling(old @ranks))
  claim @only_spreads_from(lot, old self)

  @limits[lot].push(limit)
  prove every each in 0..@ranks.size { @record_of(each).is_accounted_for(@ranks) } by {
    stays_accounted_for((old self).record_of(each), @ranks, @limits[each], @ranks)
  }

  if limit.cause.ceiling(@ranks) >= @ranks[lot] { return }

  // A lot depends only on earlier ones, so one pass in order settles them all.
  for id in lot..@ranks.size {
    invariant every done in 0..id { is_lowest(@ranks[done], @limits[done], @ranks) }
    invariant every each in 0..@ranks.size { @record_of(each).is_accounted_for(@ranks) }

    spec before = @ranks
    rank = lowest_ceiling(@limits[id], @ranks)
    if rank < @ranks[id] {
      @lowered_by[id] = note_fall(edit @falls[id], @limits[id], @ranks)
    }

    @ranks[id] = rank
    prove every each in 0..@ranks.size { @record_of(each).is_accounted_for(@ranks) } by {
      stays_accounted_for(@record_of(each), before, @limits[each], @ranks)
    }
  }
}
