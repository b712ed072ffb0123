// Derives each lot's class. Everything in a lot's ancestry and its own record sets a limit on its
// class, and the lot holds the lowest of those.
import ./ladder { Rank, best_after_crop, next_generation }

// Lots and events are both numbered from 0, in the order that they were logged.
pub type LotId = Size
pub type EventId = Size

pub type Cause =
  | received_as(Rank)
  | split_from(LotId)
  | ingredient(LotId)
  | grown_from(LotId)
  | earlier_crop(lot: LotId, rested: List<Bool>)  // It grew in the same field.
  | other_crop(rest_allows: Rank)                 // Another variety did, or may have.
  | inspection(allows: Rank)
  | few_inspections(allow: Rank)

pub data Limit { cause: Cause, event: EventId }

// The other lot whose class this depends on.
pub fn Cause.source(self) -> LotId? {
  match self {
    :split_from(lot) | :ingredient(lot) | :grown_from(lot) | :earlier_crop(lot, _) => lot
    :received_as(_) | :other_crop(_) | :inspection(_) | :few_inspections(_) => none
  }
}

// Whether it depends only on the lots before this one.
pub fn Cause.precedes(self, lot: LotId) -> Bool {
  if @source() is some(source) { source < lot } else { true }
}

// The best class that this allows, given each lot's rank.
pub fn Cause.ceiling(self, ranks: [Rank]) -> Rank {
  require @precedes(ranks.size)

  match self {
    :split_from(lot) | :ingredient(lot) => ranks[lot]
    :grown_from(seed) => next_generation(ranks[seed])
    :earlier_crop(lot, rested) => best_after_crop(ranks[lot], rested)
    :received_as(rank) | :other_crop(rank) | :inspection(rank) | :few_inspections(rank) => rank
  }
}

// Whether `rank` is just what these limits allow: above none of them, and as low as one of them.
pub spec fn is_lowest(rank: Int, limits: [Limit], ranks: [Rank]) -> Bool {
  (every limit in limits {
    limit.cause.precedes(ranks.size) and rank <= limit.cause.ceiling(ranks)
  })
    and (any limit in limits {
      limit.cause.precedes(ranks.size) and rank == limit.cause.ceiling(ranks)
    })
}

pub fn lowest_ceiling(limits: [Limit], ranks: [Rank]) -> Rank {
  require not limits.is_empty(), limits.all(limit => limit.cause.precedes(ranks.size))
  claim is_lowest(result, limits, ranks)

  var lowest = limits[0].cause.ceiling(ranks)
  for limit in limits { lowest = min(lowest, limit.cause.ceiling(ranks)) }

  lowest
}

// Both lists have an item for each lot.
pub type Pedigree {
  pub readonly limits: List<List<Limit>> = [],
  pub readonly ranks: List<Rank> = [],
}
  claim @limits.size == @ranks.size

  // No lot is its own ancestor.
  claim every lot, limits in @limits {
    every limit in limits { limit.cause.precedes(lot) }
  }

  // No rank is out of date.
  claim every lot, limits in @limits { is_lowest(@ranks[lot], limits, @ranks) }

pub fn Pedigree.new() -> Pedigree {
  claim result.ranks.is_empty()

  Pedigree {}
}

pub fn Pedigree.add_lot(edit self, take limits: List<Limit>) {
  require not limits.is_empty(), limits.all(limit => limit.cause.precedes(@ranks.size))
  claim @limits == old @limits + [old limits]
  claim @ranks[..old @ranks.size] == old @ranks

  @ranks.push(lowest_ceiling(limits, @ranks))
  @limits.push(limits)
}

// Adds to a lot's record. If that lowers its class, the lots that depend on it follow.
pub fn Pedigree.add_limit(edit self, lot: LotId, limit: Limit) {
  require lot < @ranks.size, limit.cause.precedes(lot)
  claim @ranks.size == old @ranks.size
  claim every id, limits in old @limits {
    @limits[id] == if id == lot { limits + [limit] } else { limits }
  }

  // No lot gets a class back.
  claim every id, rank in old @ranks { @ranks[id] <= rank }

  // The lot falls as far as this limit, and another lot only falls with one that it depends on.
  claim @ranks[lot] == min(old @ranks[lot], limit.cause.ceiling(old @ranks))
  claim @only_spreads_from(lot, old self)

  @limits[lot].push(limit)
  if limit.cause.ceiling(@ranks) >= @ranks[lot] { return }

  // A lot depends only on earlier ones, so one pass in order settles them all.
  for id in lot..@ranks.size {
    invariant every done in 0..id { is_lowest(@ranks[done], @limits[done], @ranks) }

    @ranks[id] = lowest_ceiling(@limits[id], @ranks)
  }
}

// Whether each other lot that has lost a class depends on one that has too.
pub spec fn Pedigree.only_spreads_from(self, lot: LotId, was: Pedigree) -> Bool {
  @ranks.size == was.ranks.size
    and (every id, limits in was.limits {
      if id != lot and @ranks[id] < was.ranks[id] {
        any limit in limits {
          limit.cause.source() is some(source) and @ranks[source] < was.ranks[source]
        }
      }
    })
}
