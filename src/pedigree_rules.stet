// What makes each lot's rank and falls true. Only claims use this.
part of pedigree

pub spec fn origin_limits(limits: [Limit]) -> [Limit] {
  limits.filter(limit => limit.cause.is_origin())
}

// Whether `rank` is just what these limits allow: above none of them, and as low as one of them.
pub spec fn is_lowest(rank: Int, limits: [Limit], ranks: [Rank]) -> Bool {
  (every limit in limits {
    limit.cause.precedes(ranks.size) and rank <= limit.cause.ceiling(ranks)
  })
    and (any limit in limits {
      limit.cause.precedes(ranks.size) and rank == limit.cause.ceiling(ranks)
    })
}

// Whether each fall is by a limit of the lot's own, which still allows less than it fell from.
spec fn are_real(falls: [Fall], limits: [Limit], ranks: [Rank]) -> Bool {
  every fall in falls {
    limits.has(fall.limit)
      and not fall.limit.cause.is_origin()
      and fall.limit.cause.precedes(ranks.size)
      and fall.limit.cause.ceiling(ranks) < fall.from
  }
}

// One lot's items from each of a pedigree's four lists.
spec data LotRecord { limits: [Limit], rank: Int, falls: [Fall], lowered_by: Limit? }

spec fn Pedigree.record_of(self, lot: LotId) -> LotRecord {
  LotRecord {
    limits: @limits[lot],
    rank: @ranks[lot],
    falls: @falls[lot],
    lowered_by: @lowered_by[lot],
  }
}

// Whether a lot's falls are real, and its rank is set by the one that lowered it, or with none by
// its seed.
spec fn LotRecord.is_accounted_for(self, ranks: [Rank]) -> Bool {
  opaque

  are_real(@falls, @limits, ranks) and any limit in @limits {
    limit.cause.precedes(ranks.size)
      and limit.cause.ceiling(ranks) <= @rank
      and if @lowered_by is none {
        limit.cause.is_origin()
      } else {
        @lowered_by == limit and any fall in @falls { fall.limit == limit }
      }
  }
}

// That stays so as other lots are added or lowered, and as the lot gains limits.
proof fn stays_accounted_for(was: LotRecord, ranks: [Rank], more: [Limit], lower: [Rank]) {
  require was.is_accounted_for(ranks), was.limits.is_prefix_of(more)
  require ranks.size <= lower.size, every id, rank in ranks { lower[id] <= rank }
  claim LotRecord { ..was, limits: more }.is_accounted_for(lower)
    and are_real(was.falls, more, lower)
}

// Whether no fall is forgotten.
pub spec fn Pedigree.keeps_falls_of(self, was: Pedigree) -> Bool {
  was.falls.size <= @falls.size
    and (every lot, falls in was.falls { falls.is_prefix_of(@falls[lot]) })
}

// Whether what lowered a lot has only been replaced if the lot fell further.
pub spec fn Pedigree.keeps_lowered_by_of(self, was: Pedigree) -> Bool {
  was.lowered_by.size <= @lowered_by.size
    and (every lot, limit in was.lowered_by {
      @lowered_by[lot] == limit or @ranks[lot] < was.ranks[lot]
    })
}

// Whether each other lot that has lost a class depends on one that has too.
pub spec fn Pedigree.only_spreads_from(self, lot: LotId, was: Pedigree) -> Bool {
  @ranks.size == was.ranks.size
    and (every id, limits in was.limits {
      if id != lot and @ranks[id] < was.ranks[id] {
        any limit in limits {
          limit.cause.source() is some(source) and @ranks[source] < was.ranks[source]
        }
      }
    })
}
