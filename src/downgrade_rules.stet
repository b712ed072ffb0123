// What makes a list of downgrades complete and true. Only claims use this.
part of downgrades

// Whether one of a lot's downgrades ends at the class that it holds.
spec fn shows_loss(downgrades: [Downgrade], lot: LotId, pedigree: Pedigree) -> Bool {
  any downgrade in downgrades {
    downgrade.lot == lot and pedigree.ranks.get(lot) == downgrade.to
  }
}

// Whether each of a lot's own setbacks is listed, even one that a worse one hides.
spec fn has_setbacks(downgrades: [Downgrade], lot: LotId, pedigree: Pedigree) -> Bool {
  pedigree.limits.get(lot) is some(limits) and every limit in limits {
    if is_setback(limit, limits, pedigree.ranks) {
      any downgrade in downgrades {
        downgrade.lot == lot and downgrade.found_in == lot and downgrade.limit == limit
      }
    }
  }
}

// Whether all that has ever taken a lot below what its seed allowed is listed.
spec fn has_falls(downgrades: [Downgrade], lot: LotId, pedigree: Pedigree) -> Bool {
  pedigree.falls.get(lot) is some(falls) and every fall in falls {
    any downgrade in downgrades {
      downgrade.lot == lot and downgrade.found_in == lot and downgrade.limit == fall.limit
    }
  }
}

// A setback is an ingredient that's below another, or a finding or something in the field that
// allows less than the seed does now.
spec fn is_setback(limit: Limit, limits: [Limit], ranks: [Rank]) -> Bool {
  require limit.cause.precedes(ranks.size), every each in limits { each.cause.precedes(ranks.size) }

  allows = limit.cause.ceiling(ranks)
  if limit.cause.is_origin() {
    any other in limits {
      other.cause.is_origin() and allows < other.cause.ceiling(ranks)
    }
  } else {
    every other in limits {
      if other.cause.is_origin() { allows < other.cause.ceiling(ranks) }
    }
  }
}

// Whether the lot has fallen at least this far, by a limit of its own or by one that set the class
// of an ancestor.
pub spec fn is_real(downgrade: Downgrade, pedigree: Pedigree, unharmed: [Rank]) -> Bool {
  opaque

  downgrade.found_in <= downgrade.lot < pedigree.ranks.size
    and pedigree.ranks[downgrade.lot] <= downgrade.to < downgrade.from
    and pedigree.limits[downgrade.found_in].has(downgrade.limit)
    and if downgrade.found_in == downgrade.lot {
      downgrade.limit.cause.ceiling(pedigree.ranks) == downgrade.to
        and (pedigree.falls[downgrade.lot].has(Fall {
          from: downgrade.from,
          limit: downgrade.limit,
        })
          or any origin in pedigree.limits[downgrade.lot] {
            origin.cause.is_origin() and origin.cause.ceiling(pedigree.ranks) == downgrade.from
          })
    } else {
      unharmed.get(downgrade.lot) == downgrade.from
        and is_reason(downgrade, downgrade.lot, pedigree)
    }
}

// Whether this names the finding, or what in a field, brought this lot or an ancestor down to the
// class that it holds.
spec fn is_reason(downgrade: Downgrade, lot: LotId, pedigree: Pedigree) -> Bool {
  downgrade.found_in <= lot < pedigree.ranks.size
    and comes_from(lot, downgrade.found_in, pedigree)
    and pedigree.limits[downgrade.found_in].has(downgrade.limit)
    and pedigree.lowered_by[downgrade.found_in] == downgrade.limit
    and not downgrade.limit.cause.is_origin()
    and downgrade.limit.cause.ceiling(pedigree.ranks) == pedigree.ranks[downgrade.found_in]
}

spec fn are_reasons(reasons: [Downgrade?], pedigree: Pedigree) -> Bool {
  every lot, reason in reasons {
    if reason is some(downgrade) {
      lot < pedigree.ranks.size and is_reason(downgrade, lot, pedigree)
    }
  }
}

spec fn comes_from(lot: LotId, ancestor: LotId, pedigree: Pedigree) -> Bool {
  decreases lot

  lot == ancestor
    or (pedigree.limits.get(lot) is some(limits) and any limit in limits {
      limit.cause.is_origin()
        and limit.cause.source() is some(parent)
        and parent < lot
        and comes_from(parent, ancestor, pedigree)
    })
}
