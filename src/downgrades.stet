// Finds the event behind each downgrade. The usual step from one generation to the next isn't one.
part downgrade_rules

import ./ladder { Rank }
import ./pedigree {
  Fall, Limit, LotId, Pedigree, is_lowest, lowest_ceiling, origin_limits, origins_of,
}

// `limit` has the cause and the event. It's on the record of `found_in`, which is the lot itself
// or, if the downgrade was inherited, an ancestor.
pub data Downgrade { lot: LotId, from: Rank, to: Rank, found_in: LotId, limit: Limit }

// Lists the downgrades of every lot, in the order that the lots were logged.
pub fn all(pedigree: Pedigree) -> List<Downgrade> {
  // A lot that lost a class by a field or a finding, even an ancestor's, has a downgrade for it.
  claim every lot, unharmed in unharmed_ranks(pedigree) {
    if pedigree.ranks[lot] < unharmed { shows_loss(result, lot, pedigree) }
  }

  claim every lot in 0..pedigree.limits.size { has_setbacks(result, lot, pedigree) }
  claim every lot in 0..pedigree.limits.size { has_falls(result, lot, pedigree) }
  claim every downgrade in result { is_real(downgrade, pedigree, unharmed_ranks(pedigree)) }

  unharmed = unharmed_ranks(pedigree)
  var downgrades = List<Downgrade>()
  var reasons = List<Downgrade?>()  // for each lot so far, what a lot that comes from it inherits

  for lot in 0..pedigree.limits.size {
    // A lot's sources come before it, so their reasons are already known.
    invariant reasons.size == lot and are_reasons(reasons, pedigree)
    invariant every downgrade in downgrades { is_real(downgrade, pedigree, unharmed) }

    reason = add_downgrades_of(lot, edit downgrades, pedigree, unharmed, reasons)
    reasons.push(reason)
  }

  downgrades
}

// Adds one lot's downgrades, and returns the reason that a lot which comes from it would inherit.
fn add_downgrades_of(
  lot: LotId,
  edit downgrades: List<Downgrade>,
  pedigree: Pedigree,
  unharmed: [Rank],
  reasons: [Downgrade?],
) -> Downgrade? {
  proved require reasons.size == lot < unharmed.size == pedigree.limits.size
  proved require are_reasons(reasons, pedigree)
  proved require every limit in pedigree.limits[lot] {
    if limit.cause is :received_as(rank) { unharmed[lot] <= rank }
  }

  claim (old downgrades).is_prefix_of(downgrades)
  claim if pedigree.ranks[lot] < unharmed[lot] { shows_loss(downgrades, lot, pedigree) }
  claim has_setbacks(downgrades, lot, pedigree)
  claim has_falls(downgrades, lot, pedigree)
  claim every at in old downgrades.size..downgrades.size {
    is_real(downgrades[at], pedigree, unharmed)
  }

  claim if result is some(downgrade) { is_reason(downgrade, lot, pedigree) }

  limits = pedigree.limits[lot]
  origins = origins_of(limits)
  lowest = origins.min_by(limit => limit.cause.ceiling(pedigree.ranks))
    else panic("every lot has an origin")
  expected = lowest.cause.ceiling(pedigree.ranks)

  var inherited: Downgrade? = none
  if expected < unharmed[lot] and lowest.cause.source() is some(parent) {
    reason = reasons[parent] else panic("a lot only inherits a loss from a parent that has one")
    inherited = Downgrade { ..reason, lot, from: unharmed[lot], to: expected }
  }

  // Only a blend has several origins, so only there can one be below another.
  best = origins.map(limit => limit.cause.ceiling(pedigree.ranks)).max()
    else panic("every lot has an origin")
  own = below(expected, lot, limits, pedigree.ranks) + overtaken(expected, lot, pedigree)
  prove pedigree.ranks[lot] <= expected
  prove if inherited is some(downgrade) { is_real(downgrade, pedigree, unharmed) }
  prove every downgrade in below(best, lot, origins, pedigree.ranks) {
    is_real(downgrade, pedigree, unharmed)
  }

  if inherited is some(downgrade) { downgrades.push(downgrade) }
  downgrades.append(below(best, lot, origins, pedigree.ranks))
  downgrades.extend(own)
  own.first_where(downgrade => pedigree.lowered_by[lot] == downgrade.limit) else inherited
}

// What each lot would hold if nothing had gone wrong in a field, or been found by an inspection.
pub fn unharmed_ranks(pedigree: Pedigree) -> List<Rank> {
  claim result.size == pedigree.limits.size
  claim every lot, limits in pedigree.limits {
    is_lowest(result[lot], origin_limits(limits), result)
  }

  var ranks = List<Rank>()
  for lot, limits in pedigree.limits {
    invariant ranks.size == lot
    invariant every done in 0..lot {
      is_lowest(ranks[done], origin_limits(pedigree.limits[done]), ranks)
    }

    ranks.push(lowest_ceiling(origins_of(limits), ranks))
  }

  ranks
}

// A downgrade for each limit that allows less than `from`.
fn below(from: Rank, lot: LotId, limits: [Limit], ranks: [Rank]) -> List<Downgrade> {
  proved require every limit in limits { limit.cause.precedes(ranks.size) }
  claim every downgrade in result {
    downgrade.lot == lot
      and downgrade.found_in == lot
      and downgrade.from == from
      and limits.has(downgrade.limit)
      and downgrade.to == downgrade.limit.cause.ceiling(ranks)
      and downgrade.to < from
  }

  claim every limit in limits {
    if limit.cause.ceiling(ranks) < from {
      any downgrade in result { downgrade.limit == limit }
    }
  }

  limits
    .map(limit => Downgrade { lot, from, to: limit.cause.ceiling(ranks), found_in: lot, limit })
    .filter(downgrade => downgrade.to < from)
}

// A downgrade for each of a lot's falls that its seed, which now allows `expected`, has caught up
// with.
fn overtaken(expected: Rank, lot: LotId, pedigree: Pedigree) -> List<Downgrade> {
  proved require lot < pedigree.falls.size
  claim every downgrade in result {
    downgrade.lot == lot
      and downgrade.found_in == lot
      and pedigree.falls[lot].has(Fall { from: downgrade.from, limit: downgrade.limit })
      and pedigree.limits[lot].has(downgrade.limit)
      and not downgrade.limit.cause.is_origin()
      and downgrade.to == downgrade.limit.cause.ceiling(pedigree.ranks)
      and downgrade.to < downgrade.from
  }

  claim every fall in pedigree.falls[lot] {
    pedigree.limits[lot].has(fall.limit)
      and (fall.limit.cause.ceiling(pedigree.ranks) < expected
        or any downgrade in result { downgrade.limit == fall.limit })
  }

  pedigree.falls[lot]
    .map(fall => Downgrade {
      lot,
      from: fall.from,
      to: fall.limit.cause.ceiling(pedigree.ranks),
      found_in: lot,
      limit: fall.limit,
    })
    .filter(downgrade => downgrade.to >= expected)
}
