// Finds the event behind each downgrade. The usual step from one generation to the next isn't one.
import ./ladder { Rank }
import ./pedigree { Cause, Limit, LotId, Pedigree, lowest_ceiling }

// `limit` has the cause and the event. It's on the record of `found_in`, which is the lot itself
// or, if the downgrade was inherited, an ancestor.
pub data Downgrade { lot: LotId, from: Rank, to: Rank, found_in: LotId, limit: Limit }

// Lists the downgrades of every lot, in the order that the lots were logged.
pub fn all(pedigree: Pedigree) -> List<Downgrade> {
  var downgrades = List<Downgrade>()
  var unharmed = List<Rank>()     // what each lot would hold if nothing had gone wrong in a field
  var worst = List<Downgrade?>()  // for each lot that holds less than that, the reason

  for lot, limits in pedigree.limits {
    origins = limits.filter(limit => is_origin(limit.cause))
    lowest = origins.min_by(limit => limit.cause.ceiling(pedigree.ranks))
      else panic("every lot has an origin")
    expected = lowest.cause.ceiling(pedigree.ranks)
    unharmed.push(lowest_ceiling(origins, unharmed))

    var inherited: Downgrade? = none
    if expected < unharmed[lot] and lowest.cause.source() is some(parent) {
      reason = worst[parent] else panic("a lot only inherits a loss from a parent that has one")
      inherited = Downgrade { ..reason, lot, from: unharmed[lot], to: expected }
    }

    // Only a blend has several origins, so only there can one be below another.
    best = origins.map(limit => limit.cause.ceiling(pedigree.ranks)).max() else expected
    own = below(expected, lot, limits, pedigree.ranks)

    if inherited is some(downgrade) { downgrades.push(downgrade) }
    downgrades.append(below(best, lot, origins, pedigree.ranks))
    downgrades.extend(own)
    worst.push(own.min_by(downgrade => downgrade.to) else inherited)
  }

  downgrades
}

// Whether this says where a lot's seed came from, and not what happened to it in the field.
fn is_origin(cause: Cause) -> Bool {
  match cause {
    :received_as(_) | :split_from(_) | :ingredient(_) | :grown_from(_) => true
    :earlier_crop(_, _) | :other_crop(_) | :inspection(_) | :few_inspections(_) => false
  }
}

// A downgrade for each limit that allows less than `from`.
fn below(from: Rank, lot: LotId, limits: [Limit], ranks: [Rank]) -> List<Downgrade> {
  limits
    .map(limit => Downgrade { lot, from, to: limit.cause.ceiling(ranks), found_in: lot, limit })
    .filter(downgrade => downgrade.to < from)
}
