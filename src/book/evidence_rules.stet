// Ties each limit on a lot's class to the logged event that set it. Only claims use this.
part of book

// Whether every limit, and everything in a field's past, names an event that shows it. This can't
// be a claim of the type's, since `record` sets an event's limits before it logs the event.
pub spec fn Book.is_shown_by(self, log: [Event]) -> Bool {
  opaque

  (every id, limits in @pedigree.limits {
    every limit in limits { @is_evidence(id, limit, log) }
  })
    and (every name, field in @fields {
      every clearing in field.clearings { @is_clearing(name, clearing.lot, clearing.event, log) }
    })
    and (every id, lot in @lots {
      if lot.stage is :growing(field, _) { @field_of(id, log) == field }
    })
}

// Whether the event that a lot's limit names is the one that set it.
pub spec fn Book.is_evidence(self, id: LotId, limit: Limit, log: [Event]) -> Bool {
  @lots.get(id) is some(lot) and log.get(limit.event) is some(event) and match limit.cause {
    :received_as(_) => event.action is :receive(portion, _) and portion.lot == lot.name
    :split_from(_) => event.action is :split(_, pieces) and names(pieces, lot.name)
    :returned_from(_) => event.action is :take_back(_, _, into) and into == lot.name
    :ingredient(_) => event.action is :blend(mixture, _) and mixture == lot.name
    :grown_from(_) => event.action is :plant(crop, _, _) and crop == lot.name
    :inspection(rank) =>
      event.action is :inspect(name, finding) and name == lot.name and @is_finding_of(rank, finding)
    :few_inspections(_) => event.action is :harvest(portion) and portion.lot == lot.name
    :earlier_crop(earlier, _) =>
      @field_of(id, log) is some(field) and @is_clearing(field, earlier, limit.event, log)
    :other_crop(_) =>
      @field_of(id, log) is some(field) and @is_clearing(field, none, limit.event, log)
  }
}

spec fn Book.is_finding_of(self, rank: Rank, finding: Finding) -> Bool {
  match finding {
    :passed => false
    :failed => rank == uncertified
    :no_better_than(class) => @ladder.rank_of(class) == rank
  }
}

// Whether this crop came off the field by that event. With no crop, other seed did, or may have.
spec fn Book.is_clearing(self, field: Str, crop: LotId?, at: EventId, log: [Event]) -> Bool {
  log.get(at) is some(event) and match event.action {
    :open_field(name, _) | :other_crop(name) => crop is none and name == field
    :harvest(Portion { lot, .. }) | :abandon(lot) => crop is some(id)
      and @lots.get(id) is some(found)
      and found.name == lot
      and @field_of(id, log) == field
    else => false
  }
}

// A crop's first limit comes from its planting.
spec fn Book.field_of(self, id: LotId, log: [Event]) -> Text? {
  first = try (try @pedigree.limits.get(id)).first()
  if (try log.get(first.event)).action is :plant(_, field, _) { field } else { none }
}

// What was evidence stays so as the book and its log grow.
proof fn evidence_lasts(was: Book, now: Book, event: Event) {
  require now.ladder == was.ladder and was.lots.size <= now.lots.size
  require every id, lot in was.lots { now.lots[id].name == lot.name }
  require every id, limits in was.pedigree.limits { limits.is_prefix_of(now.pedigree.limits[id]) }

  spec log = was.events + [event]

  claim every id: LotId {
    if was.field_of(id, was.events) is some(field) { now.field_of(id, log) == field }
  }

  claim every id, limits in was.pedigree.limits {
    every limit in limits {
      if was.is_evidence(id, limit, was.events) { now.is_evidence(id, limit, log) }
    }
  }

  claim every name, field in was.fields {
    every clearing in field.clearings {
      if was.is_clearing(name, clearing.lot, clearing.event, was.events) {
        now.is_clearing(name, clearing.lot, clearing.event, log)
      }
    }
  }
}
