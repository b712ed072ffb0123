// The class that a crop starts and ends with, and the stages that a lot goes through. Only claims
// use this.
part of book

// The rank that a lot's crop would start with, if it was planted on this date. With no field, only
// the seed limits it.
pub spec fn Book.would_produce(self, seed: LotId, field: Str?, on: Date) -> Int {
  require seed < @lots.size

  step_lower = max(@pedigree.ranks[seed] - 1, uncertified)
  if field is some(name) { min(step_lower, @field_allows(name, on)) } else { step_lower }
}

// A lot's rank once it has been inspected or harvested.
pub spec fn Book.rank_after(self, lot: LotId, action: Action) -> Int {
  require lot < @lots.size

  rank = @pedigree.ranks[lot]
  match action {
    :inspect(_, finding) => @rank_after_finding(rank, finding)
    :harvest(_) if @lots[lot].stage is :growing(_, count) =>
      min(rank, @ladder.best_after_inspections(count))
    else => rank
  }
}

pub spec fn Book.stage_of(self, lot: Str) -> Stage? {
  if @ids.get(lot) is some(id) { @lots[id].stage } else { none }
}

// Whether this is a lot's stage once the event has been logged.
pub spec fn Book.is_next_stage(self, lot: Str, event: Event, next: Stage?) -> Bool {
  match event.action {
    :receive(portion, _) if lot == portion.lot => next is some(:stored)
    :split(_, pieces) if names(pieces, lot) => next is some(:stored)
    :blend(mixture, _) if lot == mixture => next is some(:stored)
    :take_back(_, _, into) if lot == into => next is some(:stored)
    :plant(crop, field, _) if lot == crop => next is some(:growing(name, 0)) and name == field
    :inspect(crop, _) if lot == crop and @stage_of(lot) is some(:growing(field, count)) => {
      added = if @last_inspection_day(lot) is some(last) and last >= event.date { 0 } else { 1 }
      next is some(:growing(name, new_count)) and name == field and new_count == count + added
    }
    :harvest(portion) if lot == portion.lot => next is some(:harvested)
    :abandon(crop) if lot == crop => next is some(:abandoned)
    else => next == @stage_of(lot)
  }
}
