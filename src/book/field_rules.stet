// What each event does to a lot's stage and a field's past, which the rules for a crop's class go
// by. Only claims use this.
part of book

pub spec fn Book.stage_of(self, lot: Str) -> Stage? {
  if @ids.get(lot) is some(id) { @lots[id].stage } else { none }
}

// Whether this is a lot's stage once the event has been logged.
pub spec fn Book.is_next_stage(self, lot: Str, event: Event, next: Stage?) -> Bool {
  match event.action {
    :receive(portion, _) if lot == portion.lot => next is some(:stored)
    :split(_, pieces) if names(pieces, lot) => next is some(:stored)
    :blend(mixture, _) if lot == mixture => next is some(:stored)
    :take_back(_, _, into) if lot == into => next is some(:stored)
    :plant(crop, field, _) if lot == crop => next is some(:growing(name, 0)) and name == field
    :inspect(crop, _) if lot == crop and @stage_of(lot) is some(:growing(field, count)) => {
      added = if @last_inspection_day(lot) is some(last) and last >= event.date { 0 } else { 1 }
      next is some(:growing(name, new_count)) and name == field and new_count == count + added
    }
    :harvest(portion) if lot == portion.lot => next is some(:harvested)
    :abandon(crop) if lot == crop => next is some(:abandoned)
    else => next == @stage_of(lot)
  }
}

pub spec fn Book.last_inspection_day(self, lot: Str) -> Date? {
  if @ids.get(lot) is some(id) { @lots[id].last_inspected } else { none }
}

pub spec fn Book.was_inspected(self, lot: Str, on: Date) -> Bool {
  any event in @events {
    event.date == on and event.action is :inspect(name, _) and name == lot
  }
}

pub spec fn Book.is_free(self, field: Str) -> Bool {
  @fields.get(field) is some(found) and found.growing is none
}

// A field as it is once this event has been logged.
spec fn Book.is_next_field(self, field: Str, event: Event, next: Field?) -> Bool {
  match event.action {
    :open_field(name, since) if field == name =>
      is_cleared(next, [], Clearing { date: since, event: @events.size })
    :other_crop(name) if field == name =>
      is_cleared(next, @past_of(field), Clearing { date: event.date, event: @events.size })
    :harvest(Portion { lot, .. }) | :abandon(lot) if @stands_in(lot, field) => is_cleared(
      next,
      @past_of(field),
      Clearing { date: event.date, event: @events.size, lot: @ids.get(lot) },
    )
    :plant(_, name, _) if field == name =>
      next is some(now) and now.clearings == @past_of(field) and now.growing == @lots.size
    else => identical(next, @fields.get(field))
  }
}

// Whether a field is free, and its past has grown by this clearing alone.
spec fn is_cleared(field: Field?, past: [Clearing], clearing: Clearing) -> Bool {
  field is some(now) and now.growing is none and now.clearings == past + [clearing]
}

spec fn Book.past_of(self, field: Str) -> [Clearing] {
  if @fields.get(field) is some(found) { found.clearings } else { [] }
}

spec fn Book.stands_in(self, lot: Str, field: Str) -> Bool {
  @stage_of(lot) is some(:growing(name, _)) and name == field
}
