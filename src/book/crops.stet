// A crop's way from planting to harvest.
part of book

fn Book.plant(edit self, lot: Str, field: Str, seed: Portion, date: Date) {
  claim if succeeds { @is_crop(lot, seed.lot) }
  claim if succeeds {
    (old @ids).get(seed.lot) is some(id)
      and @rank_held(lot) is some(rank)
      and rank == (old self).would_produce(id, field, date)
  }

  claim if succeeds { @follows(old self, date, :plant(lot, field, seed)) }

  @check_is_new(lot)
  history = @free_field(field).limits(@ladder, date)
  proof limits_keep_the_rest_rule(@fields[field], history, date, @ladder, @pedigree.ranks)
  draw = @draw(seed)

  crop = Lot { name: lot, stage: :growing(field, 0) }
  id = @add_lot(crop, [@limit(:grown_from(draw.lot))] + history, [])
  @stock.take_out(draw, :planted)
  @field(field).growing = id

  spec event = Event { date, action: :plant(lot, field, seed) }
  spec log = @events + [event]
  proof evidence_lasts(old self, self, event)
  prove @field_of(id, log) == field
  prove if (old self).is_shown_by(@events) {
    every limit in @pedigree.limits[id] { @is_evidence(id, limit, log) }
  }

  prove if (old self).is_shown_by(@events) { @is_shown_by(log) }
}

fn Book.harvest(edit self, portion: Portion, date: Date) {
  claim if succeeds { @follows(old self, date, :harvest(portion)) }

  id = @id_of(portion.lot)
  if not @stock.has_room_for(portion.weight) { fail Refusal.too_heavy }

  inspections = @end_crop(id, date, :harvested)
  @pedigree.add_limit(id, @limit(:few_inspections(@ladder.best_after_inspections(inspections))))
  @stock.put_in(id, portion.weight, :harvested)
  @lots[id].testable_since = date

  spec event = Event { date, action: :harvest(portion) }
  prove every name: Text {
    @testable_since(name) == (old self).testable_since_after(name, event)
  }

  proof evidence_lasts(old self, self, event)
  prove if (old self).is_shown_by(@events) { @is_shown_by(@events + [event]) }
}

fn Book.abandon(edit self, lot: Str, date: Date) {
  claim if succeeds { @follows(old self, date, :abandon(lot)) }

  _ = @end_crop(@id_of(lot), date, :abandoned)
}

// Returns on how many days the crop was inspected. Even an abandoned one stays in its field's
// history, since it may leave volunteers.
fn Book.end_crop(edit self, id: LotId, date: Date, stage: Stage) -> Size {
  :growing(name, inspections) = @lots[id].stage else fail Refusal.not_growing(@lots[id].name)

  @field(name).clearings.push(Clearing { date, event: @events.size, lot: id })
  @field(name).growing = none
  @lots[id].stage = stage
  inspections
}
