// Fields and their history, and a crop's way from planting to harvest.
part of book

data Field { clearings: List<Clearing>, growing: LotId? = none }

// A day when the crop left a field. There's no lot if it wasn't grown from this book's seed.
data Clearing { date: Date, event: EventId, lot: LotId? = none }

fn Book.free_field(self, name: Str) -> read Field {
  field = @fields.get(name) else fail Refusal.unknown_field(name)
  if field.growing is some(lot) { fail Refusal.field_in_use(name, @lots[lot].name) }
  field
}

fn Book.field(self, name: Str) -> edit Field {
  @fields.get(name) else panic("the field was checked, and none is ever removed")
}

// Nothing is known of the field before `clear_since`, so its rest starts then.
fn Book.open_field(edit self, name: Str, clear_since: Date, date: Date) {
  claim if succeeds { @follows(old self, date, :open_field(name, clear_since)) }

  if @fields.has(name) { fail Refusal.field_exists(name) }
  if clear_since > date { fail Refusal.not_yet_clear(name) }

  @fields[name] = Field { clearings: [Clearing { date: clear_since, event: @events.size }] }
}

fn Book.log_other_crop(edit self, field: Str, date: Date) {
  claim if succeeds { @follows(old self, date, :other_crop(field)) }

  _ = @free_field(field)

  @field(field).clearings.push(Clearing { date, event: @events.size })
}

// The limits that a field's past sets on a crop that's planted there on this date.
fn Field.limits(self, rules: Ladder, planted: Date) -> List<Limit> {
  claim @is_told_by(result, planted, rules)

  var limits = List<Limit>()
  for clearing in @clearings {
    allowed = rules.best_after_rest(clearing.date, planted)
    if allowed == rules.top() { continue }  // It's too long ago to matter to any class.

    cause: Cause = if clearing.lot is some(lot) {
      :earlier_crop(lot, rules.rested(clearing.date, planted))
    } else {
      :other_crop(allowed)
    }

    limits.push(Limit { cause, event: clearing.event })
  }

  limits
}

// The best class that a field's past allows a crop that's planted there on this date.
pub fn Book.best_in_field(self, field: Str, planted: Date) -> Rank fails Refusal {
  claim succeeds == (@is_in_order(planted) and @is_free(field))
  claim if succeeds { result == @field_allows(field, planted) }

  @check_date(planted)
  limits = @free_field(field).limits(@ladder, planted)
  proof limits_keep_the_rest_rule(@fields[field], limits, planted, @ladder, @pedigree.ranks)
  limits.map(limit => limit.cause.ceiling(@pedigree.ranks)).min() else @ladder.top()
}

fn Book.plant(edit self, lot: Str, field: Str, seed: Portion, date: Date) {
  claim if succeeds { @is_crop(lot, seed.lot) }
  claim if succeeds {
    (old @ids).get(seed.lot) is some(id)
      and @rank_held(lot) is some(rank)
      and rank == (old self).would_produce(id, field, date)
  }

  claim if succeeds { @follows(old self, date, :plant(lot, field, seed)) }

  @check_is_new(lot)
  history = @free_field(field).limits(@ladder, date)
  proof limits_keep_the_rest_rule(@fields[field], history, date, @ladder, @pedigree.ranks)
  draw = @draw(seed)

  crop = Lot { name: lot, stage: :growing(field, 0) }
  id = @add_lot(crop, [@limit(:grown_from(draw.lot))] + history, [])
  @stock.take_out(draw, :planted)
  @field(field).growing = id

  spec event = Event { date, action: :plant(lot, field, seed) }
  spec log = @events + [event]
  proof evidence_lasts(old self, self, event)
  prove @field_of(id, log) == field
  prove if (old self).is_shown_by(@events) {
    every limit in @pedigree.limits[id] { @is_evidence(id, limit, log) }
  }

  prove if (old self).is_shown_by(@events) { @is_shown_by(log) }
}

// A finding lowers the class of any lot, but only one on a standing crop counts toward the
// inspections that the class asks for, and only once for each day.
fn Book.inspect(edit self, lot: Str, finding: Finding, date: Date) {
  proved require @is_in_order(date)
  claim if succeeds { @follows(old self, date, :inspect(lot, finding)) }
  claim if succeeds {
    (old @ids).get(lot) is some(id)
      and @pedigree.ranks[id] == (old self).rank_after_finding(old @pedigree.ranks[id], finding)
      and @pedigree.only_spreads_from(id, old @pedigree)
  }

  id = @id_of(lot)
  allowed: Rank? = match finding {
    :passed => none
    :failed => uncertified
    :no_better_than(class) => @rank_named(class)
  }

  is_new_day = if @lots[id].last_inspected is some(last) { last < date } else { true }
  if is_new_day and edit @lots[id].stage is :growing(_, inspections) { inspections += 1 }
  @lots[id].last_inspected = date
  if allowed is some(rank) { @pedigree.add_limit(id, @limit(:inspection(rank))) }
}

fn Book.harvest(edit self, portion: Portion, date: Date) {
  claim if succeeds { @follows(old self, date, :harvest(portion)) }

  id = @id_of(portion.lot)
  if not @stock.has_room_for(portion.weight) { fail Refusal.too_heavy }

  inspections = @end_crop(id, date, :harvested)
  @pedigree.add_limit(id, @limit(:few_inspections(@ladder.best_after_inspections(inspections))))
  @stock.put_in(id, portion.weight, :harvested)
  @lots[id].testable_since = date

  spec event = Event { date, action: :harvest(portion) }
  prove every name: Text {
    @first_test_day(name) == (old self).first_test_day_after(name, event)
  }

  proof evidence_lasts(old self, self, event)
  prove if (old self).is_shown_by(@events) { @is_shown_by(@events + [event]) }
}

fn Book.abandon(edit self, lot: Str, date: Date) {
  claim if succeeds { @follows(old self, date, :abandon(lot)) }

  _ = @end_crop(@id_of(lot), date, :abandoned)
}

// Returns on how many days the crop was inspected. Even an abandoned one stays in its field's
// history, since it may leave volunteers.
fn Book.end_crop(edit self, id: LotId, date: Date, stage: Stage) -> Size {
  :growing(name, inspections) = @lots[id].stage else fail Refusal.not_growing(@lots[id].name)

  @field(name).clearings.push(Clearing { date, event: @events.size, lot: id })
  @field(name).growing = none
  @lots[id].stage = stage
  inspections
}
