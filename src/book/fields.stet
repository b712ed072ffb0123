// Fields, what has come off them, and the limits which that sets on the next crop.
part of book

data Field { clearings: List<Clearing>, growing: LotId? = none }

// A day when the crop left a field. There's no lot if it wasn't grown from this book's seed.
data Clearing { date: Date, event: EventId, lot: LotId? = none }

fn Book.free_field(self, name: Str) -> read Field {
  field = @fields.get(name) else fail Refusal.unknown_field(name)
  if field.growing is some(lot) { fail Refusal.field_in_use(name, @lots[lot].name) }
  field
}

fn Book.field(self, name: Str) -> edit Field {
  @fields.get(name) else panic("the field was checked, and none is ever removed")
}

// Nothing is known of the field before `clear_since`, so its rest starts then.
fn Book.open_field(edit self, name: Str, clear_since: Date, date: Date) {
  claim if succeeds { @follows(old self, date, :open_field(name, clear_since)) }

  if @fields.has(name) { fail Refusal.field_exists(name) }
  if clear_since > date { fail Refusal.not_yet_clear(name) }

  @fields[name] = Field { clearings: [Clearing { date: clear_since, event: @events.size }] }
}

fn Book.log_other_crop(edit self, field: Str, date: Date) {
  claim if succeeds { @follows(old self, date, :other_crop(field)) }

  _ = @free_field(field)

  @field(field).clearings.push(Clearing { date, event: @events.size })
}

// The limits that a field's past sets on a crop that's planted there on this date.
fn Field.limits(self, rules: Ladder, planted: Date) -> List<Limit> {
  claim @is_told_by(result, planted, rules)

  var limits = List<Limit>()
  for clearing in @clearings {
    allowed = rules.best_after_rest(clearing.date, planted)
    if allowed == rules.top() { continue }  // It's too long ago to matter to any class.

    cause: Cause = if clearing.lot is some(lot) {
      :earlier_crop(lot, rules.rested(clearing.date, planted))
    } else {
      :other_crop(allowed)
    }

    limits.push(Limit { cause, event: clearing.event })
  }

  limits
}

// The best class that a field's past allows a crop that's planted there on this date.
pub fn Book.best_in_field(self, field: Str, planted: Date) -> Rank fails Refusal {
  claim succeeds == (@is_in_order(planted) and @is_free(field))
  claim if succeeds { result == @field_allows(field, planted) }

  @check_date(planted)
  limits = @free_field(field).limits(@ladder, planted)
  proof limits_keep_the_rest_rule(@fields[field], limits, planted, @ladder, @pedigree.ranks)
  limits.map(limit => limit.cause.ceiling(@pedigree.ranks)).min() else @ladder.top()
}
