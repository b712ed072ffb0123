// Finds lots, draws their seed and adds new ones, for the events in the other parts.
part of book

pub fn Book.id_of(self, lot: Str) -> LotId fails Refusal {
  @ids.get(lot) else fail Refusal.unknown_lot(lot)
}

pub fn Book.class_name(self, id: LotId) -> Text { @ladder.name_of(@pedigree.ranks[id]) }

fn Book.id_of_seed(self, lot: Str) -> LotId {
  id = @id_of(lot)
  if not @lots[id].is_seed() { fail Refusal.not_harvested(lot) }
  id
}

fn Book.check_is_new(self, lot: Str) {
  if @ids.has(lot) { fail Refusal.lot_exists(lot) }
}

fn check_distinct(portions: [Portion]) {
  claim succeeds == are_distinct(portions)

  var names = Set<Text>()
  for portion in portions {
    if not names.add(portion.lot) { fail Refusal.listed_twice(portion.lot) }
  }
}

// Finds the seed for a portion, without taking it yet.
fn Book.draw(self, portion: Portion) -> Draw {
  lot = @id_of_seed(portion.lot)
  if portion.weight > @stock.held[lot] { fail Refusal.not_enough(portion.lot, @stock.held[lot]) }
  Draw { lot, weight: portion.weight }
}

// Adds a lot that's made of the seed in `draws`, which may be none yet.
fn Book.add_lot(edit self, take lot: Lot, take limits: List<Limit>, draws: [Draw]) -> LotId {
  require not @ids.has(lot.name)
  proved require lot.is_seed() or (draws.is_empty() and lot.latest_test is none)
  proved require if lot.latest_test is some(test) { lot.is_testable_on(test.date) }
  proved require limits.size > 0
    and limits[0].cause.precedes(@lots.size)
    and limits[0].cause.ceiling(@pedigree.ranks) <= @ladder.lowest_first.size
  claim @lots == old @lots + [old lot]
  claim result == old @lots.size and @ids.get(old lot.name) == result
  claim @pedigree.limits == old @pedigree.limits + [old limits]
  claim every name, id in old @ids { @ids.get(name) == id }

  id = @lots.size
  @pedigree.add_lot(limits)  // allow(slow-guard): It only reads the new lot's limits.
  @stock.gather(draws)
  @ids[lot.name] = id
  @lots.push(lot)
  id
}
