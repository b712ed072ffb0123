// The record of one variety. It checks each event against what came before, and keeps every lot's
// class and weight up to date.
part book/fieldwork
part book/recalls

// These never run. They state the rules that the code is proved to follow.
part book/admission_rules
part book/change_rules
part book/crop_rules
part book/evidence_rules
part book/field_rules
part book/inspection_rules
part book/lineage_rules
part book/recall_rules
part book/return_rules
part book/sale_rules
part book/splitting_rules
part book/testing_rules
part book/weight_rules

import time { Date }
import ./calendar
import ./events { Action, Event, Finding, Portion, Refusal }
import ./germination { Test, Verdict, made_last }
import ./ladder { Ladder, Percent, Rank, uncertified, uncertified_name }
import ./ledger { Ledger, Return, Sale, SaleId, Standing }
import ./pedigree { Cause, EventId, Limit, LotId, Pedigree }
import ./splits { Split, Splits }
import ./stock { Draw, Stock, Totals }

pub data Lot {
  name: Text,
  stage: Stage = :stored,
  latest_test: Test? = none,     // of those that cover it, the one that was made last
  testable_since: Date? = none,  // when its seed was last harvested, blended or returned, if ever
  last_inspected: Date? = none,
}

pub type Stage =
  | stored                                   // It was received, split, blended or returned.
  | growing(field: Text, inspections: Size)  // A day's inspections count as one.
  | harvested
  | abandoned

pub fn Lot.is_seed(self) -> Bool { @stage is :stored | :harvested }

type Ids = Map<Text, LotId>

// A LotId is a position in `lots`, and in the lists that `pedigree` and `stock` keep.
pub type Book {
  pub readonly ladder: Ladder,
  pub readonly events: List<Event> = [],
  pub readonly lots: List<Lot> = [],
  pub readonly pedigree: Pedigree,
  pub readonly stock: Stock,
  pub readonly ledger: Ledger,
  ids: Ids = Map(),
  fields: Map<Text, Field> = Map(),
  splits: Splits,
}
  claim @pedigree.ranks.size == @lots.size and @stock.held.size == @lots.size
  claim every name, id in @ids { id < @lots.size and @lots[id].name == name }
  claim every id, lot in @lots { @ids.get(lot.name) == id }
  claim every event in @events { @is_linked(event.action) }
  claim every rank in @pedigree.ranks { rank <= @ladder.lowest_first.size }
  claim every _, field in @fields { field.is_within(@lots.size) }
  claim every piece, _ in @splits.origins { piece < @lots.size and @lots[piece].is_seed() }
  claim every sale in @ledger.sales { sale.lot < @lots.size }

  // What was logged later never happened earlier.
  claim every later, event in @events {
    every earlier in 0..later { @events[earlier].date <= event.date }
  }

  // A crop has no seed, and so no test, until it's harvested.
  claim every id, lot in @lots {
    lot.is_seed() or (@stock.held[id] == 0 and lot.latest_test is none)
  }

  // A lot's last inspection is no older than any that was logged for it.
  claim every event in @events {
    if event.action is :inspect(lot, _) {
      @last_inspection_day(lot) is some(last) and event.date <= last
    }
  }

  // An older certificate never hides a newer result, whichever was logged first.
  claim every event in @events {
    if event.action is :germination(lot, _, made) {
      @test_of(lot) is some(test) and (made else event.date) <= test.date
    }
  }

  // Nor does it hide one from a buyer, if the newer result was made by the day of their sale.
  claim every event in @events {
    if event.action is :germination(lot, _, made) {
      every id, sale in @ledger.sales {
        if @ids.get(lot) == sale.lot and (made else event.date) <= sale.date {
          (made else event.date) <= @ledger.test_of(id).date
        }
      }
    }
  }

  // No lot or sale goes by a test that's older than its seed's harvest, blend or return.
  claim every lot in @lots {
    if lot.latest_test is some(test) { lot.is_testable_on(test.date) }
  }
  claim every id, sale in @ledger.sales {
    @lots[sale.lot].is_seed() and @lots[sale.lot].is_testable_on(@ledger.test_of(id).date)
  }

  claim every piece, split in @splits.origins {
    @lots[split.parent].is_seed()
      and @lots[piece].testable_since == @lots[split.parent].testable_since
  }

  claim every event in @events {
    if event.action is :take_back(_, _, into) { @first_test_day(into) == event.date }
  }

  // No buyer is ever told of a better class than they bought.
  claim every id, sale in @ledger.sales {
    @pedigree.ranks[sale.lot] <= sale.sold_as
      and (if @ledger.told[id] is :good_as(rank) { rank <= sale.sold_as })
  }

  // A new book starts this way, so every limit on a class has a logged event to show for it.
  claim every pub method {
    if (old self).is_shown_by(old @events) { @is_shown_by(@events) }
  }

pub fn Book.new(take ladder: Ladder) -> Book {
  claim result.ladder == old ladder and result.events.is_empty() and result.lots.is_empty()
  claim result.ledger.sales.is_empty() and result.ledger.returns.is_empty()
  claim result.is_shown_by(result.events)

  Book {
    ladder,
    pedigree: Pedigree.new(),
    stock: Stock.new(),
    ledger: Ledger.new(),
    splits: Splits.new(),
  }
}

// Logs an event, which can't be dated before the last one. This is the only way to change a book.
pub fn Book.record(edit self, event: Event) fails Refusal {
  claim succeeds == ((old self).is_in_order(event.date) and (old self).allows(event))
  claim if fails { identical(self, old self) }
  claim if succeeds { @events == old @events + [event] }
  claim @ladder == old @ladder

  // The weights, the tests, the crops, the fields, the sales and the returns change just as the
  // event says.
  claim if succeeds { @follows(old self, event.date, event.action) }

  // No lot gets a class back.
  claim every id, rank in old @pedigree.ranks { @pedigree.ranks[id] <= rank }

  // What lowered a lot stays on record, whatever happens to its seed or its field.
  claim @pedigree.keeps_falls_of(old @pedigree)

  // Only an inspection or a harvest can change the class of a lot that's already there.
  claim if event.action is not :inspect(_, _) | :harvest(_) {
    every id, rank in old @pedigree.ranks { @pedigree.ranks[id] == rank }
  }

  // A crop starts a step below its seed, or lower if that's all that its field allows.
  claim if succeeds and event.action is :plant(lot, field, seed) {
    (old @ids).get(seed.lot) is some(id)
      and @rank_held(lot) is some(rank)
      and rank == (old self).would_produce(id, field, event.date)
  }

  // An inspection or a harvest lowers its lot just as far as it has to.
  claim if succeeds and event.action is :inspect(lot, _) | :harvest(Portion { lot, .. }) {
    (old @ids).get(lot) is some(id)
      and @pedigree.ranks[id] == (old self).rank_after(id, event.action)
      and @pedigree.only_spreads_from(id, old @pedigree)
  }

  // One visit never counts as two inspections, however often it's logged.
  claim if event.action is :inspect(lot, _) and (old self).was_inspected(lot, event.date) {
    @stage_of(lot) == (old self).stage_of(lot)
  }

  // Seed is sold only by a sale, which goes through just when its lot is fit and holds enough.
  claim if event.action is not :sell(_, _) { @stock.totals.sold == old @stock.totals.sold }
  claim if event.action is :sell(portion, _) {
    succeeds == ((old self).is_in_order(event.date) and (old self).can_supply(portion, event.date))
  }

  // Nothing changes a sale's record, such as its lot or the class that it went out as.
  claim (old @ledger.sales).is_prefix_of(@ledger.sales)
  claim every id, lot in old @lots { @lots[id].name == lot.name }

  // No seed goes out that would have to be recalled at once.
  claim if succeeds and event.action is :sell(_, _) { not @needs_recall(old @ledger.sales.size) }

  // A notice changes no lot's class, weight or test, and leaves its buyer nothing to hear of it.
  claim if event.action is :notice(_, _) {
    @lots == old @lots and identical(@pedigree, old @pedigree) and identical(@stock, old @stock)
  }

  claim if succeeds and event.action is :notice(lot, buyer) {
    every id in 0..@ledger.sales.size { not @is_due_notice(id, lot, buyer) }
  }

  // Splitting and blending conserve weight.
  claim if event.action is :split(_, _) | :blend(_, _) {
    @stock.held.sum() == old @stock.held.sum() and @stock.totals == old @stock.totals
  }

  claim if succeeds and event.action is :blend(_, ingredients) {
    @stock.held.last() is some(grams) and grams == ingredients.sum(portion => portion.weight)
  }

  claim if succeeds and event.action is :split(_, pieces) {
    every at, piece in pieces { @stock.held.get(old @lots.size + at) == piece.weight }
  }

  @check_date(event.date)

  // Each of these makes all of its checks before it changes anything.
  match event.action {
    :receive(portion, class) => @receive(portion, class)
    :split(lot, pieces) => @split(lot, pieces, event.date)
    :blend(lot, ingredients) => @blend(lot, ingredients, event.date)
    :discard(portion) => @discard(portion)
    :open_field(field, clear_since) => @open_field(field, clear_since, event.date)
    :other_crop(field) => @log_other_crop(field, event.date)
    :plant(lot, field, seed) => @plant(lot, field, seed, event.date)
    :inspect(lot, finding) => @inspect(lot, finding, event.date)
    :harvest(portion) => @harvest(portion, event.date)
    :abandon(lot) => @abandon(lot, event.date)
    :germination(lot, percent, made) => @log_test(lot, percent, made, event.date)
    :sell(portion, buyer) => @sell(portion, buyer, event.date)
    :notice(lot, buyer) => @log_notice(lot, buyer)
    :take_back(portion, buyer, into) => @take_back(portion, buyer, into, event.date)
  }

  spec done = self
  @events.push(event)
  proof logging_changes_nothing_else(old self, done, self, event)
}

// Returns none if the lot is uncertified, since then no test would let it be sold.
pub fn Book.test_verdict(self, id: LotId, on: Date) -> Verdict? fails Refusal {
  claim succeeds == @is_in_order(on)
  claim if succeeds { (result is none) == (@pedigree.ranks[id] == uncertified) }
  claim if succeeds { (result is some(:current)) == @is_fit_for_sale(id, on) }

  @check_date(on)
  @judge_test(id, on)
}

// The same, for a caller that has already checked the date.
internal fn Book.judge_test(self, id: LotId, on: Date) -> Verdict? {
  germination.judge(@lots[id].latest_test, try @ladder.class(@pedigree.ranks[id]), on)
}

pub fn Book.id_of(self, lot: Str) -> LotId fails Refusal {
  @ids.get(lot) else fail Refusal.unknown_lot(lot)
}

pub fn Book.class_name(self, id: LotId) -> Text { @ladder.name_of(@pedigree.ranks[id]) }

fn Book.id_of_seed(self, lot: Str) -> LotId {
  id = @id_of(lot)
  if not @lots[id].is_seed() { fail Refusal.not_harvested(lot) }
  id
}

fn Book.rank_named(self, class: Str) -> Rank {
  @ladder.rank_of(class) else fail Refusal.unknown_class(class)
}

// A book can't look back, so it takes no event and answers no question for an earlier day.
pub fn Book.check_date(self, date: Date) fails Refusal {
  if @events.last() is some(last) and date < last.date { fail Refusal.out_of_order(last.date) }
}

fn Book.check_is_new(self, lot: Str) {
  if @ids.has(lot) { fail Refusal.lot_exists(lot) }
}

fn check_distinct(portions: [Portion]) {
  claim succeeds == are_distinct(portions)

  var names = Set<Text>()
  for portion in portions {
    if not names.add(portion.lot) { fail Refusal.listed_twice(portion.lot) }
  }
}

// Finds the seed for a portion, without taking it yet.
fn Book.draw(self, portion: Portion) -> Draw {
  lot = @id_of_seed(portion.lot)
  if portion.weight > @stock.held[lot] { fail Refusal.not_enough(portion.lot, @stock.held[lot]) }
  Draw { lot, weight: portion.weight }
}

// A limit that the event being recorded sets.
fn Book.limit(self, cause: Cause) -> Limit { Limit { cause, event: @events.size } }

// Adds a lot that's made of the seed in `draws`, which may be none yet.
fn Book.add_lot(edit self, take lot: Lot, take limits: List<Limit>, draws: [Draw]) -> LotId {
  require not @ids.has(lot.name)
  proved require lot.is_seed() or (draws.is_empty() and lot.latest_test is none)
  proved require if lot.latest_test is some(test) { lot.is_testable_on(test.date) }
  proved require limits.size > 0
    and limits[0].cause.precedes(@lots.size)
    and limits[0].cause.ceiling(@pedigree.ranks) <= @ladder.lowest_first.size
  claim @lots == old @lots + [old lot]
  claim result == old @lots.size and @ids.get(old lot.name) == result
  claim @pedigree.limits == old @pedigree.limits + [old limits]
  claim every name, id in old @ids { @ids.get(name) == id }

  id = @lots.size
  @pedigree.add_lot(limits)  // allow(slow-guard): It only reads the new lot's limits.
  @stock.gather(draws)
  @ids[lot.name] = id
  @lots.push(lot)
  id
}

fn Book.receive(edit self, portion: Portion, class: Str) {
  claim if succeeds { @is_received(portion.lot, class) }
  claim if succeeds {
    every date: Date { @follows(old self, date, :receive(portion, class)) }
  }

  @check_is_new(portion.lot)
  rank = @rank_named(class)
  if not @stock.has_room_for(portion.weight) { fail Refusal.too_heavy }

  id = @add_lot(Lot { name: portion.lot }, [@limit(:received_as(rank))], [])
  @stock.put_in(id, portion.weight, :received)
}

fn Book.lot_to_split(self, lot: Str, pieces: [Portion]) -> LotId {
  claim succeeds == @can_split(lot, pieces)
  claim if succeeds { @ids.get(lot) == result }

  parent = @id_of_seed(lot)
  if pieces.is_empty() { fail Refusal.no_pieces }
  check_distinct(pieces)

  var left = @stock.held[parent]
  for at, piece in pieces {
    invariant left == @stock.held[parent] - total(pieces[..at])
    invariant every done in 0..at { @is_new(pieces[done].lot) }

    @check_is_new(piece.lot)
    if piece.weight > left { fail Refusal.not_enough(lot, @stock.held[parent]) }
    left -= piece.weight
  }

  parent
}

// A piece is the same seed, so the test that was logged before the split still covers it.
fn Book.split(edit self, lot: Str, pieces: [Portion], date: Date) {
  claim succeeds == (old self).can_split(lot, pieces)
  claim if fails { identical(self, old self) }
  claim if succeeds { @is_split(lot, pieces) }
  claim if succeeds {
    every at, piece in pieces { @stock.held.get(old @lots.size + at) == piece.weight }
  }

  claim if succeeds { @follows(old self, date, :split(lot, pieces)) }

  parent = @lot_to_split(lot, pieces)
  for at, piece in pieces {
    invariant @ids.get(lot) == parent and @lots.size == old @lots.size + at
    invariant every done in 0..at { @stock.held[old @lots.size + done] == pieces[done].weight }
    invariant @is_split(lot, pieces[..at])
    invariant every name: Text {
      @grams_in(name) == (old self).grams_in(name) + gained_by_split(name, lot, pieces[..at])
    }

    invariant every name: Text {
      @test_of(name) == (old self).test_of(if names(pieces[..at], name) { lot } else { name })
    }

    invariant every name: Text {
      @first_test_day(name)
        == (old self).first_test_day(if names(pieces[..at], name) { lot } else { name })
    }

    invariant every name: Text {
      @last_inspection_day(name) == (old self).last_inspection_day(name)
    }

    invariant every name: Text {
      @split_of(name)
        == if names(pieces[..at], name) {
          Split { parent, date }
        } else {
          (old self).split_of(name)
        }
    }

    invariant every name: Text {
      @stage_of(name) == if names(pieces[..at], name) { :stored } else { (old self).stage_of(name) }
    }

    invariant @lots[..old @lots.size] == old @lots
      and @pedigree.limits[..old @lots.size] == old @pedigree.limits
    invariant every id in old @lots.size..@lots.size {
      @lots[id].name == pieces[id - old @lots.size].lot
        and @lots[id].stage is :stored
        and @pedigree.limits[id] == [@limit(:split_from(parent))]
    }

    draw = Draw { lot: parent, weight: piece.weight }
    new = Lot {
      name: piece.lot,
      latest_test: @lots[parent].latest_test,
      testable_since: @lots[parent].testable_since,
    }

    spec held = @stock.held
    new_id = @add_lot(new, [@limit(:split_from(parent))], [draw])
    @mark_as_piece(new_id, Split { parent, date })
    prove @stock.held == held.with_item_at(parent, held[parent] - piece.weight) + [piece.weight]
  }
}

fn Book.mark_as_piece(edit self, piece: LotId, split: Split) {
  proved require split.parent < piece < @lots.size
    and @lots[piece].is_seed()
    and @lots[split.parent].is_seed()
    and @lots[piece].testable_since == @lots[split.parent].testable_since
  claim every lot: LotId {
    @splits.origins.get(lot) == if lot == piece { split } else { (old @splits.origins).get(lot) }
  }

  @splits.add(piece, split)
}

// No ingredient's test says how the mixture germinates, so a blend starts with none.
fn Book.blend(edit self, lot: Str, ingredients: [Portion], date: Date) {
  claim succeeds == (old self).can_blend(lot, ingredients)
  claim if fails { identical(self, old self) }
  claim if succeeds { @is_blend(lot, ingredients) }
  claim if succeeds {
    @stock.held.last() is some(grams) and grams == total(ingredients)
  }

  claim if succeeds { @follows(old self, date, :blend(lot, ingredients)) }

  @check_is_new(lot)
  if ingredients.size < 2 { fail Refusal.too_few_ingredients }
  check_distinct(ingredients)
  draws = ingredients.map(portion => @draw(portion))
  prove draws.sum(draw => draw.weight) == total(ingredients)
  prove every id, each in @lots {
    stock.drawn_from(id, draws) == shares_of(each.name, ingredients)
  }

  mixture = Lot { name: lot, testable_since: date }
  _ = @add_lot(mixture, draws.map(draw => @limit(:ingredient(draw.lot))), draws)

  spec event = Event { date, action: :blend(lot, ingredients) }
  spec log = @events + [event]
  prove every name: Text {
    @grams_in(name) == (old self).grams_in(name) + gained_by_blend(name, lot, ingredients)
  }

  prove every name: Text { @test_of(name) == (old self).test_after(name, event) }
  prove every name: Text {
    @first_test_day(name) == (old self).first_test_day_after(name, event)
  }

  prove every name: Text { (old self).is_next_stage(name, event, @stage_of(name)) }

  proof evidence_lasts(old self, self, event)
  prove if (old self).is_shown_by(@events) { @is_shown_by(log) }
}

fn Book.discard(edit self, portion: Portion) {
  claim if succeeds {
    every date: Date { @follows(old self, date, :discard(portion)) }
  }

  @stock.take_out(@draw(portion), :discarded)
}

fn Book.log_test(edit self, lot: Str, percent: Percent, made: Date?, logged: Date) {
  claim succeeds == (old self).can_test(lot, made else logged, logged)
  claim if fails { identical(self, old self) }
  claim if succeeds { @follows(old self, logged, :germination(lot, percent, made)) }
  claim if succeeds {
    @test_of(lot) is some(kept) and (made else logged) <= kept.date
  }

  claim if succeeds {
    every sold, sale in @ledger.sales {
      if @ids.get(lot) == sale.lot and (made else logged) <= sale.date {
        (made else logged) <= @ledger.test_of(sold).date
      }
    }
  }

  id = @id_of_seed(lot)
  test = Test { date: made else logged, percent }
  if test.date > logged { fail Refusal.not_yet_tested(lot) }
  if @lots[id].testable_since is some(earliest) and test.date < earliest {
    if @is_returned_seed(id) { fail Refusal.tested_before_return(lot, earliest) }
    fail Refusal.tested_too_early(lot, earliest)
  }

  covered = @splits.covered_by(id, test.date)
  prove every each in covered { @lots[each].testable_since == @lots[id].testable_since } by {
    pieces_share_a_first_day(self, id, test.date, each)
  }

  for at, each in covered {
    invariant @lots.size == old @lots.size and every other, was in old @lots {
      @lots[other]
        == if covered[..at].has(other) {
          Lot { ..was, latest_test: made_last(was.latest_test, test) }
        } else {
          was
        }
    }

    invariant @ledger.sales == old @ledger.sales and @ledger.told == old @ledger.told
    invariant @ledger.returns == old @ledger.returns
    invariant every sold, sale in @ledger.sales {
      @ledger.test_of(sold)
        == if covered[..at].has(sale.lot) and test.date <= sale.date {
          made_last((old @ledger).test_of(sold), test)
        } else {
          (old @ledger).test_of(sold)
        }
    }

    if test.replaces(@lots[each].latest_test) { @lots[each].latest_test = test }
    @ledger.add_test(each, test)
  }
}

// Whether a lot was returned, or is a piece of one that was, however often it has been split.
fn Book.is_returned_seed(self, id: LotId) -> Bool {
  var whole = id
  while @splits.origins.get(whole) is some(split) { whole = split.parent }
  @pedigree.limits[whole][0].cause is :returned_from(_)
}

fn Book.sell(edit self, portion: Portion, buyer: Text?, date: Date) {
  claim if succeeds { @follows(old self, date, :sell(portion, buyer)) }

  draw = @draw(portion)
  verdict = @judge_test(draw.lot, date) else fail Refusal.uncertified(portion.lot)
  if verdict != :current { fail Refusal.needs_test(portion.lot, verdict) }

  test = @lots[draw.lot].latest_test else panic("a lot whose test is current has one")
  sold_as = @pedigree.ranks[draw.lot]
  sale = Sale { event: @events.size, date, buyer, lot: draw.lot, weight: draw.weight, sold_as }
  @ledger.add(sale, test)
  @stock.take_out(draw, :sold)
}

// The new lot holds the class of the one that it was sold from. That's the class on its labels,
// unless that lot has been lowered since. Nobody knows how it was stored, so it has no test.
fn Book.take_back(edit self, portion: Portion, buyer: Text?, into: Str, date: Date) {
  claim succeeds == (old self).can_take_back(portion, buyer, into)
  claim if fails { identical(self, old self) }
  claim every id, rank in old @pedigree.ranks { @pedigree.ranks[id] == rank }
  claim @pedigree.keeps_falls_of(old @pedigree)
  claim if succeeds {
    @is_returned(into, portion.lot) and @first_test_day(into) == date
  }

  claim if succeeds { @follows(old self, date, :take_back(portion, buyer, into)) }

  source = @id_of(portion.lot)
  @check_is_new(into)
  returnable = @ledger.returnable(source, buyer)
  if portion.weight > returnable {
    fail Refusal.more_than_bought(portion.lot, buyer, returnable)
  }

  if not @stock.has_room_for(portion.weight) { fail Refusal.too_heavy }

  id = @add_lot(Lot { name: into, testable_since: date }, [@limit(:returned_from(source))], [])
  @stock.put_in(id, portion.weight, :returned)
  @ledger.add_return(Return { buyer, lot: source, weight: portion.weight })

  spec event = Event { date, action: :take_back(portion, buyer, into) }
  prove is_counted(event.action, old @stock.totals, @stock.totals)
  prove every name: Text {
    @grams_in(name) == (old self).grams_in(name) + grams_gained(name, event.action)
  }

  proof evidence_lasts(old self, self, event)
  prove if (old self).is_shown_by(@events) { @is_shown_by(@events + [event]) }
}
