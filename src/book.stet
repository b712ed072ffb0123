// The record of one variety. It checks each event against what came before, and keeps every lot's
// class and weight up to date. This file has the type and `record`, which hands each kind of event
// to one of these parts.
part book/blending
part book/crops
part book/fields
part book/inspections
part book/lots
part book/recalls
part book/receipts_and_discards
part book/returns
part book/sales
part book/splitting
part book/testing

// These never run. They state the rules that the code is proved to follow.
part book/admission_rules
part book/change_rules
part book/crop_rules
part book/evidence_rules
part book/field_rules
part book/inspection_rules
part book/lineage_rules
part book/recall_rules
part book/return_rules
part book/sale_rules
part book/splitting_rules
part book/testing_rules
part book/weight_rules

import time { Date }
import ./calendar
import ./events { Action, Event, Finding, Portion, Refusal }
import ./germination { Test, Verdict, made_last }
import ./ladder { Ladder, Percent, Rank, uncertified, uncertified_name }
import ./ledger { Ledger, Return, Sale, SaleId, Standing }
import ./pedigree { Cause, EventId, Limit, LotId, Pedigree }
import ./splits { Split, Splits }
import ./stock { Draw, Stock, Totals }

pub data Lot {
  name: Text,
  stage: Stage = :stored,
  latest_test: Test? = none,     // of those that cover it, the one that was made last
  testable_since: Date? = none,  // when its seed was last harvested, blended or returned, if ever

  // Any lot has this once it's inspected, but it only serves the count in a standing crop's
  // `stage`, which a second inspection on that day mustn't add to.
  last_inspected: Date? = none,
}

pub type Stage =
  | stored                                   // It was received, split, blended or returned.
  | growing(field: Text, inspections: Size)  // A day's inspections count as one.
  | harvested
  | abandoned

pub fn Lot.is_seed(self) -> Bool { @stage is :stored | :harvested }

type Ids = Map<Text, LotId>

// A LotId is a position in `lots`, and in the lists that `pedigree` and `stock` keep.
pub type Book {
  pub readonly ladder: Ladder,
  pub readonly events: List<Event> = [],
  pub readonly lots: List<Lot> = [],
  pub readonly pedigree: Pedigree,
  pub readonly stock: Stock,
  pub readonly ledger: Ledger,
  ids: Ids = Map(),
  fields: Map<Text, Field> = Map(),
  splits: Splits,
}
  claim @pedigree.ranks.size == @lots.size and @stock.held.size == @lots.size
  claim every name, id in @ids { id < @lots.size and @lots[id].name == name }
  claim every id, lot in @lots { @ids.get(lot.name) == id }
  claim every event in @events { @is_linked(event.action) }
  claim every rank in @pedigree.ranks { rank <= @ladder.lowest_first.size }
  claim every _, field in @fields { field.is_within(@lots.size) }
  claim every piece, _ in @splits.origins { piece < @lots.size and @lots[piece].is_seed() }
  claim every sale in @ledger.sales { sale.lot < @lots.size }

  // What was logged later never happened earlier.
  claim every later, event in @events {
    every earlier in 0..later { @events[earlier].date <= event.date }
  }

  // A crop has no seed, and so no test, until it's harvested.
  claim every id, lot in @lots {
    lot.is_seed() or (@stock.held[id] == 0 and lot.latest_test is none)
  }

  // A lot's last inspection is no older than any that was logged for it.
  claim every event in @events {
    if event.action is :inspect(lot, _) {
      @last_inspection_day(lot) is some(last) and event.date <= last
    }
  }

  // An older certificate never hides a newer result, whichever was logged first.
  claim every event in @events {
    if event.action is :germination(lot, _, made) {
      @test_of(lot) is some(test) and (made else event.date) <= test.date
    }
  }

  // Nor does it hide one from a buyer, if the newer result was made by the day of their sale.
  claim every event in @events {
    if event.action is :germination(lot, _, made) {
      every id, sale in @ledger.sales {
        if @ids.get(lot) == sale.lot and (made else event.date) <= sale.date {
          (made else event.date) <= @ledger.test_of(id).date
        }
      }
    }
  }

  // No lot or sale goes by a test that's older than its seed's harvest, blend or return.
  claim every lot in @lots {
    if lot.latest_test is some(test) { lot.is_testable_on(test.date) }
  }
  claim every id, sale in @ledger.sales {
    @lots[sale.lot].is_seed() and @lots[sale.lot].is_testable_on(@ledger.test_of(id).date)
  }

  claim every piece, split in @splits.origins {
    @lots[split.parent].is_seed()
      and @lots[piece].testable_since == @lots[split.parent].testable_since
  }

  claim every event in @events {
    if event.action is :take_back(_, _, into) { @testable_since(into) == event.date }
  }

  // No buyer is ever told of a better class than they bought.
  claim every id, sale in @ledger.sales {
    @pedigree.ranks[sale.lot] <= sale.sold_as
      and (if @ledger.told[id] is :good_as(rank) { rank <= sale.sold_as })
  }

  // A new book starts this way, so every limit on a class has a logged event to show for it.
  claim every pub method {
    if (old self).is_shown_by(old @events) { @is_shown_by(@events) }
  }

pub fn Book.new(take ladder: Ladder) -> Book {
  claim result.ladder == old ladder and result.events.is_empty() and result.lots.is_empty()
  claim result.ledger.sales.is_empty() and result.ledger.returns.is_empty()
  claim result.is_shown_by(result.events)

  Book {
    ladder,
    pedigree: Pedigree.new(),
    stock: Stock.new(),
    ledger: Ledger.new(),
    splits: Splits.new(),
  }
}

// Logs an event, which can't be dated before the last one. This is the only way to change a book.
pub fn Book.record(edit self, event: Event) fails Refusal {
  claim succeeds == ((old self).is_in_order(event.date) and (old self).allows(event))
  claim if fails { identical(self, old self) }
  claim if succeeds { @events == old @events + [event] }
  claim @ladder == old @ladder

  // The weights, the tests, the crops, the fields, the sales and the returns change just as the
  // event says.
  claim if succeeds { @follows(old self, event.date, event.action) }

  // No lot gets a class back.
  claim every id, rank in old @pedigree.ranks { @pedigree.ranks[id] <= rank }

  // What lowered a lot stays on record, whatever happens to its seed or its field.
  claim @pedigree.keeps_falls_of(old @pedigree) and @pedigree.keeps_lowered_by_of(old @pedigree)

  // Only an inspection or a harvest can change the class of a lot that's already there.
  claim if event.action is not :inspect(_, _) | :harvest(_) {
    every id, rank in old @pedigree.ranks { @pedigree.ranks[id] == rank }
  }

  // A crop starts a step below its seed, or lower if that's all that its field allows.
  claim if succeeds and event.action is :plant(lot, field, seed) {
    (old @ids).get(seed.lot) is some(id)
      and @rank_held(lot) is some(rank)
      and rank == (old self).would_produce(id, field, event.date)
  }

  // An inspection or a harvest lowers its lot just as far as it has to.
  claim if succeeds and event.action is :inspect(lot, _) | :harvest(Portion { lot, .. }) {
    (old @ids).get(lot) is some(id)
      and @pedigree.ranks[id] == (old self).rank_after(id, event.action)
      and @pedigree.only_spreads_from(id, old @pedigree)
  }

  // No lot is renamed, so an id that's on record always means the same lot.
  claim every id, lot in old @lots { @lots[id].name == lot.name }

  // A notice changes no lot's class, weight or test.
  claim if event.action is :notice(_, _) {
    @lots == old @lots and identical(@pedigree, old @pedigree) and identical(@stock, old @stock)
  }

  // The claims above imply the rest, through `allows` and `follows`. The rest are kept because each
  // says what a user relies on without those two long rules, and so would catch a slip in them.

  // One visit never counts as two inspections, however often it's logged.
  claim if event.action is :inspect(lot, _) and (old self).was_inspected(lot, event.date) {
    @stage_of(lot) == (old self).stage_of(lot)
  }

  // Seed is sold only by a sale, which goes through just when its lot is fit and holds enough.
  claim if event.action is not :sell(_, _) { @stock.totals.sold == old @stock.totals.sold }
  claim if event.action is :sell(portion, _) {
    succeeds == ((old self).is_in_order(event.date) and (old self).can_supply(portion, event.date))
  }

  // Nothing changes a sale's record, such as its lot or the class that it went out as.
  claim (old @ledger.sales).is_prefix_of(@ledger.sales)

  // No seed goes out that would have to be recalled at once.
  claim if succeeds and event.action is :sell(_, _) { not @needs_recall(old @ledger.sales.size) }

  // A notice leaves its buyer nothing to hear of that lot.
  claim if succeeds and event.action is :notice(lot, buyer) {
    every id in 0..@ledger.sales.size { not @is_due_notice(id, lot, buyer) }
  }

  // Splitting and blending conserve weight.
  claim if event.action is :split(_, _) | :blend(_, _) {
    @stock.held.sum() == old @stock.held.sum() and @stock.totals == old @stock.totals
  }

  claim if succeeds and event.action is :blend(_, ingredients) {
    @stock.held.last() is some(grams) and grams == ingredients.sum(portion => portion.weight)
  }

  claim if succeeds and event.action is :split(_, pieces) {
    every at, piece in pieces { @stock.held.get(old @lots.size + at) == piece.weight }
  }

  @check_date(event.date)

  // Each of these makes all of its checks before it changes anything.
  match event.action {
    :receive(portion, class) => @receive(portion, class)
    :split(lot, pieces) => @split(lot, pieces, event.date)
    :blend(lot, ingredients) => @blend(lot, ingredients, event.date)
    :discard(portion) => @discard(portion)
    :open_field(field, clear_since) => @open_field(field, clear_since, event.date)
    :other_crop(field) => @log_other_crop(field, event.date)
    :plant(lot, field, seed) => @plant(lot, field, seed, event.date)
    :inspect(lot, finding) => @inspect(lot, finding, event.date)
    :harvest(portion) => @harvest(portion, event.date)
    :abandon(lot) => @abandon(lot, event.date)
    :germination(lot, percent, made) => @log_test(lot, percent, made, event.date)
    :sell(portion, buyer) => @sell(portion, buyer, event.date)
    :notice(lot, buyer) => @log_notice(lot, buyer)
    :take_back(portion, buyer, into) => @take_back(portion, buyer, into, event.date)
  }

  spec done = self
  @events.push(event)
  proof logging_changes_nothing_else(old self, done, self, event)
}

fn Book.rank_named(self, class: Str) -> Rank {
  @ladder.rank_of(class) else fail Refusal.unknown_class(class)
}

// A book can't look back, so it takes no event and answers no question for an earlier day.
pub fn Book.check_date(self, date: Date) fails Refusal {
  if @events.last() is some(last) and date < last.date { fail Refusal.out_of_order(last.date) }
}

// A limit that the event being recorded sets.
fn Book.limit(self, cause: Cause) -> Limit { Limit { cause, event: @events.size } }
