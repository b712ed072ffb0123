// Compares a Book with the model, on generated runs of events. The tests come first, and then the
// checks that they're made of.
import random
import time { Date }
import ../book { Book }
import ../downgrades
import ../events { Portion }
import ../journal
import ../lists
import ../reports
import ../samples { day, part, usual_classes }
import ./generators {
  any_classes, run_farm, run_late_findings, run_sales, run_seasons, run_stored_seed,
}
import ./journal_writer { journal_text }
import ./model { Line, Model, Ranks, latest_test, test_by }

test "a book agrees with a model that rereads its events" (seed: Int) {
  var rng = random.new(seed)
  _ = run_seasons(
    edit rng,
    usual_classes(),
    trial => trial.model.check_book(trial.book, trial.today),
  )
}

test "a book agrees with the model on any ladder" (seed: Int) {
  var rng = random.new(seed)
  classes = any_classes(edit rng)
  _ = run_seasons(edit rng, classes, trial => trial.model.check_book(trial.book, trial.today))
}

test "a book agrees with the model on how far late findings reach" (seed: Int) {
  var rng = random.new(seed)
  run_late_findings(edit rng, trial => {
    trial.model.check_lots(trial.book, trial.ranks())
    trial.model.check_downgrades(trial.book, trial.ranks())
  })
}

test "a book agrees with the model on late tests, sales, notices and returns" (seed: Int) {
  set_time_limit(120s)
  var rng = random.new(seed)
  classes = if rng.below(2) == 0 { usual_classes() } else { any_classes(edit rng) }
  run_sales(edit rng, classes, trial => {
    trial.model.check_lots(trial.book, trial.ranks())
    trial.model.check_sales(trial.book)
    trial.model.check_recalls(trial.book, trial.ranks())
  })
}

test "a book agrees with the model on each downgrade of stored seed" (seed: Int) {
  var rng = random.new(seed)
  classes = any_classes(edit rng)
  run_stored_seed(edit rng, classes, trial => {
    trial.model.check_lots(trial.book, trial.ranks())
    expect downgrade_lines(trial.book) == trial.model.downgrades_in_store(trial.history)
  })
}

test "an inherited downgrade names what first brought its ancestor down to its class" (seed: Int) {
  var rng = random.new(seed)
  run_farm(edit rng, trial => {
    trial.model.check_downgrades(trial.book, trial.ranks())
    for lot, cause in inherited_causes(trial.book) {
      expect cause == trial.model.inherited_cause(lot, trial.history)
    }
  })
}

test "an event that lowers neither a lot nor its seed doesn't change what it blames" (seed: Int) {
  var rng = random.new(seed)
  var before = Map<Text, (Text, Int)>()
  run_farm(edit rng, trial => {
    was = trial.history[trial.model.log.size - 1]
    causes = inherited_causes(trial.book)
    for lot, _ in was {
      if trial.model.with_ancestors(lot, trial.history)
          .all(each => trial.ranks()[each] == was[each]) {
        expect causes.get(lot) == before.get(lot)
      }
    }

    before = causes
  })
}

test "no report offers a lot without showing its test on record" (seed: Int) {
  var rng = random.new(seed)
  _ = run_seasons(edit rng, usual_classes(), trial => {
    (model, book, on) = (trial.model, trial.book, trial.today)
    model.check_last_tests(reports.saleable(book, on))
    model.check_last_tests(reports.retest(book, on))
    model.check_last_tests(reports.plantable(book, on, none))
    if model.is_free("F2") { model.check_last_tests(reports.plantable(book, on, "F2")) }
  })
}

test "a written journal reads back, and agrees with the model on any day" (seed: Int) {
  var rng = random.new(seed)
  classes = any_classes(edit rng)
  model = run_seasons(edit rng, classes, _ => {})
  written = journal.parse(journal_text(model))
  expect written.ladder.lowest_first == classes.reversed()
  expect written.entries.map(entry => entry.event) == model.log

  // The days are near an event's, and after the fields were opened.
  for _ in 0..5 {
    near = model.log[4 + rng.below(model.log.size - 4)].date
    on = near.plus_days(rng.between(-1, 1)) else panic("a near date")
    so_far = Model { classes, log: model.log.filter(event => event.date <= on) }
    so_far.check_book(written.book_on(on), on)
  }
}

fn Model.check_book(self, book: Book, on: Date) {
  ranks = @ranks()
  @check_lots(book, ranks)
  @check_sales(book)
  @check_recalls(book, ranks)
  @check_lists(book, ranks, on)
  @check_downgrades(book, ranks)
}

fn Model.check_lots(self, book: Book, ranks: Ranks) {
  expect book.lots.map(lot => lot.name) == ranks.keys()
  for id, lot in book.lots {
    expect book.class_name(id) == @class_name(ranks[lot.name])
    expect book.stock.held[id] == @grams(lot.name)
    expect lot.latest_test.map(test => (test.date, Int(test.percent)))
      == latest_test(@log, lot.name)
  }

  expect book.stock.totals.returned
    == @log.sum(event => if event.action is :take_back(back, _, _) { Int(back.weight) } else { 0 })
}

fn Model.check_sales(self, book: Book) {
  var id = 0
  for at, event in @log {
    :sell(portion, buyer) = event.action else continue
    sale = book.ledger.sales[id]
    expect sale.event == at and sale.date == event.date and sale.buyer == buyer
    expect part(book.lots[sale.lot].name, sale.weight) == portion
    expect sale.sold_as == @before(at).ranks()[portion.lot]

    test = book.ledger.test_of(id)
    expect (test.date, Int(test.percent)) == test_by(@log, portion.lot, event.date)
    id += 1
  }

  expect book.ledger.sales.size == id
}

fn Model.check_recalls(self, book: Book, ranks: Ranks) {
  found = lists.recalls(book)
  var count = 0
  for at, event in @log {
    :sell(portion, _) = event.action else continue
    standing = @standing(at, ranks)
    told = @last_told(at)
    if standing == told { continue }

    rank = ranks[portion.lot]
    (made, percent) = test_by(@log, portion.lot, event.date)
    expect book.ledger.sales[found[count].sale].event == at
    expect match found[count].remedy {
      :withdraw(:uncertified) => rank == 0
      :withdraw(:too_low(test)) =>
        percent < @class(rank).min_germination and test.date == made and test.percent == percent
      :withdraw(:expired(on)) => standing == 0
        and percent >= @class(rank).min_germination
        and on == made.plus_months(@class(rank).test_months)
      :release(class) => class == standing > 0 and told == 0
      :relabel(class) => class == standing > 0 and told > 0
    }

    count += 1
  }

  expect found.size == count
}

fn Model.check_lists(self, book: Book, ranks: Ranks, on: Date) {
  lots = ranks.keys().filter(lot => @grams(lot) > 0)
  expect lists.for_sale(book, on).map(id => book.lots[id].name)
    == lots.filter(lot => @is_fit(lot, ranks[lot], on))
  expect lists.needing_tests(book, on).map(id => book.lots[id].name)
    == lots.filter(lot => ranks[lot] > 0 and not @is_fit(lot, ranks[lot], on))

  fields: List<Str?> = [none, "F0", "F1", "F2"]
  for field in fields {
    var allowed = @classes.size
    if field is some(name) {
      if not @is_free(name) {
        expect lists.plantable(book, on, name) fails :field_in_use(_, _)
        continue
      }

      allowed = @field_allows(@log.size, name, on, ranks)
    }

    expect lists.plantable(book, on, field)
        .map(each => (book.lots[each.seed].name, Int(each.produces)))
      == lots.map(lot => (lot, min(ranks[lot] - 1, allowed))).filter(((_, class)) => class > 0)
  }
}

fn Model.check_downgrades(self, book: Book, ranks: Ranks) {
  found = downgrades.all(book.pedigree)
  lucky = @ranks(is_lucky: true)

  // A lot that lost a class by a field or a finding has a downgrade that ends at the class it
  // holds, and any other has none but a blend's.
  for id, lot in book.lots {
    losses = found.filter(each => each.lot == id and each.limit.cause is not :ingredient(_))
    if ranks[lot.name] < lucky[lot.name] {
      expect losses.map(each => each.to).min() == ranks[lot.name]
    } else {
      expect losses.is_empty()
    }
  }

  // A blend lists each ingredient that's below its best one.
  for at, event in @log {
    :blend(_, parts) = event.action else continue
    best = parts.map(each => ranks[each.lot]).max() else panic("an ingredient")
    expect found.filter(each => each.limit.event == at).map(each => (Int(each.from), Int(each.to)))
      == parts.map(each => (best, ranks[each.lot])).filter(((from, to)) => to < from)
  }

  for downgrade in found {
    lot = book.lots[downgrade.found_in].name
    expect downgrade.to < downgrade.from

    // An inherited downgrade names the event that set the ancestor's class, and not a milder one.
    if downgrade.found_in != downgrade.lot {
      expect found.any(
        own => own.lot == downgrade.found_in
          and own.limit == downgrade.limit
          and own.to == ranks[lot]
      )
    }

    expect match (downgrade.limit.cause, @log[downgrade.limit.event].action) {
      (:ingredient(_), :blend(name, _)) | (:inspection(_), :inspect(name, _)) => name == lot
      (:few_inspections(_), :harvest(portion)) => portion.lot == lot
      (:other_crop(_), :other_crop(field) | :open_field(field, _)) => @field_of(lot) == field
      (:earlier_crop(_, _), :harvest(Portion { lot: name, .. }) | :abandon(name)) =>
        @field_of(name) == @field_of(lot)
      else => false
    }
  }
}

// Each row of a report shows the test on record for its lot, under LAST TEST.
fn Model.check_last_tests(self, report: Str) {
  lines = report.lines()
  if lines.size == 1 { return }  // It says that there's nothing to list.

  expect lines[0].contains("LAST TEST")
  column = lines[0].cut_text("LAST TEST").0.size
  for row in lines[1..] {
    shown = row[column..].cut_text("  ").0
    expect shown
      == (latest_test(@log, row.cut(' ').0).map(((made, percent)) => "{percent}% on {made}")
        else "-")
  }
}

fn downgrade_lines(book: Book) -> List<Line> {
  downgrades.all(book.pedigree).map(each => Line {
    lot: book.lots[each.lot].name,
    from: each.from,
    to: each.to,
    found_in: book.lots[each.found_in].name,
    event: each.limit.event,
  })
}

// For each lot that has an inherited downgrade, the ancestor and the event that it names.
fn inherited_causes(book: Book) -> Map<Text, (Text, Int)> {
  Map.of(
    downgrades.all(book.pedigree).filter(each => each.found_in != each.lot),
    each => (book.lots[each.lot].name, (book.lots[each.found_in].name, Int(each.limit.event))),
  )
}
