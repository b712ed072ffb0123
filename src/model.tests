// Compares a Book with a slow model, which keeps nothing but the events and works out every answer
// from them again. The model calls none of the library's code.
import random
import time { Date }
import ./book { Book }
import ./downgrades
import ./events { Action, Event, Finding, Portion }
import ./journal
import ./ladder { Class, Ladder }
import ./lists
import ./reports
import ./samples { day, part, run_late_findings, usual_classes }

// The classes are highest first, as the seed manager gives them.
data Model { classes: List<Class>, log: List<Event> = [] }

type Ranks = Map<Text, Int>

fn Model.class(self, rank: Int) -> Class { @classes[@classes.size - rank] }

fn Model.class_name(self, rank: Int) -> Text {
  if rank == 0 { "uncertified" } else { @class(rank).name }
}

fn Model.rank_named(self, class: Str) -> Int {
  for rank in 0..=@classes.size {
    if @class_name(rank) == class { return rank }
  }

  panic("a class")
}

// A crop climbs from the lowest class, and stops below the first whose rule it doesn't meet.
fn Model.climb(self, meets_rule: fn(Int) -> Bool) -> Int {
  for rank in 1..=@classes.size {
    if not meets_rule(rank) { return rank - 1 }
  }

  @classes.size
}

fn months_between(from: Date, to: Date) -> Int {
  is_short = to.day < from.day and to.day < time.days_in_month(to.year, to.month)
  (to.year - from.year) * 12 + to.month - from.month - (if is_short { 1 } else { 0 })
}

fn weight_of(lot: Str, portions: [Portion]) -> Int {
  portions.sum(portion => if portion.lot == lot { portion.weight } else { 0 })
}

fn Model.grams(self, lot: Str) -> Int {
  @log.sum(event => match event.action {
    :receive(portion, _) | :harvest(portion) => weight_of(lot, [portion])
    :sell(portion, _) | :discard(portion) | :plant(_, _, portion) => -weight_of(lot, [portion])
    :take_back(portion, _, into) if into == lot => portion.weight
    :split(from, pieces) => if from == lot {
      -pieces.sum(piece => Int(piece.weight))
    } else {
      weight_of(lot, pieces)
    }
    :blend(into, parts) => if into == lot {
      parts.sum(each => Int(each.weight))
    } else {
      -weight_of(lot, parts)
    }
    else => 0
  })
}

// Every lot's rank, oldest first. With `is_lucky`, no field or inspection ever lowers a lot.
fn Model.ranks(self, is_lucky: Bool = false) -> Ranks {
  var ranks = Ranks()
  for at, event in @log {
    for (lot, best) in @new_lots(event.action, ranks) {
      var allowed = @inspections_allow(lot)
      if event.action is :plant(_, field, _) {
        allowed = min(allowed, @field_allows(at, field, event.date, ranks))
      }

      ranks[lot] = if is_lucky { best } else { min(best, allowed) }
    }
  }

  ranks
}

// The lots that an action makes, each with the rank that its origin allows.
fn Model.new_lots(self, action: Action, ranks: Ranks) -> List<(Text, Int)> {
  match action {
    :receive(portion, class) => [(portion.lot, @rank_named(class))]
    :split(from, pieces) => pieces.map(piece => (piece.lot, ranks[from]))
    :blend(lot, parts) => [
      (lot, parts.map(each => ranks[each.lot]).min() else panic("an ingredient")),
    ]
    :take_back(portion, _, into) => [(into, ranks[portion.lot])]
    :plant(lot, _, seed) => [(lot, max(ranks[seed.lot] - 1, 0))]
    else => []
  }
}

// The best class for a planting that follows the first `count` events.
fn Model.field_allows(self, count: Int, field: Str, planted: Date, ranks: Ranks) -> Int {
  var past = List<(Date, Int)>()
  for event in @log[..count] {
    match event.action {
      :open_field(name, since) if name == field => past.push((since, 0))
      :other_crop(name) if name == field => past.push((event.date, 0))
      :harvest(Portion { lot, .. }) | :abandon(lot) if @field_of(lot) == field =>
        past.push((event.date, ranks[lot]))
      else => {}
    }
  }

  @climb(
    class => past.all(
      ((date, held)) => held >= class
        or months_between(date, planted) >= 12 * @class(class).rest_years
    )
  )
}

fn Model.field_of(self, lot: Str) -> Text? {
  for event in @log {
    if event.action is :plant(crop, field, _) and crop == lot { return field }
  }

  none
}

fn Model.inspections_allow(self, lot: Str) -> Int {
  var best = @classes.size, days = Set<Date>()
  for event in @log {
    if event.action is :inspect(name, finding) and name == lot {
      days.add(event.date)
      if finding is :failed { best = 0 }
      if finding is :no_better_than(class) { best = min(best, @rank_named(class)) }
    }

    if event.action is :harvest(portion) and portion.lot == lot {
      best = min(best, @climb(class => days.size >= @class(class).inspections))
    }
  }

  best
}

// Whether the test at this position in the log covers a lot.
fn covers(log: [Event], test_at: Int, lot: Str) -> Bool {
  :germination(tested, _, made) = log[test_at].action else return false
  if tested == lot { return true }

  for at, event in log {
    if event.action is :split(from, pieces) and weight_of(lot, pieces) > 0 {
      is_in_time = test_at < at or (made else log[test_at].date) < event.date
      return is_in_time and covers(log, test_at, from)
    }
  }

  false
}

// The day made and the result of each test that covers a lot, in the order that they were logged.
fn tests_of(log: [Event], lot: Str) -> List<(Date, Int)> {
  var tests = List<(Date, Int)>()
  for at, event in log {
    if event.action is :germination(_, percent, made) and covers(log, at, lot) {
      tests.push((made else event.date, percent))
    }
  }

  tests
}

fn latest_test(log: [Event], lot: Str) -> (Date, Int)? {
  tests_of(log, lot).sorted_by(((made, _)) => made).last()
}

// The test that a sale of a lot on this day is judged by.
fn test_by(log: [Event], lot: Str, sold: Date) -> (Date, Int) {
  in_time = tests_of(log, lot).filter(((made, _)) => made <= sold)
  in_time.sorted_by(((made, _)) => made).last() else panic("nothing is sold untested")
}

// Whether a lot's seed had been harvested, blended or returned by this day, or else was received.
fn Model.existed_on(self, lot: Str, date: Date) -> Bool {
  @log.any(event => match event.action {
    :receive(portion, _) => portion.lot == lot
    :harvest(Portion { lot: name, .. }) | :blend(name, _) | :take_back(_, _, name) =>
      name == lot and event.date <= date
    :split(from, pieces) => weight_of(lot, pieces) > 0 and @existed_on(from, date)
    else => false
  })
}

fn Model.is_fit(self, lot: Str, class: Int, on: Date) -> Bool {
  (date, percent) = latest_test(@log, lot) else return false
  class > 0
    and percent >= @class(class).min_germination
    and months_between(date, on) < @class(class).test_months
}

// The model as it was just before this event.
fn Model.before(self, at: Int) -> Model { Model { classes: @classes, log: copy @log[..at] } }

// The rank that the sale at this position in the log stands as, or 0 if it's withdrawn.
fn Model.standing(self, at: Int, ranks: Ranks) -> Int {
  :sell(portion, _) = @log[at].action else panic("a sale")
  rank = ranks[portion.lot]
  (made, percent) = test_by(@log, portion.lot, @log[at].date)
  is_good = rank > 0
    and percent >= @class(rank).min_germination
    and months_between(made, @log[at].date) < @class(rank).test_months
  if is_good { rank } else { 0 }
}

// A notice of a sale that isn't listed tells its buyer what they already knew.
fn Model.last_told(self, at: Int) -> Int {
  :sell(portion, buyer) = @log[at].action else panic("a sale")
  if @log[at..].find_last_where(event => event.action == :notice(portion.lot, buyer))
      is some(later) {
    then = @before(at + later)
    return then.standing(at, then.ranks())
  }

  @before(at).ranks()[portion.lot]
}

fn Model.has_listed_sale(self, lot: Str, buyer: Text?) -> Bool {
  for at, event in @log {
    :sell(portion, sold_to) = event.action else continue
    if portion.lot != lot or sold_to != buyer { continue }
    if @standing(at, @ranks()) != @last_told(at) { return true }
  }

  false
}

// What a buyer has bought of this very lot, and hasn't returned.
fn Model.still_out(self, lot: Str, buyer: Text?) -> Int {
  @log.sum(event => match event.action {
    :sell(portion, sold_to) if sold_to == buyer => weight_of(lot, [portion])
    :take_back(portion, from, _) if from == buyer => -weight_of(lot, [portion])
    else => 0
  })
}

fn Model.is_growing(self, lot: Str) -> Bool {
  @field_of(lot) is not none
    and not @is_harvested(lot)
    and not @log.any(event => event.action == :abandon(lot))
}

fn Model.is_harvested(self, lot: Str) -> Bool {
  @log.any(event => event.action is :harvest(portion) and portion.lot == lot)
}

fn Model.is_free(self, field: Str) -> Bool {
  not @log.any(event => event.action is :plant(lot, name, _) and name == field and @is_growing(lot))
}

// The steps only name lots, fields and classes that exist, and give new lots new names.
fn Model.is_allowed(self, event: Event) -> Bool {
  match event.action {
    :receive(_, _) | :open_field(_, _) => true
    :split(lot, pieces) => pieces.sum(piece => Int(piece.weight)) <= @grams(lot)
    :blend(_, parts) =>
      parts[0].lot != parts[1].lot and parts.all(each => each.weight <= @grams(each.lot))
    :discard(portion) => portion.weight <= @grams(portion.lot)
    :sell(portion, _) => portion.weight <= @grams(portion.lot)
      and @is_fit(portion.lot, @ranks()[portion.lot], event.date)
    :notice(lot, buyer) => @has_listed_sale(lot, buyer)
    :take_back(portion, buyer, _) => portion.weight <= @still_out(portion.lot, buyer)
    :other_crop(field) => @is_free(field)
    :plant(_, field, seed) => @is_free(field) and seed.weight <= @grams(seed.lot)
    :inspect(lot, _) => @ranks().has(lot)  // Its planting may have been refused.
    :harvest(Portion { lot, .. }) | :abandon(lot) => @is_growing(lot)
    :germination(lot, _, made) =>
      (made else event.date) <= event.date and @existed_on(lot, made else event.date)
  }
}

fn any_buyer(edit rng: random.Rng) -> Text? {
  buyers: List<Text?> = [none, "Coop", "coop"]
  buyers[rng.below(buyers.size)]
}

// Makes up the next events. Most plantings come with their inspections and harvest, so that a run
// gets several generations deep.
fn next_actions(edit rng: random.Rng, model: Model, lots: [Text], today: Date) -> List<Action> {
  lot = lots[lots.size - 1 - rng.below(min(lots.size, 4))]
  other = lots[rng.below(lots.size)]
  new = "L{lots.size}"
  field = "F{rng.below(3)}"
  class = model.class_name(rng.below(model.classes.size + 1))
  weight = 1 + rng.below(40)

  match rng.below(19) {
    0 => [:receive(part(new, 100), class)]
    1 => [:split(lot, [part(new, weight), part("{new}b", 1 + rng.below(40))])]
    2 | 3 => [:blend(new, [part(lot, weight), part(other, 1 + rng.below(40))])]
    4 => [:discard(part(lot, weight))]
    5 => [:sell(part(other, weight), any_buyer(edit rng))]
    6 => [:germination(lot, 99, none), :split(lot, [part(new, weight)]), :sell(part(new, 1), none)]
    7 => [:germination(other, [69, 70, 80, 84, 85, 99][rng.below(6)], none)]
    8 => [:other_crop(field)]
    9 => [
      :inspect(other, if weight < 10 { :failed } else { :no_better_than(class) }),
      :notice(other, any_buyer(edit rng)),
    ]
    10 => [Action.plant(new, field, part(other, 1))]
      + List.filled(rng.below(2), Action.inspect(new, :passed))
    11 => lots.map(each => if weight < 10 {
      Action.abandon(each)
    } else {
      :harvest(part(each, 100))
    })
    12 | 13 => List.filled_by(3, _ => {
      near = if rng.below(3) == 0 { today } else { model.log[rng.below(model.log.size)].date }
      made = near.plus_days(rng.between(-1, 1)) else panic("a near date")
      Action.germination(lot, 60 + rng.below(41), made)
    })
    14 => [
      :germination(other, 100, none),
      :sell(part(other, weight), "Coop"),
      :take_back(part(other, 1 + rng.below(weight + 1)), "Coop", new),
    ]
    else => [Action.plant(new, field, part(other, 1))]
      + List.filled(2 + rng.below(3), Action.inspect(new, :passed))
      + [Action.harvest(part(new, 100))]
  }
}

fn Model.check_book(self, book: Book, on: Date) {
  ranks = @ranks()
  @check_lots(book, ranks)
  @check_sales(book)
  @check_recalls(book, ranks)
  @check_lists(book, ranks, on)
  @check_downgrades(book, ranks)
}

fn Model.check_lots(self, book: Book, ranks: Ranks) {
  expect book.lots.map(lot => lot.name) == ranks.keys()
  for id, lot in book.lots {
    expect book.class_name(id) == @class_name(ranks[lot.name])
    expect book.stock.held[id] == @grams(lot.name)
    expect lot.latest_test.map(test => (test.date, Int(test.percent)))
      == latest_test(@log, lot.name)
  }

  expect book.stock.totals.returned
    == @log.sum(event => if event.action is :take_back(back, _, _) { Int(back.weight) } else { 0 })
}

fn Model.check_sales(self, book: Book) {
  var id = 0
  for at, event in @log {
    :sell(portion, buyer) = event.action else continue
    sale = book.ledger.sales[id]
    expect sale.event == at and sale.date == event.date and sale.buyer == buyer
    expect part(book.lots[sale.lot].name, sale.weight) == portion
    expect sale.sold_as == @before(at).ranks()[portion.lot]

    test = book.ledger.test_of(id)
    expect (test.date, Int(test.percent)) == test_by(@log, portion.lot, event.date)
    id += 1
  }

  expect book.ledger.sales.size == id
}

fn Model.check_recalls(self, book: Book, ranks: Ranks) {
  found = lists.recalls(book)
  var count = 0
  for at, event in @log {
    :sell(portion, _) = event.action else continue
    standing = @standing(at, ranks)
    told = @last_told(at)
    if standing == told { continue }

    rank = ranks[portion.lot]
    (made, percent) = test_by(@log, portion.lot, event.date)
    expect book.ledger.sales[found[count].sale].event == at
    expect match found[count].remedy {
      :withdraw(:uncertified) => rank == 0
      :withdraw(:too_low(test)) =>
        percent < @class(rank).min_germination and test.date == made and test.percent == percent
      :withdraw(:expired(on)) => standing == 0
        and percent >= @class(rank).min_germination
        and on == made.plus_months(@class(rank).test_months)
      :release(class) => class == standing > 0 and told == 0
      :relabel(class) => class == standing > 0 and told > 0
    }

    count += 1
  }

  expect found.size == count
}

fn Model.check_lists(self, book: Book, ranks: Ranks, on: Date) {
  lots = ranks.keys().filter(lot => @grams(lot) > 0)
  expect lists.for_sale(book, on).map(id => book.lots[id].name)
    == lots.filter(lot => @is_fit(lot, ranks[lot], on))
  expect lists.needing_tests(book, on).map(id => book.lots[id].name)
    == lots.filter(lot => ranks[lot] > 0 and not @is_fit(lot, ranks[lot], on))

  fields: List<Str?> = [none, "F0", "F1", "F2"]
  for field in fields {
    var allowed = @classes.size
    if field is some(name) {
      if not @is_free(name) {
        expect lists.plantable(book, on, name) fails :field_in_use(_, _)
        continue
      }

      allowed = @field_allows(@log.size, name, on, ranks)
    }

    expect lists.plantable(book, on, field)
        .map(each => (book.lots[each.seed].name, Int(each.produces)))
      == lots.map(lot => (lot, min(ranks[lot] - 1, allowed))).filter(((_, class)) => class > 0)
  }
}

fn Model.check_downgrades(self, book: Book, ranks: Ranks) {
  found = downgrades.all(book.pedigree)
  lucky = @ranks(is_lucky: true)

  // A lot that lost a class by a field or a finding has a downgrade that ends at the class it
  // holds, and any other has none but a blend's.
  for id, lot in book.lots {
    losses = found.filter(each => each.lot == id and each.limit.cause is not :ingredient(_))
    if ranks[lot.name] < lucky[lot.name] {
      expect losses.map(each => each.to).min() == ranks[lot.name]
    } else {
      expect losses.is_empty()
    }
  }

  // A blend lists each ingredient that's below its best one.
  for at, event in @log {
    :blend(_, parts) = event.action else continue
    best = parts.map(each => ranks[each.lot]).max() else panic("an ingredient")
    expect found.filter(each => each.limit.event == at).map(each => (Int(each.from), Int(each.to)))
      == parts.map(each => (best, ranks[each.lot])).filter(((from, to)) => to < from)
  }

  for downgrade in found {
    lot = book.lots[downgrade.found_in].name
    expect downgrade.to < downgrade.from

    // An inherited downgrade names the event that set the ancestor's class, and not a milder one.
    if downgrade.found_in != downgrade.lot {
      expect found.any(
        own => own.lot == downgrade.found_in
          and own.limit == downgrade.limit
          and own.to == ranks[lot]
      )
    }

    expect match (downgrade.limit.cause, @log[downgrade.limit.event].action) {
      (:ingredient(_), :blend(name, _)) | (:inspection(_), :inspect(name, _)) => name == lot
      (:few_inspections(_), :harvest(portion)) => portion.lot == lot
      (:other_crop(_), :other_crop(field) | :open_field(field, _)) => @field_of(lot) == field
      (:earlier_crop(_, _), :harvest(Portion { lot: name, .. }) | :abandon(name)) =>
        @field_of(name) == @field_of(lot)
      else => false
    }
  }
}

// Logs 40 steps in a book and a model, and calls `check` after each event that they take.
fn run_seasons(edit rng: random.Rng, classes: List<Class>, check: fn(Model, Book, Date)) -> Model {
  var book = Book.new(Ladder.new(classes)), model = Model { classes }
  var date = day("2020-01-31")
  for action in [
    Action.open_field("F0", date),
    :open_field("F1", day("2019-08-31")),
    :open_field("F2", day("2010-01-01")),
    :receive(part("L0", 500), classes[0].name),
  ] {
    book.record(Event { date, action })
    model.log.push(Event { date, action })
  }

  date = day("2022-08-31")
  for _ in 0..40 {
    date = date.plus_days([0, 1, 91, 182, 365][rng.below(5)]) else panic("a near date")
    for action in next_actions(edit rng, model, book.lots.map(lot => lot.name), date) {
      if action is :inspect(_, _) and rng.below(3) > 0 {
        date = date.plus_days(1) else panic("a near date")
      }

      event = Event { date, action }
      if not model.is_allowed(event) {
        expect book.record(event) fails _
        continue
      }

      book.record(event)
      model.log.push(event)
      check(model, book, date)
    }
  }

  check(model, book, date)
  model
}

// No rule has to get stricter toward the top.
fn any_classes(edit rng: random.Rng) -> List<Class> {
  List.filled_by(1 + rng.below(6), at => Class {
    name: "C{at}",
    rest_years: rng.below(4),
    inspections: [0, 0, 1, 1, 2, 2, 3][rng.below(7)],
    min_germination: [0, 70, 80, 85, 100][rng.below(5)],
    test_months: [1, 6, 9, 12, 24][rng.below(5)],
  })
}

test "a book agrees with a model that rereads its events" (seed: Int) {
  var rng = random.new(seed)
  _ = run_seasons(edit rng, usual_classes(), (model, book, on) => model.check_book(book, on))
}

test "a book agrees with the model on any ladder" (seed: Int) {
  var rng = random.new(seed)
  classes = any_classes(edit rng)
  _ = run_seasons(edit rng, classes, (model, book, on) => model.check_book(book, on))
}

test "a book agrees with the model on how far late findings reach" (seed: Int) {
  var rng = random.new(seed)
  run_late_findings(edit rng, book => {
    model = Model { classes: book.ladder.lowest_first.reversed(), log: book.events }
    model.check_lots(book, model.ranks())
    model.check_downgrades(book, model.ranks())
  })
}

// Makes up an event in a store where seed is bagged and sold while the lab works. Many are about a
// recent sale, so that its standing changes several times.
fn next_in_store(edit rng: random.Rng, model: Model, lots: [Text], today: Date) -> Action {
  new = "L{lots.size}"
  if lots.size < 2 { return :receive(part(new, 1000), model.classes[0].name) }

  lot = lots[rng.below(lots.size)]
  third = 1 + model.grams(lot) / 3
  sale = Action.sell(part(lot, 1 + rng.below(3)), any_buyer(edit rng))
  sales = model.log.filter(event => event.action is :sell(_, _))
  recent = rng.choice(sales.last_items(3)) else Event { date: today, action: sale }
  :sell(sold, buyer) = recent.action else panic("a sale")

  near = if rng.below(2) == 0 { recent.date } else { model.log[rng.below(model.log.size)].date }
  made = near.plus_days(rng.between(-1, 1)) else panic("a near date")
  percent = [60, 80, 84, 85, 99, 100][rng.below(6)]
  match rng.below(26) {
    0 => :split(lot, [part(new, third)])
    1 => :split(lot, [part(new, third), part("{new}b", third)])
    2 => :blend(new, [part(lot, third), part(lots[rng.below(2)], third)])
    3 => :inspect(sold.lot, :no_better_than(model.class_name(max(model.ranks()[sold.lot] - 1, 0))))
    4 | 5 => :germination(lot, 100, none)
    6..=8 => :germination(lot, percent, made)
    9..=12 => :germination(sold.lot, percent, made)
    13..=16 => :notice(sold.lot, buyer)
    17 => :notice(lot, any_buyer(edit rng))
    18 => :take_back(sold, any_buyer(edit rng), new)
    19 => :take_back(
      part(sold.lot, max(model.still_out(sold.lot, buyer) + rng.below(2), 1)),
      buyer,
      new,
    )
    else => sale
  }
}

test "a book agrees with the model on late tests, sales, notices and returns" (seed: Int) {
  set_time_limit(120s)
  var rng = random.new(seed)
  classes = if rng.below(2) == 0 { usual_classes() } else { any_classes(edit rng) }
  var book = Book.new(Ladder.new(classes)), model = Model { classes }
  var date = day("2020-01-31")
  for _ in 0..150 {
    date = date.plus_days([0, 0, 0, 1, 1, 91][rng.below(6)]) else panic("a near date")
    action = next_in_store(edit rng, model, book.lots.map(lot => lot.name), date)
    event = Event { date, action }
    if not model.is_allowed(event) {
      expect book.record(event) fails _
      continue
    }

    book.record(event)
    model.log.push(event)
    model.check_lots(book, model.ranks())
    model.check_sales(book)
    model.check_recalls(book, model.ranks())
  }
}

// A downgrade, with the position of its event in the log.
data Line { lot: Text, from: Int, to: Int, found_in: Text, event: Int }

// A lot's own findings that allow less than its origin does, and then those that lowered it before
// its origin fell as far. `history` has the ranks before each event, and last the ranks now.
fn Model.findings(self, lot: Str, made_by: Action, history: [Ranks]) -> List<Line> {
  var below = List<Line>(), overtaken = List<Line>()
  from = @origin_allows(lot, made_by, history[@log.size])
  for at, event in @log {
    :inspect(name, :no_better_than(class)) = event.action else continue
    if name != lot { continue }

    line = Line { lot, from, to: @rank_named(class), found_in: lot, event: at }
    if line.to < from {
      below.push(line)
    } else if line.to < history[at][lot] {
      overtaken.push(Line { ..line, from: @origin_allows(lot, made_by, history[at]) })
    }
  }

  below + overtaken
}

fn Model.origin_allows(self, lot: Str, made_by: Action, ranks: Ranks) -> Int {
  Map.of_pairs(@new_lots(made_by, ranks))[lot]
}

// Every downgrade, in order, for a log that has no plantings.
fn Model.downgrades_in_store(self, history: [Ranks]) -> List<Line> {
  ranks = history[@log.size]
  lucky = @ranks(is_lucky: true)
  var lines = List<Line>(), reasons = Map<Text, Line>()
  for at, event in @log {
    sources = sources_of(event.action)
    for (lot, allowed) in @new_lots(event.action, ranks) {
      if allowed < lucky[lot] {
        lowest = sources.first_where(source => ranks[source] == allowed) else panic("a source")
        reasons[lot] = Line { ..reasons[lowest], lot, from: lucky[lot], to: allowed }
        lines.push(reasons[lot])
      }

      for source in sources {
        best = sources.map(each => ranks[each]).max() else panic("a source")
        if ranks[source] < best {
          lines.push(Line { lot, from: best, to: ranks[source], found_in: lot, event: at })
        }
      }

      own = @findings(lot, event.action, history)
      if own.first_where(line => line.to == ranks[lot]) is some(line) { reasons[lot] = line }
      lines.extend(own)
    }
  }

  lines
}

test "a book agrees with the model on each downgrade of stored seed" (seed: Int) {
  var rng = random.new(seed)
  classes = any_classes(edit rng)
  var book = Book.new(Ladder.new(classes)), model = Model { classes }
  var history: List<Ranks> = [Ranks()]
  for _ in 0..24 {
    count = book.lots.size
    new = "L{count}"
    lot = "L{rng.below(max(count, 1))}"
    actions: List<Action> = match if count < 2 { 0 } else { rng.below(9) } {
      0 => [:receive(part(new, 100), model.class_name(classes.size - rng.below(2)))]
      1 | 2 => [:split(lot, [part(new, 10)])]
      3 => [:blend(new, [part(lot, 5), part("L{rng.below(count)}", 5)])]
      4 => [
        :germination(lot, 100, none),
        :sell(part(lot, 10), none),
        :take_back(part(lot, 10), none, new),
      ]
      else => [:inspect(lot, :no_better_than(model.class_name(rng.below(classes.size + 1))))]
    }

    for action in actions {
      event = Event { date: day("2020-01-01"), action }
      if not model.is_allowed(event) { continue }

      book.record(event)
      model.log.push(event)
      history.push(model.ranks())
    }

    model.check_lots(book, model.ranks())
    found = downgrades.all(book.pedigree).map(each => Line {
      lot: book.lots[each.lot].name,
      from: each.from,
      to: each.to,
      found_in: book.lots[each.found_in].name,
      event: each.limit.event,
    })

    expect found == model.downgrades_in_store(history)
  }
}

// Each row of a report shows the test on record for its lot, under LAST TEST.
fn Model.check_last_tests(self, report: Str) {
  lines = report.lines()
  if lines.size == 1 { return }  // It says that there's nothing to list.

  expect lines[0].contains("LAST TEST")
  column = lines[0].cut_text("LAST TEST").0.size
  for row in lines[1..] {
    shown = row[column..].cut_text("  ").0
    expect shown
      == (latest_test(@log, row.cut(' ').0).map(((made, percent)) => "{percent}% on {made}")
        else "-")
  }
}

test "no report offers a lot without showing its test on record" (seed: Int) {
  var rng = random.new(seed)
  _ = run_seasons(edit rng, usual_classes(), (model, book, on) => {
    model.check_last_tests(reports.saleable(book, on))
    model.check_last_tests(reports.retest(book, on))
    model.check_last_tests(reports.plantable(book, on, none))
    if model.is_free("F2") { model.check_last_tests(reports.plantable(book, on, "F2")) }
  })
}

// The lots whose seed went into the lots that this action makes.
fn sources_of(action: Action) -> List<Text> {
  match action {
    :split(from, _)
      | :take_back(Portion { lot: from, .. }, _, _)
      | :plant(_, _, Portion { lot: from, .. }) => [from]
    :blend(_, parts) => parts.map(each => each.lot)
    else => []
  }
}

// The position of the event that made a lot. `history` is as for `findings`.
fn made_at(lot: Str, history: [Ranks]) -> Int {
  (history.find_where(ranks => ranks.has(lot)) else panic("a lot")) - 1
}

// The ancestor, and the position of the event, that a lot's inherited downgrade names.
fn Model.inherited_cause(self, lot: Str, history: [Ranks]) -> (Text, Int) {
  ranks = history[@log.size]
  source = sources_of(@log[made_at(lot, history)].action).min_by(each => ranks[each])
    else panic("a source")

  // This event first brought the source down to the class that it holds.
  at = (history.find_where(then => then.get(source) == ranks[source]) else panic("a lot")) - 1
  made = @log[made_at(source, history)]
  if @origin_allows(source, made.action, history[at + 1]) == ranks[source] {
    return @inherited_cause(source, history)
  }

  if @log[at].action is :inspect(name, _) | :harvest(Portion { lot: name, .. }) and name == source {
    return (source, at)
  }

  :plant(_, field, _) = made.action else panic("only its field is left to blame")
  for past in 0..at {
    if @field_allows(past + 1, field, made.date, history[at + 1]) == ranks[source] {
      return (source, past)
    }
  }

  panic("something in the field")
}

// A lot, and all the seed that it came from.
fn Model.with_ancestors(self, lot: Str, history: [Ranks]) -> List<Text> {
  var lots: List<Text> = [lot]
  for source in sources_of(@log[made_at(lot, history)].action) {
    lots.append(@with_ancestors(source, history))
  }

  lots
}

// For each lot that has an inherited downgrade, the ancestor and the event that it names.
fn inherited_causes(book: Book) -> Map<Text, (Text, Int)> {
  Map.of(
    downgrades.all(book.pedigree).filter(each => each.found_in != each.lot),
    each => (book.lots[each.lot].name, (book.lots[each.found_in].name, Int(each.limit.event))),
  )
}

// Makes up events on a farm whose crops follow each other closely, and whose findings come late.
fn next_on_farm(edit rng: random.Rng, model: Model, lots: [Text]) -> List<Action> {
  new = "L{lots.size}"
  if lots.size < 3 { return [:receive(part(new, 1000), model.classes[0].name)] }

  lot = lots[rng.below(lots.size)]
  match rng.below(8) {
    0 => [:blend(new, [part(lot, 1), part(lots[rng.below(lots.size)], 1)])]
    1..=3 => [Action.plant(new, "F{rng.below(2)}", part(lot, 1))]
      + List.filled(min(rng.below(4), 1), Action.inspect(new, :passed))
      + [Action.harvest(part(new, 100)), :split(new, [part("{new}b", 50)])]
    4 => [:inspect(lot, :failed)]
    else => [:inspect(lot, :no_better_than(model.class_name(rng.below(model.classes.size))))]
  }
}

// Logs 16 steps in a book and a model, and calls `check` after each event with the ranks so far.
fn run_farm(edit rng: random.Rng, check: fn(Model, Book, [Ranks])) {
  classes = List.filled_by(3 + rng.below(4), at => Class {
    name: "C{at}",
    rest_years: rng.below(4),
    inspections: rng.below(2),
    min_germination: 0,
    test_months: 1,
  })

  var book = Book.new(Ladder.new(classes)), model = Model { classes }
  var history: List<Ranks> = [Ranks()]
  for step in 0..16 {
    date = Date { year: 2020 + step / 3, month: 1, day: 1 }
    actions: List<Action> = if step == 0 {
      [:open_field("F0", day("2010-01-01")), :open_field("F1", day("2018-01-01"))]
    } else {
      next_on_farm(edit rng, model, book.lots.map(lot => lot.name))
    }

    for action in actions {
      event = Event { date, action }
      if not model.is_allowed(event) { break }

      book.record(event)
      model.log.push(event)
      history.push(model.ranks())
      check(model, book, history)
    }
  }
}

test "an inherited downgrade names what first brought its ancestor down to its class" (seed: Int) {
  var rng = random.new(seed)
  run_farm(edit rng, (model, book, history) => {
    model.check_downgrades(book, history[model.log.size])
    for lot, cause in inherited_causes(book) { expect cause == model.inherited_cause(lot, history) }
  })
}

test "an event that lowers neither a lot nor its seed doesn't change what it blames" (seed: Int) {
  var rng = random.new(seed)
  var before = Map<Text, (Text, Int)>()
  run_farm(edit rng, (model, book, history) => {
    (was, ranks) = (history[model.log.size - 1], history[model.log.size])
    causes = inherited_causes(book)
    for lot, _ in was {
      if model.with_ancestors(lot, history).all(each => ranks[each] == was[each]) {
        expect causes.get(lot) == before.get(lot)
      }
    }

    before = causes
  })
}

fn Model.journal_text(self) -> Text {
  var text = ""
  for class in @classes {
    text.add("class {class.name} rest-years {class.rest_years} inspections {class.inspections}")
    text.add(" germination {class.min_germination}% test-months {class.test_months}\n")
  }

  for event in @log { text.add("{event.date} {action_text(event.action)}\n") }

  text
}

fn action_text(action: Action) -> Text {
  match action {
    :open_field(field, since) => "field {field} clear-since {since}"
    :other_crop(field) => "other-crop {field}"
    :receive(portion, class) => "receive {portions_text([portion])} as {class}"
    :plant(lot, field, seed) => "plant {lot} in {field} from {portions_text([seed])}"
    :inspect(lot, :passed) => "inspect {lot} pass"
    :inspect(lot, :failed) => "inspect {lot} fail"
    :inspect(lot, :no_better_than(class)) => "inspect {lot} as {class}"
    :harvest(portion) => "harvest {portions_text([portion])}"
    :abandon(lot) => "abandon {lot}"
    :germination(lot, percent, none) => "test {lot} {percent}%"
    :germination(lot, percent, some(made)) => "test {lot} {percent}% made {made}"
    :split(lot, pieces) => "split {lot} into {portions_text(pieces)}"
    :blend(lot, parts) => "blend {lot} from {portions_text(parts)}"
    :sell(portion, none) => "sell {portions_text([portion])}"
    :sell(portion, some(buyer)) => "sell {portions_text([portion])} to {buyer}"
    :notice(lot, none) => "notice {lot}"
    :notice(lot, some(buyer)) => "notice {lot} to {buyer}"
    :take_back(portion, none, into) => "return {portions_text([portion])} into {into}"
    :take_back(portion, some(buyer), into) =>
      "return {portions_text([portion])} from {buyer} into {into}"
    :discard(portion) => "discard {portions_text([portion])}"
  }
}

fn portions_text(portions: [Portion]) -> Text {
  portions.map(portion => "{portion.lot} {portion.weight}g").join(" ")
}

test "a written journal reads back, and agrees with the model on any day" (seed: Int) {
  var rng = random.new(seed)
  classes = any_classes(edit rng)
  model = run_seasons(edit rng, classes, (_, _, _) => {})
  written = journal.parse(model.journal_text())
  expect written.ladder.lowest_first == classes.reversed()
  expect written.entries.map(entry => entry.event) == model.log

  // The days are near an event's, and after the fields were opened.
  for _ in 0..5 {
    near = model.log[4 + rng.below(model.log.size - 4)].date
    on = near.plus_days(rng.between(-1, 1)) else panic("a near date")
    so_far = Model { classes, log: model.log.filter(event => event.date <= on) }
    so_far.check_book(written.book_on(on), on)
  }
}
