// Compares a Book with a slow model, which keeps nothing but the events and works out every answer
// from them again. The model calls none of the library's code.
import random
import time { Date }
import ./book { Book }
import ./downgrades
import ./events { Action, Event, Finding, Portion }
import ./lists
import ./samples { day, part, usual_ladder }

// These are by rank, and match the usual ladder. Breeder seed is never grown.
const class_names: List<Text> = ["uncertified", "Certified", "Registered", "Foundation", "Breeder"]
const rest_years = [0, 1, 2, 3]
const inspections = [0, 1, 1, 2]
const min_germination = [0, 85, 85, 80, 70]
const test_months = [0, 6, 9, 12, 24]

fn rank_named(class: Str) -> Int {
  class_names.find_where(name => name == class) else panic("a class")
}

fn months_between(from: Date, to: Date) -> Int {
  is_short = to.day < from.day and to.day < time.days_in_month(to.year, to.month)
  (to.year - from.year) * 12 + to.month - from.month - (if is_short { 1 } else { 0 })
}

fn weight_of(lot: Str, portions: [Portion]) -> Int {
  portions.sum(portion => if portion.lot == lot { portion.weight } else { 0 })
}

fn grams(log: [Event], lot: Str) -> Int {
  log.sum(event => match event.action {
    :receive(portion, _) | :harvest(portion) => weight_of(lot, [portion])
    :sell(portion) | :discard(portion) | :plant(_, _, portion) => -weight_of(lot, [portion])
    :split(from, pieces) => if from == lot {
      -pieces.sum(piece => Int(piece.weight))
    } else {
      weight_of(lot, pieces)
    }
    :blend(into, parts) => if into == lot {
      parts.sum(each => Int(each.weight))
    } else {
      -weight_of(lot, parts)
    }
    else => 0
  })
}

// With `is_lucky`, nothing ever goes wrong in a field.
fn rank(log: [Event], lot: Str, is_lucky: Bool = false) -> Int {
  for at, event in log {
    match event.action {
      :receive(portion, class) if portion.lot == lot => return rank_named(class)
      :split(from, pieces) if weight_of(lot, pieces) > 0 => return rank(log, from, is_lucky)
      :blend(into, parts) if into == lot =>
        return parts.map(each => rank(log, each.lot, is_lucky)).min() else panic("an ingredient")
      :plant(crop, field, seed) if crop == lot => {
        best = max(rank(log, seed.lot, is_lucky) - 1, 0)
        if is_lucky { return best }
        return min(best, min(field_allows(log, at, field, event.date), inspections_allow(log, lot)))
      }
      else => {}
    }
  }

  panic("every lot was logged")
}

// The best class for a planting that follows the first `count` events.
fn field_allows(log: [Event], count: Int, field: Str, planted: Date) -> Int {
  var past = List<(Date, Int)>()
  for event in log[..count] {
    match event.action {
      :open_field(name, since) if name == field => past.push((since, 0))
      :other_crop(name) if name == field => past.push((event.date, 0))
      :harvest(Portion { lot, .. }) | :abandon(lot) if field_of(log, lot) == field =>
        past.push((event.date, rank(log, lot)))
      else => {}
    }
  }

  for class in reverse 1..4 {
    if past.all(
      ((date, held)) => held >= class or months_between(date, planted) >= 12 * rest_years[class]
    ) {
      return class
    }
  }

  0
}

fn field_of(log: [Event], lot: Str) -> Text? {
  for event in log {
    if event.action is :plant(crop, field, _) and crop == lot { return field }
  }

  none
}

fn inspections_allow(log: [Event], lot: Str) -> Int {
  var best = 3, count = 0
  for event in log {
    if event.action is :inspect(crop, finding) and crop == lot {
      count += 1
      if finding is :failed { best = 0 }
      if finding is :no_better_than(class) { best = min(best, rank_named(class)) }
    }

    if event.action is :harvest(portion) and portion.lot == lot {
      while inspections[best] > count { best -= 1 }
    }
  }

  best
}

fn latest_test(log: [Event], lot: Str) -> (Date, Int)? {
  for at, event in reverse log {
    if event.action is :germination(tested, percent) and tested == lot {
      return (event.date, percent)
    }

    if event.action is :split(from, pieces) and weight_of(lot, pieces) > 0 {
      return latest_test(log[..at], from)
    }
  }

  none
}

fn is_fit(log: [Event], lot: Str, on: Date) -> Bool {
  class = rank(log, lot)
  (date, percent) = latest_test(log, lot) else return false
  class > 0 and percent >= min_germination[class] and months_between(date, on) < test_months[class]
}

fn is_growing(log: [Event], lot: Str) -> Bool {
  field_of(log, lot) is not none
    and not is_harvested(log, lot)
    and not log.any(event => event.action == :abandon(lot))
}

fn is_harvested(log: [Event], lot: Str) -> Bool {
  log.any(event => event.action is :harvest(portion) and portion.lot == lot)
}

fn is_free(log: [Event], field: Str) -> Bool {
  not log.any(
    event => event.action is :plant(lot, name, _) and name == field and is_growing(log, lot)
  )
}

// The steps only name lots, fields and classes that exist, and give new lots new names.
fn is_allowed(log: [Event], event: Event) -> Bool {
  match event.action {
    :receive(_, _) | :open_field(_, _) => true
    :split(lot, pieces) => pieces.sum(piece => Int(piece.weight)) <= grams(log, lot)
    :blend(_, parts) =>
      parts[0].lot != parts[1].lot and parts.all(each => each.weight <= grams(log, each.lot))
    :discard(portion) => portion.weight <= grams(log, portion.lot)
    :sell(portion) =>
      portion.weight <= grams(log, portion.lot) and is_fit(log, portion.lot, event.date)
    :other_crop(field) => is_free(log, field)
    :plant(_, field, seed) => is_free(log, field) and seed.weight <= grams(log, seed.lot)
    :inspect(lot, _) => field_of(log, lot) is not none
    :harvest(Portion { lot, .. }) | :abandon(lot) => is_growing(log, lot)
    :germination(lot, _) => field_of(log, lot) is none or is_harvested(log, lot)
  }
}

// Makes up the next events. Most plantings come with their inspections and harvest, so that a run
// gets several generations deep.
fn next_actions(edit rng: random.Rng, lots: [Text]) -> List<Action> {
  lot = lots[lots.size - 1 - rng.below(min(lots.size, 4))]
  other = lots[rng.below(lots.size)]
  new = "L{lots.size}"
  field = "F{rng.below(3)}"
  class = class_names[rng.below(5)]
  weight = 1 + rng.below(40)

  match rng.below(16) {
    0 => [:receive(part(new, 100), class)]
    1 => [:split(lot, [part(new, weight), part("{new}b", 1 + rng.below(40))])]
    2 | 3 => [:blend(new, [part(lot, weight), part(other, 1 + rng.below(40))])]
    4 => [:discard(part(lot, weight))]
    5 => [:sell(part(other, weight))]
    6 => [:germination(lot, 99), :split(lot, [part(new, weight)]), :sell(part(new, 1))]
    7 => [:germination(other, [69, 70, 80, 84, 85, 99][rng.below(6)])]
    8 => [:other_crop(field)]
    9 => [:inspect(other, if weight < 10 { :failed } else { :no_better_than(class) })]
    10 => [Action.plant(new, field, part(other, 1))]
      + List.filled(rng.below(2), Action.inspect(new, :passed))
    11 => lots.map(each => if weight < 10 {
      Action.abandon(each)
    } else {
      :harvest(part(each, 100))
    })
    else => [
      :plant(new, field, part(other, 1)),
      :inspect(new, :passed),
      :inspect(new, :passed),
      :harvest(part(new, 100)),
    ]
  }
}

fn check_lots(book: Book, log: [Event], on: Date) {
  found = downgrades.all(book.pedigree)
  selling = lists.for_sale(book, on)
  testing = lists.needing_tests(book, on)

  for id, lot in book.lots {
    class = rank(log, lot.name)
    held = grams(log, lot.name)
    expect book.class_name(id) == class_names[class] and book.stock.held[id] == held
    expect selling.has(id) == (held > 0 and is_fit(log, lot.name, on))
    expect testing.has(id) == (held > 0 and class > 0 and not is_fit(log, lot.name, on))

    for field in ["F0", "F1", "F2"].filter(name => is_free(log, name)) {
      best = min(class - 1, field_allows(log, log.size, field, on))
      listed = lists.plantable(book, on, field).first_where(each => each.seed == id)
      expect (listed?.produces else 0) == if held > 0 { max(best, 0) } else { 0 }
    }

    // A lot that lost a class in a field has a downgrade that ends at the class it holds, and any
    // other has none but a blend's.
    in_fields = found.filter(each => each.lot == id and each.limit.cause is not :ingredient(_))
    if class < rank(log, lot.name, is_lucky: true) {
      expect in_fields.map(each => each.to).min() == class
    } else {
      expect in_fields.is_empty()
    }
  }

  for downgrade in found {
    lot = book.lots[downgrade.found_in].name
    expect downgrade.to < downgrade.from

    // An inherited downgrade names the event that set the ancestor's class, and not a milder one.
    if downgrade.found_in != downgrade.lot {
      expect found.any(
        own => own.lot == downgrade.found_in
          and own.limit == downgrade.limit
          and own.to == rank(log, lot)
      )
    }

    expect match (downgrade.limit.cause, log[downgrade.limit.event].action) {
      (:ingredient(_), :blend(name, _)) | (:inspection(_), :inspect(name, _)) => name == lot
      (:few_inspections(_), :harvest(portion)) => portion.lot == lot
      (:other_crop(_), :other_crop(field) | :open_field(field, _)) => field_of(log, lot) == field
      (:earlier_crop(_, _), :harvest(Portion { lot: name, .. }) | :abandon(name)) =>
        field_of(log, name) == field_of(log, lot)
      else => false
    }
  }
}

test "a book agrees with a model that rereads its events" (seed: Int) {
  var rng = random.new(seed), book = Book.new(usual_ladder()), log = List<Event>()
  var date = day("2020-01-31")
  for action in [
    Action.open_field("F0", date),
    :open_field("F1", day("2019-08-31")),
    :open_field("F2", day("2010-01-01")),
    :receive(part("L0", 500), "Breeder"),
  ] {
    book.record(Event { date, action })
    log.push(Event { date, action })
  }

  date = day("2022-08-31")
  for _ in 0..40 {
    date = date.plus_days([0, 1, 91, 182, 365][rng.below(5)]) else panic("a near date")
    for action in next_actions(edit rng, book.lots.map(lot => lot.name)) {
      event = Event { date, action }
      if not is_allowed(log, event) {
        expect book.record(event) fails _
        continue
      }

      book.record(event)
      log.push(event)
    }
  }

  check_lots(book, log, date)
}
