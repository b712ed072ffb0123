// Makes up ladders and runs of events. Each kind of run dwells on a different part of the rules.
import random
import time { Date }
import ../book { Book }
import ../events { Action, Event }
import ../ladder { Class, Ladder }
import ../samples { day, part }
import ./model { Model, Ranks }

// No rule has to get stricter toward the top.
pub fn any_classes(edit rng: random.Rng) -> List<Class> {
  List.filled_by(1 + rng.below(6), at => Class {
    name: "C{at}",
    rest_years: rng.below(4),
    inspections: [0, 0, 1, 1, 2, 2, 3][rng.below(7)],
    min_germination: [0, 70, 80, 85, 100][rng.below(5)],
    test_months: [1, 6, 9, 12, 24][rng.below(5)],
  })
}

fn any_buyer(edit rng: random.Rng) -> Text? {
  buyers: List<Text?> = [none, "Coop", "coop"]
  buyers[rng.below(buyers.size)]
}

// Logs 40 steps in a book and a model, and calls `check` after each event that they take.
pub fn run_seasons(
  edit rng: random.Rng,
  classes: List<Class>,
  check: fn(Model, Book, Date),
) -> Model {
  var book = Book.new(Ladder.new(classes)), model = Model { classes }
  var date = day("2020-01-31")
  for action in [
    Action.open_field("F0", date),
    :open_field("F1", day("2019-08-31")),
    :open_field("F2", day("2010-01-01")),
    :receive(part("L0", 500), classes[0].name),
  ] {
    book.record(Event { date, action })
    model.log.push(Event { date, action })
  }

  date = day("2022-08-31")
  for _ in 0..40 {
    date = date.plus_days([0, 1, 91, 182, 365][rng.below(5)]) else panic("a near date")
    for action in next_actions(edit rng, model, book.lots.map(lot => lot.name), date) {
      if action is :inspect(_, _) and rng.below(3) > 0 {
        date = date.plus_days(1) else panic("a near date")
      }

      event = Event { date, action }
      if not model.is_allowed(event) {
        expect book.record(event) fails _
        continue
      }

      book.record(event)
      model.log.push(event)
      check(model, book, date)
    }
  }

  check(model, book, date)
  model
}

// Makes up the next events. Most plantings come with their inspections and harvest, so that a run
// gets several generations deep.
fn next_actions(edit rng: random.Rng, model: Model, lots: [Text], today: Date) -> List<Action> {
  lot = lots[lots.size - 1 - rng.below(min(lots.size, 4))]
  other = lots[rng.below(lots.size)]
  new = "L{lots.size}"
  field = "F{rng.below(3)}"
  class = model.class_name(rng.below(model.classes.size + 1))
  weight = 1 + rng.below(40)

  match rng.below(19) {
    0 => [:receive(part(new, 100), class)]
    1 => [:split(lot, [part(new, weight), part("{new}b", 1 + rng.below(40))])]
    2 | 3 => [:blend(new, [part(lot, weight), part(other, 1 + rng.below(40))])]
    4 => [:discard(part(lot, weight))]
    5 => [:sell(part(other, weight), any_buyer(edit rng))]
    6 => [:germination(lot, 99, none), :split(lot, [part(new, weight)]), :sell(part(new, 1), none)]
    7 => [:germination(other, [69, 70, 80, 84, 85, 99][rng.below(6)], none)]
    8 => [:other_crop(field)]
    9 => [
      :inspect(other, if weight < 10 { :failed } else { :no_better_than(class) }),
      :notice(other, any_buyer(edit rng)),
    ]
    10 => [Action.plant(new, field, part(other, 1))]
      + List.filled(rng.below(2), Action.inspect(new, :passed))
    11 => lots.map(each => if weight < 10 {
      Action.abandon(each)
    } else {
      :harvest(part(each, 100))
    })
    12 | 13 => List.filled_by(3, _ => {
      near = if rng.below(3) == 0 { today } else { model.log[rng.below(model.log.size)].date }
      made = near.plus_days(rng.between(-1, 1)) else panic("a near date")
      Action.germination(lot, 60 + rng.below(41), made)
    })
    14 => [
      :germination(other, 100, none),
      :sell(part(other, weight), "Coop"),
      :take_back(part(other, 1 + rng.below(weight + 1)), "Coop", new),
    ]
    else => [Action.plant(new, field, part(other, 1))]
      + List.filled(2 + rng.below(3), Action.inspect(new, :passed))
      + [Action.harvest(part(new, 100))]
  }
}

// Makes up an event in a store where seed is bagged and sold while the lab works. Many are about a
// recent sale, so that its standing changes several times.
pub fn next_in_store(edit rng: random.Rng, model: Model, lots: [Text], today: Date) -> Action {
  new = "L{lots.size}"
  if lots.size < 2 { return :receive(part(new, 1000), model.classes[0].name) }

  lot = lots[rng.below(lots.size)]
  third = 1 + model.grams(lot) / 3
  sale = Action.sell(part(lot, 1 + rng.below(3)), any_buyer(edit rng))
  sales = model.log.filter(event => event.action is :sell(_, _))
  recent = rng.choice(sales.last_items(3)) else Event { date: today, action: sale }
  :sell(sold, buyer) = recent.action else panic("a sale")

  near = if rng.below(2) == 0 { recent.date } else { model.log[rng.below(model.log.size)].date }
  made = near.plus_days(rng.between(-1, 1)) else panic("a near date")
  percent = [60, 80, 84, 85, 99, 100][rng.below(6)]
  match rng.below(26) {
    0 => :split(lot, [part(new, third)])
    1 => :split(lot, [part(new, third), part("{new}b", third)])
    2 => :blend(new, [part(lot, third), part(lots[rng.below(2)], third)])
    3 => :inspect(sold.lot, :no_better_than(model.class_name(max(model.ranks()[sold.lot] - 1, 0))))
    4 | 5 => :germination(lot, 100, none)
    6..=8 => :germination(lot, percent, made)
    9..=12 => :germination(sold.lot, percent, made)
    13..=16 => :notice(sold.lot, buyer)
    17 => :notice(lot, any_buyer(edit rng))
    18 => :take_back(sold, any_buyer(edit rng), new)
    19 => :take_back(
      part(sold.lot, max(model.still_out(sold.lot, buyer) + rng.below(2), 1)),
      buyer,
      new,
    )
    else => sale
  }
}

// Logs 16 steps in a book and a model, and calls `check` after each event with the ranks so far.
pub fn run_farm(edit rng: random.Rng, check: fn(Model, Book, [Ranks])) {
  classes = List.filled_by(3 + rng.below(4), at => Class {
    name: "C{at}",
    rest_years: rng.below(4),
    inspections: rng.below(2),
    min_germination: 0,
    test_months: 1,
  })

  var book = Book.new(Ladder.new(classes)), model = Model { classes }
  var history: List<Ranks> = [Ranks()]
  for step in 0..16 {
    date = Date { year: 2020 + step / 3, month: 1, day: 1 }
    actions: List<Action> = if step == 0 {
      [:open_field("F0", day("2010-01-01")), :open_field("F1", day("2018-01-01"))]
    } else {
      next_on_farm(edit rng, model, book.lots.map(lot => lot.name))
    }

    for action in actions {
      event = Event { date, action }
      if not model.is_allowed(event) { break }

      book.record(event)
      model.log.push(event)
      history.push(model.ranks())
      check(model, book, history)
    }
  }
}

// Makes up events on a farm whose crops follow each other closely, and whose findings come late.
fn next_on_farm(edit rng: random.Rng, model: Model, lots: [Text]) -> List<Action> {
  new = "L{lots.size}"
  if lots.size < 3 { return [:receive(part(new, 1000), model.classes[0].name)] }

  lot = lots[rng.below(lots.size)]
  match rng.below(8) {
    0 => [:blend(new, [part(lot, 1), part(lots[rng.below(lots.size)], 1)])]
    1..=3 => [Action.plant(new, "F{rng.below(2)}", part(lot, 1))]
      + List.filled(min(rng.below(4), 1), Action.inspect(new, :passed))
      + [Action.harvest(part(new, 100)), :split(new, [part("{new}b", 50)])]
    4 => [:inspect(lot, :failed)]
    else => [:inspect(lot, :no_better_than(model.class_name(rng.below(model.classes.size))))]
  }
}
