// Makes up ladders and runs of events. Each `run_` function dwells on a different part of the
// rules, and calls `check` after each event that's taken, once it has set the scene.
import random
import time { Date }
import ../events { Action, Event }
import ../ladder { Class }
import ../samples { day, part }
import ./model { Model }
import ./trial { Trial }

// No rule has to get stricter toward the top.
pub fn any_classes(edit rng: random.Rng) -> List<Class> {
  List.filled_by(1 + rng.below(6), at => Class {
    name: "C{at}",
    rest_years: rng.below(4),
    inspections: [0, 0, 1, 1, 2, 2, 3][rng.below(7)],
    min_germination: [0, 70, 80, 85, 100][rng.below(5)],
    test_months: [1, 6, 9, 12, 24][rng.below(5)],
  })
}

fn any_buyer(edit rng: random.Rng) -> Text? {
  buyers: List<Text?> = [none, "Coop", "coop"]
  buyers[rng.below(buyers.size)]
}

// Years of every kind of event. It also calls `check` on its last day, whatever was refused.
pub fn run_seasons(edit rng: random.Rng, classes: List<Class>, check: fn(Trial)) -> Model {
  var trial = Trial.new(classes, day("2020-01-31"))
  trial.log(:open_field("F0", trial.today))
  trial.log(:open_field("F1", day("2019-08-31")))
  trial.log(:open_field("F2", day("2010-01-01")))
  trial.log(:receive(part("L0", 500), classes[0].name))

  trial.today = day("2022-08-31")
  for _ in 0..40 {
    trial.wait([0, 1, 91, 182, 365][rng.below(5)])
    for action in next_in_season(edit rng, trial.model, trial.lot_names(), trial.today) {
      if action is :inspect(_, _) and rng.below(3) > 0 { trial.wait(1) }
      if trial.offer(action) { check(trial) }
    }
  }

  check(trial)
  trial.model
}

// Makes up the next events. Most plantings come with their inspections and harvest, so that a run
// gets several generations deep.
fn next_in_season(edit rng: random.Rng, model: Model, lots: [Text], today: Date) -> List<Action> {
  lot = lots[lots.size - 1 - rng.below(min(lots.size, 4))]
  other = lots[rng.below(lots.size)]
  new = "L{lots.size}"
  field = "F{rng.below(3)}"
  class = model.class_name(rng.below(model.classes.size + 1))
  weight = 1 + rng.below(40)

  match rng.below(19) {
    0 => [:receive(part(new, 100), class)]
    1 => [:split(lot, [part(new, weight), part("{new}b", 1 + rng.below(40))])]
    2 | 3 => [:blend(new, [part(lot, weight), part(other, 1 + rng.below(40))])]
    4 => [:discard(part(lot, weight))]
    5 => [:sell(part(other, weight), any_buyer(edit rng))]
    6 => [:germination(lot, 99, none), :split(lot, [part(new, weight)]), :sell(part(new, 1), none)]
    7 => [:germination(other, [69, 70, 80, 84, 85, 99][rng.below(6)], none)]
    8 => [:other_crop(field)]
    9 => [
      :inspect(other, if weight < 10 { :failed } else { :no_better_than(class) }),
      :notice(other, any_buyer(edit rng)),
    ]
    10 => [Action.plant(new, field, part(other, 1))]
      + List.filled(rng.below(2), Action.inspect(new, :passed))
    11 => lots.map(each => if weight < 10 {
      Action.abandon(each)
    } else {
      :harvest(part(each, 100))
    })
    12 | 13 => List.filled_by(3, _ => {
      near = if rng.below(3) == 0 { today } else { model.log[rng.below(model.log.size)].date }
      made = near.plus_days(rng.between(-1, 1)) else panic("a near date")
      Action.germination(lot, 60 + rng.below(41), made)
    })
    14 => [
      :germination(other, 100, none),
      :sell(part(other, weight), "Coop"),
      :take_back(part(other, 1 + rng.below(weight + 1)), "Coop", new),
    ]
    else => [Action.plant(new, field, part(other, 1))]
      + List.filled(2 + rng.below(3), Action.inspect(new, :passed))
      + [Action.harvest(part(new, 100))]
  }
}

// Seed is bagged, sold and returned while the lab works.
pub fn run_sales(edit rng: random.Rng, classes: List<Class>, check: fn(Trial)) {
  var trial = Trial.new(classes, day("2020-01-31"))
  for _ in 0..150 {
    trial.wait([0, 0, 0, 1, 1, 91][rng.below(6)])
    action = next_in_sales(edit rng, trial.model, trial.lot_names(), trial.today)
    if trial.offer(action) { check(trial) }
  }
}

// Many of these are about a recent sale, so that its standing changes several times.
fn next_in_sales(edit rng: random.Rng, model: Model, lots: [Text], today: Date) -> Action {
  new = "L{lots.size}"
  if lots.size < 2 { return :receive(part(new, 1000), model.classes[0].name) }

  lot = lots[rng.below(lots.size)]
  third = 1 + model.grams(lot) / 3
  sale = Action.sell(part(lot, 1 + rng.below(3)), any_buyer(edit rng))
  sales = model.log.filter(event => event.action is :sell(_, _))
  recent = rng.choice(sales.last_items(3)) else Event { date: today, action: sale }
  :sell(sold, buyer) = recent.action else panic("a sale")

  near = if rng.below(2) == 0 { recent.date } else { model.log[rng.below(model.log.size)].date }
  made = near.plus_days(rng.between(-1, 1)) else panic("a near date")
  percent = [60, 80, 84, 85, 99, 100][rng.below(6)]
  match rng.below(26) {
    0 => :split(lot, [part(new, third)])
    1 => :split(lot, [part(new, third), part("{new}b", third)])
    2 => :blend(new, [part(lot, third), part(lots[rng.below(2)], third)])
    3 => :inspect(sold.lot, :no_better_than(model.class_name(max(model.ranks()[sold.lot] - 1, 0))))
    4 | 5 => :germination(lot, 100, none)
    6..=8 => :germination(lot, percent, made)
    9..=12 => :germination(sold.lot, percent, made)
    13..=16 => :notice(sold.lot, buyer)
    17 => :notice(lot, any_buyer(edit rng))
    18 => :take_back(sold, any_buyer(edit rng), new)
    19 => :take_back(
      part(sold.lot, max(model.still_out(sold.lot, buyer) + rng.below(2), 1)),
      buyer,
      new,
    )
    else => sale
  }
}

// Seed that's never planted is split, blended, returned and inspected, all on one day.
pub fn run_stored_seed(edit rng: random.Rng, classes: List<Class>, check: fn(Trial)) {
  var trial = Trial.new(classes, day("2020-01-01"))
  for _ in 0..24 {
    for action in next_for_stored_seed(edit rng, trial.model, trial.book.lots.size) {
      if trial.offer(action) { check(trial) }
    }
  }
}

fn next_for_stored_seed(edit rng: random.Rng, model: Model, lot_count: Int) -> List<Action> {
  top = model.classes.size
  new = "L{lot_count}"
  lot = "L{rng.below(max(lot_count, 1))}"
  match if lot_count < 2 { 0 } else { rng.below(9) } {
    0 => [:receive(part(new, 100), model.class_name(top - rng.below(2)))]
    1 | 2 => [:split(lot, [part(new, 10)])]
    3 => [:blend(new, [part(lot, 5), part("L{rng.below(lot_count)}", 5)])]
    4 => [
      :germination(lot, 100, none),
      :sell(part(lot, 10), none),
      :take_back(part(lot, 10), none, new),
    ]
    else => [:inspect(lot, :no_better_than(model.class_name(rng.below(top + 1))))]
  }
}

// A farm in 2020 with two fields: F0, which is clear since the day given, and F1, since 2018. Only
// the top `strict_count` classes may ask for rest or an inspection.
fn new_farm(edit rng: random.Rng, class_count: Int, strict_count: Int, clear_since: Date) -> Trial {
  classes = List.filled_by(class_count, at => Class {
    name: "C{at}",
    rest_years: if at < strict_count { rng.below(4) } else { 0 },
    inspections: if at < strict_count { rng.below(2) } else { 0 },
    min_germination: 0,
    test_months: 1,
  })

  var trial = Trial.new(classes, day("2020-01-01"))
  trial.log(:open_field("F0", clear_since))
  trial.log(:open_field("F1", day("2018-01-01")))
  trial
}

// A crop a year, each followed by findings on any crop so far. The ladder is long, and its lower
// classes are easy to meet, so that a lot can fall several times.
pub fn run_late_findings(edit rng: random.Rng, check: fn(Trial)) {
  var trial = new_farm(edit rng, 9, 4, day("2018-01-01"))
  trial.log(:receive(part("L0", 100), trial.model.class_name(9)))

  for crop in 1..=6 {
    var actions = [Action.plant("L{crop}", "F{rng.below(2)}", part("L{rng.below(crop)}", 1))]
      + List.filled(rng.below(2), Action.inspect("L{crop}", :passed))
    actions.push(:harvest(part("L{crop}", 100)))
    for _ in 0..rng.below(3) {
      lot = "L{1 + rng.below(crop)}"
      actions.push(:inspect(lot, :no_better_than(trial.model.class_name(1 + rng.below(9)))))
    }

    trial.today = day("{2020 + crop}-01-01")
    for action in actions {
      trial.log(action)
      check(trial)
    }
  }
}

// Crops follow each other closely, and are split and blended before their findings come.
pub fn run_farm(edit rng: random.Rng, check: fn(Trial)) {
  class_count = 3 + rng.below(4)
  var trial = new_farm(edit rng, class_count, class_count, day("2010-01-01"))
  for step in 1..16 {
    trial.today = day("{2020 + step / 3}-01-01")
    for action in next_on_farm(edit rng, trial.model, trial.lot_names()) {
      if trial.offer(action) { check(trial) }
    }
  }
}

fn next_on_farm(edit rng: random.Rng, model: Model, lots: [Text]) -> List<Action> {
  new = "L{lots.size}"
  if lots.size < 3 { return [:receive(part(new, 1000), model.classes[0].name)] }

  lot = lots[rng.below(lots.size)]
  match rng.below(8) {
    0 => [:blend(new, [part(lot, 1), part(lots[rng.below(lots.size)], 1)])]
    1..=3 => [Action.plant(new, "F{rng.below(2)}", part(lot, 1))]
      + List.filled(min(rng.below(4), 1), Action.inspect(new, :passed))
      + [Action.harvest(part(new, 100)), :split(new, [part("{new}b", 50)])]
    4 => [:inspect(lot, :failed)]
    else => [:inspect(lot, :no_better_than(model.class_name(rng.below(model.classes.size))))]
  }
}
