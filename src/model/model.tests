// A slow model of a Book, which keeps nothing but the events and works out every answer from them
// again. It calls none of the library's code. checks.tests compares the two.
import time { Date }
import ../events { Action, Event, Portion }
import ../ladder { Class }

// The classes are highest first, as the seed manager gives them.
pub data Model { classes: List<Class>, log: List<Event> = [] }

pub type Ranks = Map<Text, Int>

// The model as it was just before this event.
pub fn Model.before(self, at: Int) -> Model { Model { classes: @classes, log: copy @log[..at] } }

pub fn Model.class(self, rank: Int) -> Class { @classes[@classes.size - rank] }

pub fn Model.class_name(self, rank: Int) -> Text {
  if rank == 0 { "uncertified" } else { @class(rank).name }
}

fn Model.rank_named(self, class: Str) -> Int {
  for rank in 0..=@classes.size {
    if @class_name(rank) == class { return rank }
  }

  panic("a class")
}

// A crop climbs from the lowest class, and stops below the first whose rule it doesn't meet.
fn Model.climb(self, meets_rule: fn(Int) -> Bool) -> Int {
  for rank in 1..=@classes.size {
    if not meets_rule(rank) { return rank - 1 }
  }

  @classes.size
}

fn months_between(from: Date, to: Date) -> Int {
  is_short = to.day < from.day and to.day < time.days_in_month(to.year, to.month)
  (to.year - from.year) * 12 + to.month - from.month - (if is_short { 1 } else { 0 })
}

// --- Weights ---

fn weight_of(lot: Str, portions: [Portion]) -> Int {
  portions.sum(portion => if portion.lot == lot { portion.weight } else { 0 })
}

pub fn Model.grams(self, lot: Str) -> Int {
  @log.sum(event => match event.action {
    :receive(portion, _) | :harvest(portion) => weight_of(lot, [portion])
    :sell(portion, _) | :discard(portion) | :plant(_, _, portion) => -weight_of(lot, [portion])
    :take_back(portion, _, into) if into == lot => portion.weight
    :split(from, pieces) => if from == lot {
      -pieces.sum(piece => Int(piece.weight))
    } else {
      weight_of(lot, pieces)
    }
    :blend(into, parts) => if into == lot {
      parts.sum(each => Int(each.weight))
    } else {
      -weight_of(lot, parts)
    }
    else => 0
  })
}

// What a buyer has bought of this very lot, and hasn't returned.
pub fn Model.still_out(self, lot: Str, buyer: Text?) -> Int {
  @log.sum(event => match event.action {
    :sell(portion, sold_to) if sold_to == buyer => weight_of(lot, [portion])
    :take_back(portion, from, _) if from == buyer => -weight_of(lot, [portion])
    else => 0
  })
}

// --- Classes ---

// Every lot's rank, oldest first. With `is_lucky`, no field or inspection ever lowers a lot.
pub fn Model.ranks(self, is_lucky: Bool = false) -> Ranks {
  var ranks = Ranks()
  for at, event in @log {
    for (lot, best) in @new_lots(event.action, ranks) {
      var allowed = @inspections_allow(lot)
      if event.action is :plant(_, field, _) {
        allowed = min(allowed, @field_allows(at, field, event.date, ranks))
      }

      ranks[lot] = if is_lucky { best } else { min(best, allowed) }
    }
  }

  ranks
}

// The lots that an action makes, each with the rank that its origin allows.
fn Model.new_lots(self, action: Action, ranks: Ranks) -> List<(Text, Int)> {
  match action {
    :receive(portion, class) => [(portion.lot, @rank_named(class))]
    :split(from, pieces) => pieces.map(piece => (piece.lot, ranks[from]))
    :blend(lot, parts) => [
      (lot, parts.map(each => ranks[each.lot]).min() else panic("an ingredient")),
    ]
    :take_back(portion, _, into) => [(into, ranks[portion.lot])]
    :plant(lot, _, seed) => [(lot, max(ranks[seed.lot] - 1, 0))]
    else => []
  }
}

fn Model.origin_allows(self, lot: Str, made_by: Action, ranks: Ranks) -> Int {
  Map.of_pairs(@new_lots(made_by, ranks))[lot]
}

// The best class for a planting that follows the first `count` events.
pub fn Model.field_allows(self, count: Int, field: Str, planted: Date, ranks: Ranks) -> Int {
  var past = List<(Date, Int)>()
  for event in @log[..count] {
    match event.action {
      :open_field(name, since) if name == field => past.push((since, 0))
      :other_crop(name) if name == field => past.push((event.date, 0))
      :harvest(Portion { lot, .. }) | :abandon(lot) if @field_of(lot) == field =>
        past.push((event.date, ranks[lot]))
      else => {}
    }
  }

  @climb(
    class => past.all(
      ((date, held)) => held >= class
        or months_between(date, planted) >= 12 * @class(class).rest_years
    )
  )
}

fn Model.inspections_allow(self, lot: Str) -> Int {
  var best = @classes.size, days = Set<Date>()
  for event in @log {
    if event.action is :inspect(name, finding) and name == lot {
      days.add(event.date)
      if finding is :failed { best = 0 }
      if finding is :no_better_than(class) { best = min(best, @rank_named(class)) }
    }

    if event.action is :harvest(portion) and portion.lot == lot {
      best = min(best, @climb(class => days.size >= @class(class).inspections))
    }
  }

  best
}

// --- Crops and fields ---

pub fn Model.field_of(self, lot: Str) -> Text? {
  for event in @log {
    if event.action is :plant(crop, field, _) and crop == lot { return field }
  }

  none
}

fn Model.is_growing(self, lot: Str) -> Bool {
  @field_of(lot) is not none
    and not @is_harvested(lot)
    and not @log.any(event => event.action == :abandon(lot))
}

fn Model.is_harvested(self, lot: Str) -> Bool {
  @log.any(event => event.action is :harvest(portion) and portion.lot == lot)
}

pub fn Model.is_free(self, field: Str) -> Bool {
  not @log.any(event => event.action is :plant(lot, name, _) and name == field and @is_growing(lot))
}

// --- Germination tests ---

// Whether the test at this position in the log covers a lot.
fn covers(log: [Event], test_at: Int, lot: Str) -> Bool {
  :germination(tested, _, made) = log[test_at].action else return false
  if tested == lot { return true }

  for at, event in log {
    if event.action is :split(from, pieces) and weight_of(lot, pieces) > 0 {
      is_in_time = test_at < at or (made else log[test_at].date) < event.date
      return is_in_time and covers(log, test_at, from)
    }
  }

  false
}

// The day made and the result of each test that covers a lot, in the order that they were logged.
fn tests_of(log: [Event], lot: Str) -> List<(Date, Int)> {
  var tests = List<(Date, Int)>()
  for at, event in log {
    if event.action is :germination(_, percent, made) and covers(log, at, lot) {
      tests.push((made else event.date, percent))
    }
  }

  tests
}

pub fn latest_test(log: [Event], lot: Str) -> (Date, Int)? {
  tests_of(log, lot).sorted_by(((made, _)) => made).last()
}

// The test that a sale of a lot on this day is judged by.
pub fn test_by(log: [Event], lot: Str, sold: Date) -> (Date, Int) {
  in_time = tests_of(log, lot).filter(((made, _)) => made <= sold)
  in_time.sorted_by(((made, _)) => made).last() else panic("nothing is sold untested")
}

// Whether a lot's seed had been harvested, blended or returned by this day, or else was received.
fn Model.existed_on(self, lot: Str, date: Date) -> Bool {
  @log.any(event => match event.action {
    :receive(portion, _) => portion.lot == lot
    :harvest(Portion { lot: name, .. }) | :blend(name, _) | :take_back(_, _, name) =>
      name == lot and event.date <= date
    :split(from, pieces) => weight_of(lot, pieces) > 0 and @existed_on(from, date)
    else => false
  })
}

pub fn Model.is_fit(self, lot: Str, class: Int, on: Date) -> Bool {
  (date, percent) = latest_test(@log, lot) else return false
  class > 0
    and percent >= @class(class).min_germination
    and months_between(date, on) < @class(class).test_months
}

// --- Sales and notices ---

// The rank that the sale at this position in the log stands as, or 0 if it's withdrawn.
pub fn Model.standing(self, at: Int, ranks: Ranks) -> Int {
  :sell(portion, _) = @log[at].action else panic("a sale")
  rank = ranks[portion.lot]
  (made, percent) = test_by(@log, portion.lot, @log[at].date)
  is_good = rank > 0
    and percent >= @class(rank).min_germination
    and months_between(made, @log[at].date) < @class(rank).test_months
  if is_good { rank } else { 0 }
}

// A notice of a sale that isn't listed tells its buyer what they already knew.
pub fn Model.last_told(self, at: Int) -> Int {
  :sell(portion, buyer) = @log[at].action else panic("a sale")
  if @log[at..].find_last_where(event => event.action == :notice(portion.lot, buyer))
      is some(later) {
    then = @before(at + later)
    return then.standing(at, then.ranks())
  }

  @before(at).ranks()[portion.lot]
}

fn Model.has_listed_sale(self, lot: Str, buyer: Text?) -> Bool {
  for at, event in @log {
    :sell(portion, sold_to) = event.action else continue
    if portion.lot != lot or sold_to != buyer { continue }
    if @standing(at, @ranks()) != @last_told(at) { return true }
  }

  false
}

// --- Which events are taken ---

// The steps only name lots, fields and classes that exist, and give new lots new names.
pub fn Model.is_allowed(self, event: Event) -> Bool {
  match event.action {
    :receive(_, _) | :open_field(_, _) => true
    :split(lot, pieces) => pieces.sum(piece => Int(piece.weight)) <= @grams(lot)
    :blend(_, parts) =>
      parts[0].lot != parts[1].lot and parts.all(each => each.weight <= @grams(each.lot))
    :discard(portion) => portion.weight <= @grams(portion.lot)
    :sell(portion, _) => portion.weight <= @grams(portion.lot)
      and @is_fit(portion.lot, @ranks()[portion.lot], event.date)
    :notice(lot, buyer) => @has_listed_sale(lot, buyer)
    :take_back(portion, buyer, _) => portion.weight <= @still_out(portion.lot, buyer)
    :other_crop(field) => @is_free(field)
    :plant(_, field, seed) => @is_free(field) and seed.weight <= @grams(seed.lot)
    :inspect(lot, _) => @ranks().has(lot)  // Its planting may have been refused.
    :harvest(Portion { lot, .. }) | :abandon(lot) => @is_growing(lot)
    :germination(lot, _, made) =>
      (made else event.date) <= event.date and @existed_on(lot, made else event.date)
  }
}

// --- Downgrades ---

// A downgrade, with the position of its event in the log.
pub data Line { lot: Text, from: Int, to: Int, found_in: Text, event: Int }

// Every downgrade, in order, for a log that has no plantings.
pub fn Model.downgrades_in_store(self, history: [Ranks]) -> List<Line> {
  ranks = history[@log.size]
  lucky = @ranks(is_lucky: true)
  var lines = List<Line>(), reasons = Map<Text, Line>()
  for at, event in @log {
    sources = sources_of(event.action)
    for (lot, allowed) in @new_lots(event.action, ranks) {
      if allowed < lucky[lot] {
        lowest = sources.first_where(source => ranks[source] == allowed) else panic("a source")
        reasons[lot] = Line { ..reasons[lowest], lot, from: lucky[lot], to: allowed }
        lines.push(reasons[lot])
      }

      for source in sources {
        best = sources.map(each => ranks[each]).max() else panic("a source")
        if ranks[source] < best {
          lines.push(Line { lot, from: best, to: ranks[source], found_in: lot, event: at })
        }
      }

      own = @findings(lot, event.action, history)
      if own.first_where(line => line.to == ranks[lot]) is some(line) { reasons[lot] = line }
      lines.extend(own)
    }
  }

  lines
}

// A lot's own findings that allow less than its origin does, and then those that lowered it before
// its origin fell as far. `history` has the ranks before each event, and last the ranks now.
fn Model.findings(self, lot: Str, made_by: Action, history: [Ranks]) -> List<Line> {
  var below = List<Line>(), overtaken = List<Line>()
  from = @origin_allows(lot, made_by, history[@log.size])
  for at, event in @log {
    :inspect(name, :no_better_than(class)) = event.action else continue
    if name != lot { continue }

    line = Line { lot, from, to: @rank_named(class), found_in: lot, event: at }
    if line.to < from {
      below.push(line)
    } else if line.to < history[at][lot] {
      overtaken.push(Line { ..line, from: @origin_allows(lot, made_by, history[at]) })
    }
  }

  below + overtaken
}

// The ancestor, and the position of the event, that a lot's inherited downgrade names.
pub fn Model.inherited_cause(self, lot: Str, history: [Ranks]) -> (Text, Int) {
  ranks = history[@log.size]
  source = sources_of(@log[made_at(lot, history)].action).min_by(each => ranks[each])
    else panic("a source")

  // This event first brought the source down to the class that it holds.
  at = (history.find_where(then => then.get(source) == ranks[source]) else panic("a lot")) - 1
  made = @log[made_at(source, history)]
  if @origin_allows(source, made.action, history[at + 1]) == ranks[source] {
    return @inherited_cause(source, history)
  }

  if @log[at].action is :inspect(name, _) | :harvest(Portion { lot: name, .. }) and name == source {
    return (source, at)
  }

  :plant(_, field, _) = made.action else panic("only its field is left to blame")
  for past in 0..at {
    if @field_allows(past + 1, field, made.date, history[at + 1]) == ranks[source] {
      return (source, past)
    }
  }

  panic("something in the field")
}

// A lot, and all the seed that it came from.
pub fn Model.with_ancestors(self, lot: Str, history: [Ranks]) -> List<Text> {
  var lots: List<Text> = [lot]
  for source in sources_of(@log[made_at(lot, history)].action) {
    lots.append(@with_ancestors(source, history))
  }

  lots
}

// The position of the event that made a lot. `history` is as for `findings`.
fn made_at(lot: Str, history: [Ranks]) -> Int {
  (history.find_where(ranks => ranks.has(lot)) else panic("a lot")) - 1
}

// The lots whose seed went into the lots that this action makes.
fn sources_of(action: Action) -> List<Text> {
  match action {
    :split(from, _)
      | :take_back(Portion { lot: from, .. }, _, _)
      | :plant(_, _, Portion { lot: from, .. }) => [from]
    :blend(_, parts) => parts.map(each => each.lot)
    else => []
  }
}
