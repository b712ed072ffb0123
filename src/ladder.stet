// The seed manager's classes, and what each one asks of a field and of a germination test.
import time { Date }
import ./calendar

// A place on the ladder. A greater rank is a better class, and the lowest class has rank 1.
pub type Rank = Size

pub const uncertified: Rank = 0
pub const uncertified_name = "uncertified"

pub type Percent = Int where 0 <= it <= 100

// No two dates are further apart than these.
pub type Years = Int where 0 <= it <= 10_000
pub type Months = Int where 1 <= it <= 120_000

pub data Class {
  name: Text,
  rest_years: Years,         // how long a field must be free of other or lower seed of the crop
  inspections: Size,         // on how many days the crop must be inspected while it stands
  min_germination: Percent,  // the least that may be sold
  test_months: Months,       // how long a germination test lasts
}

pub type LadderProblem = no_classes | name_taken(Text)

LadderProblem is Shown {
  fn text(self) -> Text {
    match self {
      :no_classes => "the ladder needs at least one class"
      :name_taken(name) => "the class name {name} is taken"
    }
  }
}

pub type Ladder { pub readonly lowest_first: List<Class> }

pub fn Ladder.new(highest_first: [Class]) -> Ladder fails LadderProblem {
  // Each name stands for one rank, and the ranks keep the order that was given.
  claim succeeds
    == (highest_first.size >= 1 and every at, class in highest_first {
      class.name != uncertified_name
        and every earlier in 0..at { highest_first[earlier].name != class.name }
    })

  claim if succeeds { result.lowest_first == highest_first.reversed() }

  if highest_first.is_empty() { fail LadderProblem.no_classes }

  var names = Set<Text>()
  for class in highest_first {
    if class.name == uncertified_name or not names.add(class.name) {
      fail LadderProblem.name_taken(class.name)
    }
  }

  Ladder { lowest_first: highest_first.reversed() }
}

pub fn Ladder.top(self) -> Rank { @lowest_first.size }

// Returns none for uncertified seed.
pub fn Ladder.class(self, rank: Rank) -> read Class? {
  require rank <= @lowest_first.size

  if rank == uncertified { none } else { @lowest_first[rank - 1] }
}

pub fn Ladder.name_of(self, rank: Rank) -> Text {
  if @class(rank) is some(class) { class.name } else { uncertified_name }
}

pub fn Ladder.rank_of(self, name: Str) -> Rank? {
  claim if result is some(rank) { rank <= @lowest_first.size and @name_of(rank) == name }

  if name == uncertified_name { return uncertified }
  (try @lowest_first.find_where(class => class.name == name)) + 1
}

// The best that seed of this rank can produce.
pub fn next_generation(seed: Rank) -> Rank {
  claim if seed == uncertified { result == uncertified } else { result == seed - 1 }

  max(seed - 1, uncertified)
}

// The best class that a field may grow, if the crop left it on `cleared`. A class also has to meet
// the rules of those below it, since a blend or an inspection may later put its seed in one of
// them.
pub fn Ladder.best_after_rest(self, cleared: Date, planted: Date) -> Rank {
  claim result <= @lowest_first.size
  claim every class in @lowest_first[..result] {
    calendar.has_passed(class.rest_years * 12, cleared, planted)
  }

  claim if result < @lowest_first.size {
    not calendar.has_passed(@lowest_first[result].rest_years * 12, cleared, planted)
  }

  @lowest_first.find_where(
    class => not calendar.has_passed(class.rest_years * 12, cleared, planted)
  ) else @lowest_first.size
}

// For each class, lowest first, whether a field that was cleared on that day has had its rest.
pub fn Ladder.rested(self, cleared: Date, planted: Date) -> List<Bool> {
  claim result.size == @lowest_first.size
  claim every at, class in @lowest_first {
    result[at] == calendar.has_passed(class.rest_years * 12, cleared, planted)
  }

  @lowest_first.map(class => calendar.has_passed(class.rest_years * 12, cleared, planted))
}

// The best class that may follow a crop of this variety, whose rank is `earlier`. Its volunteers do
// no harm to a class that it held itself, so only the classes above it have to be `rested`.
pub fn best_after_crop(earlier: Rank, rested: [Bool]) -> Rank {
  claim earlier <= result <= max(earlier, rested.size)
  claim every below in earlier..result { rested[below] }
  claim if result < rested.size { not rested[result] }

  var best = earlier
  while best < rested.size and rested[best] { best += 1 }
  best
}

// The best class for a crop that was inspected on this many days. It too meets the rules of those
// below.
pub fn Ladder.best_after_inspections(self, count: Size) -> Rank {
  claim result <= @lowest_first.size
  claim every class in @lowest_first[..result] { class.inspections <= count }
  claim if result < @lowest_first.size { @lowest_first[result].inspections > count }

  @lowest_first.find_where(class => class.inspections > count) else @lowest_first.size
}
