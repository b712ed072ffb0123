// What each lot weighs, and where every gram came from and went.
import ./pedigree { LotId }

pub type Grams = Int where it >= 0

// What an event moves. It can't be nothing, so a blend's ingredients are all really in it.
pub type Weight = Int where it >= 1

pub data Draw { lot: LotId, weight: Weight }

pub type Source = received | harvested | returned
pub type Destination = planted | sold | discarded

pub data Totals {
  received: Grams = 0,
  harvested: Grams = 0,
  planted: Grams = 0,
  sold: Grams = 0,
  returned: Grams = 0,
  discarded: Grams = 0,
}

pub type Stock { pub readonly held: List<Grams> = [], pub readonly totals: Totals = Totals {} }
  // Every gram that came in is in a lot, or is known to have left.
  claim @held.sum() + @totals.planted + @totals.sold + @totals.discarded
    == @totals.received + @totals.harvested + @totals.returned

internal fn Stock.new() -> Stock {
  claim result.held.is_empty()

  Stock {}
}

// Whether this much more can still be counted. Every other sum is at most what came in.
internal fn Stock.has_room_for(self, weight: Weight) -> Bool {
  @totals.received + @totals.harvested + @totals.returned <= Int.max_value() - weight
}

internal fn Stock.put_in(edit self, lot: LotId, weight: Weight, source: Source) {
  require lot < @held.size, @has_room_for(weight)
  claim @held.size == old @held.size
  claim every id, was in old @held {
    @held[id] == if id == lot { was + weight } else { was }
  }

  @held[lot] += weight
  match source {
    :received => @totals.received += weight
    :harvested => @totals.harvested += weight
    :returned => @totals.returned += weight
  }
}

internal fn Stock.take_out(edit self, draw: Draw, destination: Destination) {
  require draw.lot < @held.size, draw.weight <= @held[draw.lot]
  claim @held.size == old @held.size
  claim every id, was in old @held {
    @held[id] == if id == draw.lot { was - draw.weight } else { was }
  }

  @held[draw.lot] -= draw.weight
  match destination {
    :planted => @totals.planted += draw.weight
    :sold => @totals.sold += draw.weight
    :discarded => @totals.discarded += draw.weight
  }
}

// Moves seed into a new lot. One draw makes a piece of a split, several make a blend, and none make
// an empty lot. Each lot has to hold all that's drawn from it.
internal fn Stock.gather(edit self, draws: [Draw]) {
  claim @held.size == old @held.size + 1
  claim @held.sum() == old @held.sum() and @totals == old @totals

  // The new lot gains just what was drawn, and each old one loses just what was drawn from it.
  claim @held[old @held.size] == draws.sum(draw => draw.weight)
  claim every id, was in old @held { @held[id] == was - drawn_from(id, draws) }

  var gathered: Grams = 0
  for draw in draws {
    @held[draw.lot] -= draw.weight
    gathered += draw.weight
  }

  @held.push(gathered)
}

pub spec fn drawn_from(lot: Int, draws: [Draw]) -> Int {
  draws.sum(draw => if draw.lot == lot { draw.weight } else { 0 })
}
