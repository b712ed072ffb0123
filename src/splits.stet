// Which lots were split from which, and when. That decides which of them a late test covers.
import time { Date }
import ./pedigree { LotId }

pub data Split { parent: LotId, date: Date }

pub type Splits {
  pub readonly origins: Map<LotId, Split> = Map(),
  pieces: Map<LotId, List<LotId>> = Map(),  // each lot's pieces, oldest first
}
  claim every piece, split in @origins {
    split.parent < piece and @pieces.get(split.parent) is some(pieces) and pieces.has(piece)
  }

  claim every lot, pieces in @pieces {
    every piece in pieces { @origins.get(piece) is some(split) and split.parent == lot }
  }

  claim every _, pieces in @pieces {
    every later, piece in pieces {
      every earlier in 0..later { @origins[pieces[earlier]].date <= @origins[piece].date }
    }
  }

internal fn Splits.new() -> Splits {
  claim result.origins.is_empty()

  Splits {}
}

fn Splits.pieces_of(self, lot: LotId) -> [LotId] {
  if @pieces.get(lot) is some(pieces) { pieces } else { [] }
}

// A lot's pieces have to be added in date order.
internal fn Splits.add(edit self, piece: LotId, split: Split) {
  require split.parent < piece, not @origins.has(piece)
  require if @pieces_of(split.parent).last() is some(last) { @origins[last].date <= split.date }
  claim every lot: LotId {
    @origins.get(lot) == if lot == piece { split } else { (old @origins).get(lot) }
  }

  @origins[piece] = split
  @pieces.get_or_insert(split.parent, []).push(piece)
}

// Whether a test of `tested` that's logged now, and was made on that day, covers this lot.
pub spec fn Splits.covers(self, tested: LotId, made: Date, lot: LotId) -> Bool {
  decreases lot

  lot == tested
    or (@origins.get(lot) is some(split)
      and split.parent < lot
      and made < split.date
      and @covers(tested, made, split.parent))
}

// The lots that a test covers, if it's logged now. This never looks at a lot's older pieces, so a
// test that's logged on the day that it's made costs no more for them.
internal fn Splits.covered_by(self, tested: LotId, made: Date) -> List<LotId> {
  claim every lot: LotId { result.has(lot) == @covers(tested, made, lot) }
  claim every lot in result { lot == tested or @origins.has(lot) }

  var covered: List<LotId> = [tested], next = 0
  while next < covered.size {
    invariant 0 <= next <= covered.size and covered.has(tested)
    invariant every lot in covered { @covers(tested, made, lot) }
    invariant every done in 0..next { @has_later_pieces(covered, covered[done], made) }

    pieces = @pieces_of(covered[next])
    spec before = covered
    for at, piece in reverse pieces {
      invariant before.is_prefix_of(covered)
      invariant every lot in covered { @covers(tested, made, lot) }
      invariant every done in at..pieces.size { covered.has(pieces[done]) }

      if @origins[piece].date <= made { break }
      covered.push(piece)
    }

    next += 1
  }

  prove every lot: LotId {
    if @covers(tested, made, lot) { covered.has(lot) }
  } by {
    none_is_missed(self, tested, made, covered, lot)
  }

  covered
}

// Whether `lots` has each piece that was split from `parent` after that day.
spec fn Splits.has_later_pieces(self, lots: [LotId], parent: LotId, day: Date) -> Bool {
  every piece, split in @origins {
    if split.parent == parent and day < split.date { lots.has(piece) }
  }
}

proof fn none_is_missed(splits: Splits, tested: LotId, made: Date, lots: [LotId], lot: LotId) {
  require lots.has(tested), every each in lots { splits.has_later_pieces(lots, each, made) }
  decreases lot
  claim if splits.covers(tested, made, lot) { lots.has(lot) }

  if splits.origins.get(lot) is some(split) {
    none_is_missed(splits, tested, made, lots, split.parent)
  }
}
