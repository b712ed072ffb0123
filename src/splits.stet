// Which lots were split from which, and when. That decides which of them a late test covers.
import time { Date }
import ./pedigree { LotId }

pub data Split { parent: LotId, date: Date }

pub type Splits {
  origins: Map<LotId, Split> = Map(),
  pieces: Map<LotId, List<LotId>> = Map(),  // each lot's pieces, oldest first
}

internal fn Splits.new() -> Splits { Splits {} }

// Returns none if the lot isn't a piece.
pub fn Splits.origin(self, lot: LotId) -> Split? { @origins.get(lot) }

fn Splits.pieces_of(self, lot: LotId) -> [LotId] {
  if @pieces.get(lot) is some(pieces) { pieces } else { [] }
}

// A lot's pieces have to be added in date order.
internal fn Splits.add(edit self, piece: LotId, split: Split) {
  require split.parent < piece, not @origins.has(piece)
  require if @pieces_of(split.parent).last() is some(last) { @origins[last].date <= split.date }

  @origins[piece] = split
  @pieces.get_or_insert(split.parent, []).push(piece)
}

// Whether a test of `tested` that's logged now, and was made on that day, covers this lot.
pub spec fn Splits.covers(self, tested: LotId, made: Date, lot: LotId) -> Bool {
  decreases lot

  lot == tested
    or (@origin(lot) is some(split)
      and split.parent < lot
      and made < split.date
      and @covers(tested, made, split.parent))
}

// The lots that a test covers, if it's logged now. This never looks at a lot's older pieces, so a
// test that's logged on the day that it's made costs no more for them.
pub fn Splits.covered_by(self, tested: LotId, made: Date) -> List<LotId> {
  var covered: List<LotId> = [tested], next = 0
  while next < covered.size {
    for piece in reverse @pieces_of(covered[next]) {
      if @origins[piece].date <= made { break }
      covered.push(piece)
    }

    next += 1
  }

  covered
}
