// Splits pieces off a lot.
part of book

// A piece is the same seed, so the test that was logged before the split still covers it.
fn Book.split(edit self, lot: Str, pieces: [Portion], date: Date) {
  claim succeeds == (old self).can_split(lot, pieces)
  claim if fails { identical(self, old self) }
  claim if succeeds { @is_split(lot, pieces) }
  claim if succeeds {
    every at, piece in pieces { @stock.held.get(old @lots.size + at) == piece.weight }
  }

  claim if succeeds { @follows(old self, date, :split(lot, pieces)) }

  parent = @lot_to_split(lot, pieces)
  for at, piece in pieces {
    invariant @ids.get(lot) == parent and @lots.size == old @lots.size + at
    invariant every done in 0..at { @stock.held[old @lots.size + done] == pieces[done].weight }
    invariant @is_split(lot, pieces[..at])
    invariant every name: Text {
      @grams_in(name) == (old self).grams_in(name) + gained_by_split(name, lot, pieces[..at])
    }

    invariant every name: Text {
      @test_of(name) == (old self).test_of(if names(pieces[..at], name) { lot } else { name })
    }

    invariant every name: Text {
      @testable_since(name)
        == (old self).testable_since(if names(pieces[..at], name) { lot } else { name })
    }

    invariant every name: Text {
      @last_inspection_day(name) == (old self).last_inspection_day(name)
    }

    invariant every name: Text {
      @split_of(name)
        == if names(pieces[..at], name) {
          Split { parent, date }
        } else {
          (old self).split_of(name)
        }
    }

    invariant every name: Text {
      @stage_of(name) == if names(pieces[..at], name) { :stored } else { (old self).stage_of(name) }
    }

    invariant @lots[..old @lots.size] == old @lots
      and @pedigree.limits[..old @lots.size] == old @pedigree.limits
    invariant every id in old @lots.size..@lots.size {
      @lots[id].name == pieces[id - old @lots.size].lot
        and @lots[id].stage is :stored
        and @pedigree.limits[id] == [@limit(:split_from(parent))]
    }

    draw = Draw { lot: parent, weight: piece.weight }
    new = Lot {
      name: piece.lot,
      latest_test: @lots[parent].latest_test,
      testable_since: @lots[parent].testable_since,
    }

    spec held = @stock.held
    new_id = @add_lot(new, [@limit(:split_from(parent))], [draw])
    @mark_as_piece(new_id, Split { parent, date })
    prove @stock.held == held.with_item_at(parent, held[parent] - piece.weight) + [piece.weight]
  }
}

fn Book.lot_to_split(self, lot: Str, pieces: [Portion]) -> LotId {
  claim succeeds == @can_split(lot, pieces)
  claim if succeeds { @ids.get(lot) == result }

  parent = @id_of_seed(lot)
  if pieces.is_empty() { fail Refusal.no_pieces }
  check_distinct(pieces)

  var left = @stock.held[parent]
  for at, piece in pieces {
    invariant left == @stock.held[parent] - total(pieces[..at])
    invariant every done in 0..at { @is_new(pieces[done].lot) }

    @check_is_new(piece.lot)
    if piece.weight > left { fail Refusal.not_enough(lot, @stock.held[parent]) }
    left -= piece.weight
  }

  parent
}

fn Book.mark_as_piece(edit self, piece: LotId, split: Split) {
  proved require split.parent < piece < @lots.size
    and @lots[piece].is_seed()
    and @lots[split.parent].is_seed()
    and @lots[piece].testable_since == @lots[split.parent].testable_since
  claim every lot: LotId {
    @splits.origins.get(lot) == if lot == piece { split } else { (old @splits.origins).get(lot) }
  }

  @splits.add(piece, split)
}
