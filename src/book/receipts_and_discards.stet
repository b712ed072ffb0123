// Seed that arrives with a class, and seed that leaves without being sold or planted.
part of book

fn Book.receive(edit self, portion: Portion, class: Str) {
  claim if succeeds { @is_received(portion.lot, class) }
  claim if succeeds {
    every date: Date { @follows(old self, date, :receive(portion, class)) }
  }

  @check_is_new(portion.lot)
  rank = @rank_named(class)
  if not @stock.has_room_for(portion.weight) { fail Refusal.too_heavy }

  id = @add_lot(Lot { name: portion.lot }, [@limit(:received_as(rank))], [])
  @stock.put_in(id, portion.weight, :received)
}

fn Book.discard(edit self, portion: Portion) {
  claim if succeeds {
    every date: Date { @follows(old self, date, :discard(portion)) }
  }

  @stock.take_out(@draw(portion), :discarded)
}
