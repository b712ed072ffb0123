// Which lots are pieces, and of what. Only claims use this.
part of book

// The split that made a lot, or none if it isn't a piece.
spec fn Book.split_of(self, lot: Str) -> Split? {
  if @ids.get(lot) is some(id) { @splits.origins.get(id) } else { none }
}

// The same, once this event has been logged.
spec fn Book.split_after(self, lot: Str, event: Event) -> Split? {
  if event.action is :split(source, pieces)
      and names(pieces, lot)
      and @ids.get(source) is some(parent) {
    Split { parent, date: event.date }
  } else {
    @split_of(lot)
  }
}

// Whether a lot is `whole`, or a piece of it, however often that has been split.
spec fn Book.is_part_of(self, id: LotId, whole: LotId) -> Bool {
  decreases id

  id == whole
    or (@splits.origins.get(id) is some(split)
      and split.parent < id
      and @is_part_of(split.parent, whole))
}

spec fn names(portions: [Portion], lot: Str) -> Bool {
  any portion in portions { portion.lot == lot }
}
