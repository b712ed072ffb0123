// Inspections, of a standing crop or of any other lot.
part of book

// A finding lowers the class of any lot, but only one on a standing crop counts toward the
// inspections that the class asks for, and only once for each day.
fn Book.inspect(edit self, lot: Str, finding: Finding, date: Date) {
  proved require @is_in_order(date)
  claim if succeeds { @follows(old self, date, :inspect(lot, finding)) }
  claim if succeeds {
    (old @ids).get(lot) is some(id)
      and @pedigree.ranks[id] == (old self).rank_after_finding(old @pedigree.ranks[id], finding)
      and @pedigree.only_spreads_from(id, old @pedigree)
  }

  id = @id_of(lot)
  allowed: Rank? = match finding {
    :passed => none
    :failed => uncertified
    :no_better_than(class) => @rank_named(class)
  }

  is_new_day = if @lots[id].last_inspected is some(last) { last < date } else { true }
  if is_new_day and edit @lots[id].stage is :growing(_, inspections) { inspections += 1 }
  @lots[id].last_inspected = date
  if allowed is some(rank) { @pedigree.add_limit(id, @limit(:inspection(rank))) }
}
